// Finds the corrections that reach each sentence of a job, and decides what happens to it.
import ./content
import ./corrections { Correction }
import ./fixes { Fix }
import ./nesting
import ./promises { allows_replacing, is_corrected, is_repeat_of_any }
import ./rules { Decision, Offer }
import ./scopes { Family, Scope, family_of, scope_of }
import ./sentences { Sentence }
import ./wordings

type Index {
  by_place: Map<Size, List<Correction>>,
  by_scope: Map<Scope, List<Fix>>,
  first_by_family: Map<Family, Fix>,
}

spec fn Index.has_places(self, corrections: [Correction]) -> Bool {
  (every place: Size { @by_place.has(place) == is_corrected(corrections, place) })
    and every _, direct in @by_place { not direct.is_empty() }
}

spec fn Index.has_families(self, job: [Sentence], corrections: [Correction]) -> Bool {
  every family: Family {
    @first_by_family.has(family)
      == any correction in corrections { family.has(job[correction.place]) }
  }
}

spec fn Index.has_scopes(self, job: [Sentence], corrections: [Correction]) -> Bool {
  every scope, reaching in @by_scope {
    not reaching.is_empty()
      and any correction in corrections { scope_of(job, correction.place) == scope }
  }
}

spec fn Index.limits_wordings(self, job: [Sentence], corrections: [Correction]) -> Bool {
  every scope, reaching in @by_scope {
    every wording: Text {
      if any fix in reaching { fix.may_replace(wording) } {
        allows_replacing(job, corrections, scope, wording)
      }
    }
  }
}

fn Index.new(job: [Sentence], corrections: [Correction]) -> Index {
  proved require every correction in corrections { correction.place < job.size }

  claim result.has_places(corrections)
  claim result.has_families(job, corrections)
  claim result.has_scopes(job, corrections)
  claim result.limits_wordings(job, corrections)

  var by_scope = Map<Scope, List<Fix>>(), first_by_family = Map<Family, Fix>()
  for correction in corrections {
    invariant every scope, reaching in by_scope {
      every wording: Text {
        if any fix in reaching { fix.may_replace(wording) } {
          allows_replacing(job, corrections, scope, wording)
        }
      }
    }

    scope = scope_of(job, correction.place)
    fix = Fix(job[correction.place], correction.translation)
    if not first_by_family.has(scope.family) { first_by_family[scope.family] = fix }
    fixes.add(edit by_scope.get_or_insert(scope, []), fix)
  }

  var index = Index {
    by_place: corrections.group_by(correction => correction.place),
    by_scope,
    first_by_family,
  }

  prove index.has_scopes(job, corrections)
  index.infer_earlier_wordings(job)
  index
}

fn Index.infer_earlier_wordings(edit self, job: [Sentence]) {
  claim identical(@by_place, old @by_place) and identical(@first_by_family, old @first_by_family)
  claim every scope: Scope { @by_scope.has(scope) == (old @by_scope).has(scope) }
  claim every scope, reaching in @by_scope { reaching.size == (old @by_scope)[scope].size }
  claim every scope, reaching in @by_scope {
    every wording: Text {
      if any fix in reaching { fix.may_replace(wording) } {
        any fix in (old @by_scope)[scope] { fix.may_replace(wording) }
      }
    }
  }

  var repeats = Map<Scope, List<read Sentence>>()
  for place, sentence in job {
    if sentence.is_reviewed or @by_place.has(place) { continue }
    if @first_by_family.has(family_of(sentence)) {
      repeats.get_or_insert(scope_of(job, place), []).push(sentence)
    }
  }

  for scope, sentences in repeats {
    edit reaching = @by_scope.get(scope) else continue
    for edit fix in reaching {
      if fix.lacks_earlier_wording { fix.infer_earlier_wording(sentences) }
    }
  }
}

fn Index.offers(self, job: [Sentence], place: Size) -> List<Offer> {
  claim every offer in result {
    if offer.proposal is :sure(_) { @by_place.has(place) or @by_scope.has(scope_of(job, place)) }
  }

  claim every offer in result {
    if offer.proposal is :sure(translation) {
      content.keeps_values(translation, job[place].original)
        and nesting.nests(translation)
        and (@by_place.has(place) or nesting.keeps_unpaired(translation, job[place].original))
    }
  }

  claim every offer in result {
    repeat = job[place]
    if offer.proposal is :sure(_)
        and not @by_place.has(place)
        and not repeat.translation.is_empty() {
      @by_scope.get(scope_of(job, place)) is some(found) and any fix in found {
        fix.may_replace(wordings.of(repeat.translation, repeat.original))
      }
    }
  }

  sentence = job[place]

  // To any other correction, this sentence is one that a reviewer edited separately.
  if @by_place.get(place) is some(direct) {
    return direct.map(correction => fixes.direct_offer(sentence, correction.translation))
  }

  first = @first_by_family.get(family_of(sentence)) else return []
  reaching = @by_scope.get(scope_of(job, place)) else return [first.offer_out_of_context(sentence)]
  reaching.map(fix => fix.offer(sentence))
}

// `is_direct` is true for a sentence that the reviewer corrected herself.
pub data Step { place: Size, is_direct: Bool, decision: Decision }

pub spec fn Step.keeps_promises(self, job: [Sentence], corrections: [Correction]) -> Bool {
  opaque

  @place < job.size
    and @is_direct == is_corrected(corrections, @place)
    and is_repeat_of_any(job, corrections, @place)
    and promises.respects_protection(job[@place], @decision)
    and promises.keeps_values(job[@place], @is_direct, @decision)
    and promises.stays_in_scope(job, corrections, @place, @decision)
    and promises.spares_other_wordings(job, corrections, @place, @decision)
}

fn Index.step(self, job: [Sentence], place: Size, corrections: ProofOnly<[Correction]>) -> Step? {
  proved require place < job.size
    and every correction in corrections { correction.place < job.size }
  proved require @has_places(corrections)
    and @has_families(job, corrections)
    and @has_scopes(job, corrections)
    and @limits_wordings(job, corrections)

  claim if result is some(step) {
    step.place == place and step.keeps_promises(job, corrections)
  } else {
    not is_repeat_of_any(job, corrections, place)
  }

  offers = @offers(job, place)
  if offers.is_empty() { return none }
  Step { place, is_direct: @by_place.has(place), decision: rules.decide(job[place], offers) }
}

// Returns a step for each corrected sentence and each of its repeats.
pub fn plan(job: [Sentence], corrections: [Correction]) -> List<Step> {
  require corrections.all(correction => correction.place < job.size)

  claim every step in result {
    step.place < job.size and step.keeps_promises(job, corrections)
  }

  // No repeat is passed over.
  claim every place in 0..job.size {
    if is_repeat_of_any(job, corrections, place) {
      any step in result { step.place == place }
    }
  }

  // The steps are in the job's order, and no sentence has two.
  claim every later in 0..result.size {
    every earlier in 0..later { result[earlier].place < result[later].place }
  }

  index = Index(job, corrections)
  var steps = List<Step>()
  for place in 0..job.size {
    if index.step(job, place, proof_only(corrections)) is some(step) { steps.push(step) }
  }

  steps
}

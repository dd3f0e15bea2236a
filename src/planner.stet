// Finds the corrections that reach each sentence of a job, and decides what happens to it.
import ./content
import ./corrections { Correction }
import ./fix_table { FixTable }
import ./fixes { Fix }
import ./nesting
import ./patterns { Pattern }
import ./promises { allows_replacing, alone, applies, gives, is_corrected, is_repeat_of_any }
import ./rules { Decision, Offer }
import ./scopes { Family, Scope, family_of, scope_of }
import ./sentences { Sentence }
import ./wordings

type Index {
  by_place: Map<Size, List<Correction>>,
  table: FixTable,
  first_by_family: Map<Family, Fix>,
}

spec fn Index.has_places(self, corrections: [Correction]) -> Bool {
  (every place: Size { @by_place.has(place) == is_corrected(corrections, place) })
    and every place, direct in @by_place {
      direct == corrections.filter(correction => correction.place == place)
    }
}

spec fn Index.has_families(self, job: [Sentence], corrections: [Correction]) -> Bool {
  every family: Family {
    @first_by_family.has(family)
      == any correction in corrections { family.has(job[correction.place]) }
  }
}

// Every correction is there, in its own scope, and nothing else is.
spec fn has_scopes(table: FixTable, job: [Sentence], corrections: [Correction]) -> Bool {
  (every correction in corrections {
    table.covers(scope_of(job, correction.place), alone(job, correction))
  })
    and every scope: Scope {
      every pattern: Pattern {
        if table.has_pattern(scope, pattern) {
          any correction in corrections {
            scope_of(job, correction.place) == scope and alone(job, correction).pattern == pattern
          }
        }
      }
    }
}

spec fn limits_wordings(table: FixTable, job: [Sentence], corrections: [Correction]) -> Bool {
  every scope: Scope {
    every wording: Text {
      if table.may_replace(scope, wording) { allows_replacing(job, corrections, scope, wording) }
    }
  }
}

fn Index.new(job: [Sentence], corrections: [Correction]) -> Index {
  proved require every correction in corrections { correction.place < job.size }

  claim result.has_places(corrections)
  claim result.has_families(job, corrections)
  claim has_scopes(result.table, job, corrections)
  claim limits_wordings(result.table, job, corrections)

  var table = FixTable(), first_by_family = Map<Family, Fix>()
  for at, correction in corrections {
    invariant every done in corrections[..at] {
      table.covers(scope_of(job, done.place), alone(job, done))
    }

    invariant every scope: Scope {
      every pattern: Pattern {
        if table.has_pattern(scope, pattern) {
          any done in corrections {
            scope_of(job, done.place) == scope and alone(job, done).pattern == pattern
          }
        }
      }
    }

    invariant limits_wordings(table, job, corrections)

    scope = scope_of(job, correction.place)
    fix = Fix(job[correction.place], correction.translation)
    if not first_by_family.has(scope.family) { first_by_family[scope.family] = fix }
    table.add(scope, fix)
  }

  by_place = corrections.group_by(correction => correction.place)
  table.infer_earlier_wordings(open_repeats(job, by_place, first_by_family))
  Index { by_place, table, first_by_family }
}

// The repeats that no reviewer has worked on, which show how a sentence used to be worded.
fn open_repeats(
  job: [Sentence],
  by_place: Map<Size, List<Correction>>,
  first_by_family: Map<Family, Fix>,
) -> Map<Scope, List<read Sentence>> {
  from job

  var repeats = Map<Scope, List<read Sentence>>()
  for place, sentence in job {
    if sentence.is_reviewed or by_place.has(place) { continue }
    if first_by_family.has(family_of(sentence)) {
      repeats.get_or_insert(scope_of(job, place), []).push(sentence)
    }
  }

  repeats
}

fn Index.offers(self, job: [Sentence], place: Size) -> List<Offer> {
  claim if @by_place.get(place) is some(direct) {
    result.size == direct.size and every at, correction in direct {
      result[at].proposal.translation() == correction.translation
    }
  }

  claim if not @by_place.has(place)
      and result.size > 0
      and @table.by_scope.get(scope_of(job, place)) is some(reaching) {
    result.size == reaching.size and every at, fix in reaching {
      result[at].proposal.translation() == fix.pattern.adapt(job[place]).translation()
    }
  }

  claim every offer in result {
    if offer.proposal is :sure(_) {
      @by_place.has(place) or @table.by_scope.has(scope_of(job, place))
    }
  }

  claim every offer in result {
    if offer.proposal is :sure(translation) {
      content.keeps_values(translation, job[place].original)
        and nesting.nests(translation)
        and (@by_place.has(place) or nesting.keeps_unpaired(translation, job[place].original))
    }
  }

  claim every offer in result {
    repeat = job[place]
    if offer.proposal is :sure(_)
        and not @by_place.has(place)
        and not repeat.translation.is_empty() {
      @table.may_replace(scope_of(job, place), wordings.of(repeat.translation, repeat.original))
    }
  }

  sentence = job[place]

  // To any other correction, this sentence is one that a reviewer edited separately.
  if @by_place.get(place) is some(direct) {
    return direct.map(correction => fixes.direct_offer(sentence, correction.translation))
  }

  first = @first_by_family.get(family_of(sentence)) else return []
  reaching =
    @table.by_scope.get(scope_of(job, place)) else return [first.offer_out_of_context(sentence)]
  reaching.map(fix => fix.offer(sentence))
}

// `is_direct` is true for a sentence that the reviewer corrected herself.
pub data Step { place: Size, is_direct: Bool, decision: Decision }

pub spec fn Step.keeps_promises(self, job: [Sentence], corrections: [Correction]) -> Bool {
  opaque

  @place < job.size
    and @is_direct == is_corrected(corrections, @place)
    and is_repeat_of_any(job, corrections, @place)
    and promises.respects_protection(job[@place], @decision)
    and promises.keeps_values(job[@place], @is_direct, @decision)
    and promises.stays_in_scope(job, corrections, @place, @decision)
    and promises.has_no_rival(job, corrections, @place, @decision)
    and promises.spares_other_wordings(job, corrections, @place, @decision)
}

fn Index.step(self, job: [Sentence], place: Size, corrections: ProofOnly<[Correction]>) -> Step? {
  proved require place < job.size
    and every correction in corrections { correction.place < job.size }
  proved require @has_places(corrections)
    and @has_families(job, corrections)
    and has_scopes(@table, job, corrections)
    and limits_wordings(@table, job, corrections)

  claim if result is some(step) {
    step.place == place and step.keeps_promises(job, corrections)
  } else {
    not is_repeat_of_any(job, corrections, place)
  }

  offers = @offers(job, place)
  if offers.is_empty() { return none }
  prove every correction in corrections {
    if applies(job, corrections, correction, place) {
      any offer in offers {
        offer.proposal.translation() == gives(job, correction, place)
      }
    }
  }

  Step { place, is_direct: @by_place.has(place), decision: rules.decide(job[place], offers) }
}

// Returns a step for each corrected sentence and each of its repeats.
pub fn plan(job: [Sentence], corrections: [Correction]) -> List<Step> {
  require corrections.all(correction => correction.place < job.size)

  claim every step in result {
    step.place < job.size and step.keeps_promises(job, corrections)
  }

  // No repeat is passed over.
  claim every place in 0..job.size {
    if is_repeat_of_any(job, corrections, place) {
      any step in result { step.place == place }
    }
  }

  // The steps are in the job's order, and no sentence has two.
  claim every later in 0..result.size {
    every earlier in 0..later { result[earlier].place < result[later].place }
  }

  index = Index(job, corrections)
  var steps = List<Step>()
  for place in 0..job.size {
    if index.step(job, place, proof_only(corrections)) is some(step) { steps.push(step) }
  }

  steps
}

// Finds the corrections that reach each sentence of a job, and decides what happens to it.
import ./content
import ./corrections { Correction }
import ./fixes { Fix }
import ./nesting
import ./pieces { Piece }
import ./rules { Decision, Offer }
import ./sentences { Languages, Sentence }
import ./wordings

// The sentences of one family are repeats of each other.
data Family { languages: Languages, shape: Text }

// A correction reaches the sentences that have the same scope as its own. For a very short
// sentence, that includes the shapes of its neighbors, which are none at the ends of a document.
data Scope { family: Family, before: Text? = none, after: Text? = none }

fn family_of(sentence: Sentence) -> Family {
  Family { languages: sentence.languages, shape: content.shape(sentence.original) }
}

spec fn shape_before(job: [Sentence], place: Int) -> Text? {
  if 0 < place < job.size and not job[place].starts_document {
    content.shape(job[place - 1].original)
  } else {
    none
  }
}

spec fn shape_after(job: [Sentence], place: Int) -> Text? {
  if 0 <= place < job.size - 1 and not job[place + 1].starts_document {
    content.shape(job[place + 1].original)
  } else {
    none
  }
}

fn scope_of(job: [Sentence], place: Size) -> Scope {
  claim result.family.languages == job[place].languages
  claim result.family.shape == content.shape(job[place].original)
  claim if content.is_very_short(job[place].original) {
    result.before == shape_before(job, place) and result.after == shape_after(job, place)
  }

  var scope = Scope { family: family_of(job[place]) }
  if not content.is_very_short(job[place].original) { return scope }

  if place > 0 and not job[place].starts_document {
    scope.before = content.shape(job[place - 1].original)
  }

  if job.get(place + 1) is some(next) and not next.starts_document {
    scope.after = content.shape(next.original)
  }

  scope
}

// She signed the sentence off in her copy alone, without changing it.
spec fn is_approval(job: [Sentence], correction: Correction) -> Bool {
  not job[correction.place].is_reviewed
    and content.identity(job[correction.place].translation)
      == content.identity(correction.translation)
}

// True if a correction in the scope is more than an approval, or has this very wording.
spec fn allows_replacing(
  job: [Sentence],
  corrections: [Correction],
  scope: Scope,
  wording: Text,
) -> Bool {
  any correction in corrections {
    scope_of(job, correction.place) == scope
      and if is_approval(job, correction) {
        wordings.of(correction.translation, job[correction.place].original) == wording
      }
  }
}

type Index {
  by_place: Map<Size, List<Correction>>,
  by_scope: Map<Scope, List<Fix>>,
  first_by_family: Map<Family, Fix>,
}

fn Index.new(job: [Sentence], corrections: [Correction]) -> Index {
  claim every scope, _ in result.by_scope {
    any correction in corrections { scope_of(job, correction.place) == scope }
  }

  claim every place: Size {
    result.by_place.has(place) == is_corrected(corrections, place)
  }

  claim every scope, reaching in result.by_scope {
    every wording: Text {
      if any fix in reaching { fix.may_replace(wording) } {
        allows_replacing(job, corrections, scope, wording)
      }
    }
  }

  var by_scope = Map<Scope, List<Fix>>(), first_by_family = Map<Family, Fix>()
  for correction in corrections {
    scope = scope_of(job, correction.place)
    fix = Fix(job[correction.place], correction.translation)
    if not first_by_family.has(scope.family) { first_by_family[scope.family] = fix }
    fixes.add(edit by_scope.get_or_insert(scope, []), fix)
  }

  var index = Index {
    by_place: corrections.group_by(correction => correction.place),
    by_scope,
    first_by_family,
  }

  index.infer_earlier_wordings(job)
  index
}

fn Index.infer_earlier_wordings(edit self, job: [Sentence]) {
  claim @by_scope.keys() == (old @by_scope).keys() and identical(@by_place, old @by_place)
  claim every scope, reaching in @by_scope {
    every wording: Text {
      if any fix in reaching { fix.may_replace(wording) } {
        any fix in (old @by_scope)[scope] { fix.may_replace(wording) }
      }
    }
  }

  var repeats = Map<Scope, List<read Sentence>>()
  for place, sentence in job {
    if sentence.is_reviewed or @by_place.has(place) { continue }
    if @first_by_family.has(family_of(sentence)) {
      repeats.get_or_insert(scope_of(job, place), []).push(sentence)
    }
  }

  for scope, sentences in repeats {
    edit reaching = @by_scope.get(scope) else continue
    for edit fix in reaching {
      if fix.lacks_earlier_wording { fix.infer_earlier_wording(sentences) }
    }
  }
}

fn Index.offers(self, job: [Sentence], place: Size) -> List<Offer> {
  claim every offer in result {
    if offer.proposal is :sure(_) { @by_place.has(place) or @by_scope.has(scope_of(job, place)) }
  }

  claim every offer in result {
    if offer.proposal is :sure(translation) {
      content.keeps_values(translation, job[place].original)
        and nesting.nests(translation)
        and (@by_place.has(place) or nesting.keeps_unpaired(translation, job[place].original))
    }
  }

  claim every offer in result {
    repeat = job[place]
    if offer.proposal is :sure(_)
        and not @by_place.has(place)
        and not repeat.translation.is_empty() {
      @by_scope.get(scope_of(job, place)) is some(found) and any fix in found {
        fix.may_replace(wordings.of(repeat.translation, repeat.original))
      }
    }
  }

  sentence = job[place]

  // To any other correction, this sentence is one that a reviewer edited separately.
  if @by_place.get(place) is some(direct) {
    return direct.map(correction => fixes.direct_offer(sentence, correction.translation))
  }

  first = @first_by_family.get(family_of(sentence)) else return []
  reaching = @by_scope.get(scope_of(job, place)) else return [first.offer_out_of_context(sentence)]
  reaching.map(fix => fix.offer(sentence))
}

spec fn is_safe_to_write(sentence: Sentence, written: [Piece]) -> Bool {
  not sentence.is_locked
    and not sentence.is_reviewed
    and is_permutation(content.values(written), content.values(sentence.original))
    and nesting.nests(written)
}

spec fn is_corrected(corrections: [Correction], place: Int) -> Bool {
  any correction in corrections { correction.place == place }
}

// `is_direct` is true for a sentence that the reviewer corrected herself.
pub data Step { place: Size, is_direct: Bool, decision: Decision }

// Returns a step for each corrected sentence and each of its repeats, in the job's order.
pub fn plan(job: [Sentence], corrections: [Correction]) -> List<Step> {
  claim every step in result {
    if step.decision is :write(_) {
      any correction in corrections {
        correction.place == step.place
          or scope_of(job, correction.place) == scope_of(job, step.place)
      }
    }
  }

  claim every step in result {
    step.place < job.size
      and if step.decision is :write(written) { is_safe_to_write(job[step.place], written) }
  }

  // Only a sentence that she corrected herself is marked so, and it always is.
  claim every step in result { step.is_direct == is_corrected(corrections, step.place) }

  claim every step in result {
    if step.decision is :write(written) and not step.is_direct {
      nesting.keeps_unpaired(written, job[step.place].original)
    }
  }

  // Approvals alone never replace a repeat's translation that's worded differently from them.
  claim every step in result {
    repeat = job[step.place]
    if step.decision is :write(_) and not step.is_direct and not repeat.translation.is_empty() {
      wording = wordings.of(repeat.translation, repeat.original)
      allows_replacing(job, corrections, scope_of(job, step.place), wording)
    }
  }

  index = Index(job, corrections)
  var steps = List<Step>()
  for place, sentence in job {
    offers = index.offers(job, place)
    if offers.is_empty() { continue }
    decision = rules.decide(sentence, offers)
    steps.push(Step { place, is_direct: index.by_place.has(place), decision })
  }

  steps
}

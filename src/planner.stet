// Decides what happens to each sentence of a job. promises.stet defines the claims' terms.
import ./corrections { Correction }
import ./indexes { Index }
import ./promises { is_corrected, is_repeat_of_any }
import ./rules { Decision }
import ./sentences { Sentence }

// `is_direct` is true for a sentence that the reviewer corrected herself.
pub data Step { place: Size, is_direct: Bool, decision: Decision }

pub spec fn Step.keeps_promises(self, job: [Sentence], corrections: [Correction]) -> Bool {
  opaque

  @place < job.size
    and @is_direct == is_corrected(corrections, @place)
    and is_repeat_of_any(job, corrections, @place)
    and promises.respects_protection(job[@place], @decision)
    and promises.respects_splitting(job[@place], @decision)
    and (if @decision is :write(written) {
      promises.is_fit_to_write(job[@place], @is_direct, written)
        and promises.may_reword(job, corrections, @place)
    })
    and promises.stays_in_scope(job, corrections, @place, @decision)
    and promises.has_no_rival(job, corrections, @place, @decision)
    and promises.is_really_right(job, corrections, @place, @decision)
    and promises.holds_nothing_back(job, corrections, @place, @decision)
    and if promises.takes_any_wording(job, corrections, @place) { not @decision.doubts_wording() }
}

fn step_for(
  index: Index,
  job: [Sentence],
  place: Size,
  corrections: ProofOnly<[Correction]>,
) -> Step? {
  proved require place < job.size and index.is_for(job, corrections)

  claim if result is some(step) {
    step.place == place and step.keeps_promises(job, corrections)
  } else {
    not is_repeat_of_any(job, corrections, place)
  }

  offers = index.offers(job, place, corrections)
  if offers.is_empty() { return none }
  decision = rules.decide(job[place], offers)

  // One promise at a time is much quicker to prove than all of them together.
  prove is_repeat_of_any(job, corrections, place)
  prove index.by_place.has(place) == is_corrected(corrections, place)
  prove if decision is :write(written) {
    promises.is_fit_to_write(job[place], is_corrected(corrections, place), written)
      and promises.may_reword(job, corrections, place)
  }

  prove promises.respects_protection(job[place], decision)
  prove promises.stays_in_scope(job, corrections, place, decision)
  prove promises.has_no_rival(job, corrections, place, decision)
  prove promises.is_really_right(job, corrections, place, decision)
  prove promises.holds_nothing_back(job, corrections, place, decision)
  prove if promises.takes_any_wording(job, corrections, place) { not decision.doubts_wording() }

  Step { place, is_direct: index.by_place.has(place), decision }
}

// Returns a step for each corrected sentence and each of its repeats.
pub fn plan(job: [Sentence], corrections: [Correction]) -> List<Step> {
  require corrections.all(correction => correction.place < job.size)

  claim every step in result {
    step.place < job.size and step.keeps_promises(job, corrections)
  }

  // No repeat is passed over.
  claim every place in 0..job.size {
    if is_repeat_of_any(job, corrections, place) {
      any step in result { step.place == place }
    }
  }

  // The steps are in the job's order, and no sentence has two.
  claim every later in 0..result.size {
    every earlier in 0..later { result[earlier].place < result[later].place }
  }

  index = Index(job, corrections)
  var steps = List<Step>()
  for place in 0..job.size {
    if step_for(index, job, place, proof_only(corrections)) is some(step) { steps.push(step) }
  }

  steps
}

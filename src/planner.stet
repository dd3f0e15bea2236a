// Finds the corrections that reach each sentence of a job, and decides what happens to it.
import ./corrections { Correction }
import ./fix_table { FixTable }
import ./fixes { Fix }
import ./patterns { Pattern }
import ./promises {
  allows_replacing, alone, applies, gives, is_corrected, is_free_of_doubt, is_repeat_of_any,
}
import ./rules { Decision, Offer }
import ./scopes { Family, Scope, family_of, is_repeat, scope_of }
import ./sentences { Sentence }

type Index {
  by_place: Map<Size, List<Correction>>,
  table: FixTable,
  first_by_family: Map<Family, Fix>,
}

spec fn Index.has_places(self, corrections: [Correction]) -> Bool {
  (every place: Size { @by_place.has(place) == is_corrected(corrections, place) })
    and every place, direct in @by_place {
      direct == corrections.filter(correction => correction.place == place)
    }
}

spec fn Index.has_families(self, job: [Sentence], corrections: [Correction]) -> Bool {
  every family: Family {
    @first_by_family.has(family)
      == any correction in corrections { family.has(job[correction.place]) }
  }
}

spec fn has_firsts(
  first_by_family: Map<Family, Fix>,
  job: [Sentence],
  corrections: [Correction],
) -> Bool {
  every family, first in first_by_family {
    any correction in corrections {
      family.has(job[correction.place]) and alone(job, correction).pattern == first.pattern
    }
  }
}

// Every correction is there, in its own scope, and nothing else is.
spec fn has_scopes(table: FixTable, job: [Sentence], corrections: [Correction]) -> Bool {
  (every correction in corrections {
    table.covers(scope_of(job, correction.place), alone(job, correction))
  })
    and every scope: Scope {
      every pattern: Pattern {
        if table.has_pattern(scope, pattern) {
          any correction in corrections {
            scope.family.has(job[correction.place])
              and scope_of(job, correction.place) == scope
              and alone(job, correction).pattern == pattern
          }
        }
      }
    }
}

spec fn limits_wordings(table: FixTable, job: [Sentence], corrections: [Correction]) -> Bool {
  every scope: Scope {
    every wording: Text {
      if table.may_replace(scope, wording) { allows_replacing(job, corrections, scope, wording) }
    }
  }
}

spec fn Index.is_for(self, job: [Sentence], corrections: [Correction]) -> Bool {
  (every correction in corrections { correction.place < job.size })
    and @has_places(corrections)
    and @has_families(job, corrections)
    and has_firsts(@first_by_family, job, corrections)
    and has_scopes(@table, job, corrections)
    and limits_wordings(@table, job, corrections)
}

fn Index.new(job: [Sentence], corrections: [Correction]) -> Index {
  proved require every correction in corrections { correction.place < job.size }

  claim result.is_for(job, corrections)

  var table = FixTable(), first_by_family = Map<Family, Fix>()
  for at, correction in corrections {
    invariant every done in corrections[..at] {
      table.covers(scope_of(job, done.place), alone(job, done))
    }

    invariant every scope: Scope {
      every pattern: Pattern {
        if table.has_pattern(scope, pattern) {
          any done in corrections {
            scope.family.has(job[done.place])
              and scope_of(job, done.place) == scope
              and alone(job, done).pattern == pattern
          }
        }
      }
    }

    invariant limits_wordings(table, job, corrections)
    invariant has_firsts(first_by_family, job, corrections)

    scope = scope_of(job, correction.place)
    fix = Fix(job[correction.place], correction.translation)
    if not first_by_family.has(scope.family) { first_by_family[scope.family] = fix }
    table.add(scope, fix)
  }

  by_place = corrections.group_by(correction => correction.place)
  table.infer_earlier_wordings(open_repeats(job, by_place, first_by_family))
  Index { by_place, table, first_by_family }
}

// The repeats that no reviewer has worked on, which show how a sentence used to be worded.
fn open_repeats(
  job: [Sentence],
  by_place: Map<Size, List<Correction>>,
  first_by_family: Map<Family, Fix>,
) -> Map<Scope, List<read Sentence>> {
  from job

  var repeats = Map<Scope, List<read Sentence>>()
  for place, sentence in job {
    if sentence.is_reviewed or by_place.has(place) { continue }
    if first_by_family.has(family_of(sentence)) {
      repeats.get_or_insert(scope_of(job, place), []).push(sentence)
    }
  }

  repeats
}

// Every correction that applies has its say.
spec fn is_complete(
  offers: [Offer],
  job: [Sentence],
  corrections: [Correction],
  place: Size,
) -> Bool {
  every correction in corrections {
    if applies(job, corrections, correction, place) {
      any offer in offers {
        offer.proposal.translation() == gives(job, correction, place)
          and if is_free_of_doubt(job, correction, place) { offer.proposal is :sure(_) }
      }
    }
  }
}

// Each offer comes from a correction. If that doesn't apply, it's alone and only a suggestion.
spec fn is_founded(
  offers: [Offer],
  job: [Sentence],
  corrections: [Correction],
  place: Size,
) -> Bool {
  every offer in offers {
    any correction in corrections {
      is_repeat(job[correction.place], job[place])
        and offer.proposal.translation() == gives(job, correction, place)
        and (applies(job, corrections, correction, place)
          or (offers.size == 1 and offer.proposal is not :sure(_)))
    }
  }
}

spec fn is_safe(offers: [Offer], job: [Sentence], corrections: [Correction], place: Size) -> Bool {
  every offer in offers {
    if offer.proposal is :sure(translation) {
      promises.keeps_values(job[place], is_corrected(corrections, place), translation)
        and promises.may_reword(job, corrections, place)
    }
  }
}

fn Index.offers(
  self,
  job: [Sentence],
  place: Size,
  corrections: ProofOnly<[Correction]>,
) -> List<Offer> {
  proved require place < job.size and @is_for(job, corrections)

  claim is_complete(result, job, corrections, place)
  claim is_founded(result, job, corrections, place)
  claim is_safe(result, job, corrections, place)
  claim if result.is_empty() { not is_repeat_of_any(job, corrections, place) }

  sentence = job[place]

  // To any other correction, this sentence is one that a reviewer edited separately.
  if @by_place.get(place) is some(direct) {
    own = direct.map(correction => fixes.direct_offer(sentence, correction.translation))
    prove every correction in corrections {
      if correction.place == place { direct.has(correction) }
    }

    prove every correction in direct { correction.place == place and corrections.has(correction) }
    prove every correction in direct {
      any offer in own {
        offer.proposal.translation() == gives(job, correction, place)
          and if is_free_of_doubt(job, correction, place) { offer.proposal is :sure(_) }
      }
    }

    prove is_complete(own, job, corrections, place)
    prove is_founded(own, job, corrections, place)
    return own
  }

  prove not is_corrected(corrections, place)

  first = @first_by_family.get(family_of(sentence)) else return []
  offers = @table.offers(scope_of(job, place), sentence)
  prove is_complete(offers, job, corrections, place)
  prove every offer in offers {
    any correction in corrections {
      is_repeat(job[correction.place], sentence)
        and scope_of(job, correction.place) == scope_of(job, place)
        and offer.proposal.translation()
          == alone(job, correction).pattern.adapt(sentence).translation()
    }
  }

  prove is_founded(offers, job, corrections, place)
  if offers.is_empty() { [first.offer_out_of_context(sentence)] } else { offers }
}

// `is_direct` is true for a sentence that the reviewer corrected herself.
pub data Step { place: Size, is_direct: Bool, decision: Decision }

pub spec fn Step.keeps_promises(self, job: [Sentence], corrections: [Correction]) -> Bool {
  opaque

  @place < job.size
    and @is_direct == is_corrected(corrections, @place)
    and is_repeat_of_any(job, corrections, @place)
    and promises.respects_protection(job[@place], @decision)
    and (if @decision is :write(written) {
      promises.keeps_values(job[@place], @is_direct, written)
        and promises.may_reword(job, corrections, @place)
    })
    and promises.stays_in_scope(job, corrections, @place, @decision)
    and promises.has_no_rival(job, corrections, @place, @decision)
    and promises.is_really_right(job, corrections, @place, @decision)
    and promises.holds_nothing_back(job, corrections, @place, @decision)
}

fn Index.step(self, job: [Sentence], place: Size, corrections: ProofOnly<[Correction]>) -> Step? {
  proved require place < job.size and @is_for(job, corrections)

  claim if result is some(step) {
    step.place == place and step.keeps_promises(job, corrections)
  } else {
    not is_repeat_of_any(job, corrections, place)
  }

  offers = @offers(job, place, corrections)
  if offers.is_empty() { return none }
  decision = rules.decide(job[place], offers)
  prove promises.respects_protection(job[place], decision)
  prove promises.stays_in_scope(job, corrections, place, decision)
  prove promises.has_no_rival(job, corrections, place, decision)
  prove promises.is_really_right(job, corrections, place, decision)
  prove promises.holds_nothing_back(job, corrections, place, decision)
  Step { place, is_direct: @by_place.has(place), decision }
}

// Returns a step for each corrected sentence and each of its repeats.
pub fn plan(job: [Sentence], corrections: [Correction]) -> List<Step> {
  require corrections.all(correction => correction.place < job.size)

  claim every step in result {
    step.place < job.size and step.keeps_promises(job, corrections)
  }

  // No repeat is passed over.
  claim every place in 0..job.size {
    if is_repeat_of_any(job, corrections, place) {
      any step in result { step.place == place }
    }
  }

  // The steps are in the job's order, and no sentence has two.
  claim every later in 0..result.size {
    every earlier in 0..later { result[earlier].place < result[later].place }
  }

  index = Index(job, corrections)
  var steps = List<Step>()
  for place in 0..job.size {
    if index.step(job, place, proof_only(corrections)) is some(step) { steps.push(step) }
  }

  steps
}

// What the index's claims mean. The program never runs these.
part of indexes

spec fn Index.has_places(self, corrections: [Correction]) -> Bool {
  (every place: Size { @by_place.has(place) == is_corrected(corrections, place) })
    and every place, direct in @by_place {
      direct == corrections.filter(correction => correction.place == place)
    }
}

spec fn Index.has_families(self, job: [Sentence], corrections: [Correction]) -> Bool {
  every family: Family {
    @first_by_family.has(family)
      == any correction in corrections { family.has(job[correction.place]) }
  }
}

spec fn has_firsts(
  first_by_family: Map<Family, Fix>,
  job: [Sentence],
  corrections: [Correction],
) -> Bool {
  every family, first in first_by_family {
    any correction in corrections {
      family.has(job[correction.place]) and alone(job, correction).pattern == first.pattern
    }
  }
}

// Every correction is there, in its own scope, and nothing else is.
spec fn has_scopes(table: FixTable, job: [Sentence], corrections: [Correction]) -> Bool {
  (every correction in corrections {
    table.covers(scope_of(job, correction.place), alone(job, correction))
  })
    and every scope: Scope {
      every pattern: Pattern {
        if table.has_pattern(scope, pattern) {
          any correction in corrections {
            scope.family.has(job[correction.place])
              and scope_of(job, correction.place) == scope
              and alone(job, correction).pattern == pattern
          }
        }
      }
    }
}

spec fn limits_wordings(table: FixTable, job: [Sentence], corrections: [Correction]) -> Bool {
  every scope: Scope {
    every standing: Standing {
      if table.may_replace(scope, standing) { allows_replacing(job, corrections, scope, standing) }
    }
  }
}

// Its fix was made without a panic.
spec fn is_prepared(job: [Sentence], correction: Correction) -> Bool {
  Fix(job[correction.place], correction.translation, correction.any_wording) returns _
}

// The index holds just these corrections, made on this job.
pub spec fn Index.is_for(self, job: [Sentence], corrections: [Correction]) -> Bool {
  (every correction in corrections { correction.place < job.size })
    and (every correction in corrections { is_prepared(job, correction) })
    and @neighbors.is_for(job)
    and @has_places(corrections)
    and @has_families(job, corrections)
    and has_firsts(@first_by_family, job, corrections)
    and has_scopes(@table, job, corrections)
    and limits_wordings(@table, job, corrections)
}

// Every correction that applies has its say.
pub spec fn is_complete(
  offers: [Offer],
  job: [Sentence],
  corrections: [Correction],
  place: Size,
) -> Bool {
  every correction in corrections {
    if applies(job, corrections, correction, place) {
      any offer in offers {
        offer.proposal.translation() == gives(job, correction, place)
          and if is_free_of_doubt(job, correction, place) { offer.proposal is :sure(_) }
      }
    }
  }
}

// Each offer comes from a correction. If that doesn't apply, it's alone and only a suggestion.
pub spec fn is_founded(
  offers: [Offer],
  job: [Sentence],
  corrections: [Correction],
  place: Size,
) -> Bool {
  every offer in offers {
    any correction in corrections {
      is_repeat(job[correction.place], job[place])
        and offer.proposal.translation() == gives(job, correction, place)
        and (applies(job, corrections, correction, place)
          or (offers.size == 1 and offer.proposal is not :sure(_)))
    }
  }
}

pub spec fn is_safe(
  offers: [Offer],
  job: [Sentence],
  corrections: [Correction],
  place: Size,
) -> Bool {
  every offer in offers {
    if offer.proposal is :sure(translation) {
      promises.is_fit_to_write(job[place], is_corrected(corrections, place), translation)
        and promises.may_reword(job, corrections, place)
    }
  }
}

// Where any wording is to go, an offer that doubts it leaves the last word to one that doesn't.
pub spec fn overlooks_wording(
  offers: [Offer],
  job: [Sentence],
  corrections: [Correction],
  place: Size,
) -> Bool {
  if promises.takes_any_wording(job, corrections, place) {
    every offer in offers {
      if offer.proposal.doubts_wording() {
        not offer.replaces_any_wording and any other in offers { other.replaces_any_wording }
      }
    }
  }
}

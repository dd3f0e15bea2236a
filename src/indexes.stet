// Finds the corrections that reach a sentence, and what each of them offers it.
part index_specs

import ./content
import ./corrections { Correction }
import ./fix_table { FixTable }
import ./fixes { Fix }
import ./neighbors { Neighbors }
import ./patterns { Pattern }
import ./promises {
  allows_replacing, alone, applies, gives, is_corrected, is_free_of_doubt, is_repeat_of_any,
}
import ./rules { Offer }
import ./scopes { Family, Scope, family_of, is_repeat, scope_of }
import ./sentences { Sentence }
import ./wordings { Evidence, Standing }

pub type Index {
  pub readonly by_place: Map<Size, List<Correction>>,
  neighbors: Neighbors,
  table: FixTable,
  first_by_family: Map<Family, Fix>,
}

pub fn Index.new(job: [Sentence], corrections: [Correction]) -> Index {
  proved require every correction in corrections { correction.place < job.size }

  claim result.is_for(job, corrections)

  neighbors = Neighbors.of(job)
  var table = FixTable(), first_by_family = Map<Family, Fix>()
  for at, correction in corrections {
    invariant every done in corrections[..at] {
      table.covers(scope_of(job, done.place), alone(job, done))
    }

    invariant every scope: Scope {
      every pattern: Pattern {
        if table.has_pattern(scope, pattern) {
          any done in corrections {
            scope.family.has(job[done.place])
              and scope_of(job, done.place) == scope
              and alone(job, done).pattern == pattern
          }
        }
      }
    }

    invariant every done in corrections[..at] { is_prepared(job, done) }
    invariant limits_wordings(table, job, corrections)
    invariant has_firsts(first_by_family, job, corrections)

    scope = scopes.find(job, neighbors, correction.place)
    fix = Fix(job[correction.place], correction.translation, correction.any_wording)
    if not first_by_family.has(scope.family) { first_by_family[scope.family] = fix }
    table.add(scope, fix)
  }

  by_place = corrections.group_by(correction => correction.place)
  table.infer_earlier_wordings(gather_evidence(job, neighbors, by_place, first_by_family))
  Index { by_place, neighbors, table, first_by_family }
}

fn gather_evidence(
  job: [Sentence],
  neighbors: Neighbors,
  by_place: Map<Size, List<Correction>>,
  first_by_family: Map<Family, Fix>,
) -> Map<Scope, Evidence> {
  from job
  proved require neighbors.is_for(job)

  var by_scope = Map<Scope, Evidence>()
  for place, sentence in job {
    if not first_by_family.has(family_of(sentence)) { continue }
    edit evidence = by_scope.get_or_insert(scopes.find(job, neighbors, place), Evidence {})
    if by_place.get(place) is some(direct) {
      present = content.identity(sentence.translation)
      is_changed = direct.any(correction => content.identity(correction.translation) != present)
      evidence.add_reviewed(sentence, is_changed)
    } else if sentence.is_reviewed {
      evidence.add_reviewed(sentence, is_changed: false)
    } else {
      evidence.open.push(sentence)
    }
  }

  by_scope
}

pub fn Index.offers(
  self,
  job: [Sentence],
  place: Size,
  corrections: ProofOnly<[Correction]>,
) -> List<Offer> {
  proved require place < job.size and @is_for(job, corrections)

  claim is_complete(result, job, corrections, place)
  claim is_founded(result, job, corrections, place)
  claim is_safe(result, job, corrections, place)
  claim overlooks_wording(result, job, corrections, place)
  claim if result.is_empty() { not is_repeat_of_any(job, corrections, place) }

  sentence = job[place]

  // To any other correction, this sentence is one that a reviewer edited separately.
  if @by_place.get(place) is some(direct) {
    own = direct.map(
      correction => fixes.direct_offer(sentence, correction.translation, correction.any_wording)
    )
    prove every correction in direct { correction.place == place and corrections.has(correction) }
    prove every correction in direct {
      any offer in own {
        offer.proposal.translation() == gives(job, correction, place)
          and if is_free_of_doubt(job, correction, place) { offer.proposal is :sure(_) }
      }
    }

    prove is_complete(own, job, corrections, place)
    prove every at, correction in direct {
      own[at].replaces_any_wording == alone(job, correction).replaces_any_wording()
    }

    prove if promises.takes_any_wording(job, corrections, place) {
      any correction in direct { alone(job, correction).replaces_any_wording() }
    }

    return own
  }

  prove not is_corrected(corrections, place)

  first = @first_by_family.get(family_of(sentence)) else return []
  offers = @table.offers(scopes.find(job, @neighbors, place), sentence)
  prove is_complete(offers, job, corrections, place)
  prove is_founded(offers, job, corrections, place)
  prove if promises.takes_any_wording(job, corrections, place) {
    any offer in offers { offer.replaces_any_wording }
  }

  if offers.is_empty() { [first.offer_out_of_context(sentence)] } else { offers }
}

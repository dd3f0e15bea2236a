// What has to be true of the decision about the sentence at `place`. These definitions are only for
// the planner's claims, and the program never runs them.
import ./content
import ./corrections { Correction }
import ./fixes { Fix }
import ./losses
import ./nesting
import ./pieces { Piece }
import ./rules { Decision }
import ./scopes { Scope, is_repeat, scope_of }
import ./sentences { Sentence }
import ./wordings { Standing }

pub spec fn is_corrected(corrections: [Correction], place: Int) -> Bool {
  any correction in corrections { correction.place == place }
}

pub spec fn is_repeat_of_any(job: [Sentence], corrections: [Correction], place: Int) -> Bool {
  any correction in corrections { is_repeat(job[correction.place], job[place]) }
}

// A protected sentence doesn't get so much as a comment, and no other is passed off as protected.
pub spec fn respects_protection(sentence: Sentence, decision: Decision) -> Bool {
  match decision {
    :locked => sentence.is_locked
    :reviewed => sentence.is_reviewed
    :already_right => true
    :write(_) | :competing(_, _) | :doubtful(_, _, _) =>
      not sentence.is_locked and not sentence.is_reviewed
  }
}

// Where a unit's translation isn't split like its original, each unprotected repeat is doubtful for
// that reason, with no suggestion.
pub spec fn respects_splitting(sentence: Sentence, decision: Decision) -> Bool {
  if sentence.is_missplit {
    decision is :locked | :reviewed | :doubtful(_, :missplit, none)
  }
}

// What's written has just the original's numbers, codes and tags, and the tags nest. Only the
// reviewer herself may move an unpaired tag, or change protected words.
pub spec fn is_fit_to_write(sentence: Sentence, is_direct: Bool, written: [Piece]) -> Bool {
  is_permutation(content.values(written), content.values(sentence.original))
    and nesting.nests(written)
    and (is_direct or nesting.keeps_unpaired(written, sentence.original))
    and (is_direct
      or not losses.changes_protected_words(written, sentence.present(), sentence.original))
}

// Only a corrected sentence, or a repeat in the scope of one, is written.
pub spec fn stays_in_scope(
  job: [Sentence],
  corrections: [Correction],
  place: Size,
  decision: Decision,
) -> Bool {
  if decision is :write(_) {
    any correction in corrections {
      correction.place == place or scope_of(job, correction.place) == scope_of(job, place)
    }
  }
}

// She signed the sentence off without changing it: in her copy alone, or where it's a new copy.
spec fn is_approval(job: [Sentence], correction: Correction) -> Bool {
  (not job[correction.place].is_reviewed or job[correction.place].is_new_copy)
    and content.identity(job[correction.place].translation)
      == content.identity(correction.translation)
}

// She signed off a translation that a run has replaced. The job's sentence reads otherwise, unless
// it was then emptied and a run filled it in again.
spec fn is_outdated(job: [Sentence], correction: Correction) -> Bool {
  sentence = job[correction.place]
  hers = content.identity(correction.translation)
  (any version in sentence.kept { version.identity == hers })
    and (content.identity(sentence.translation) != hers or sentence.was_filled_in())
}

// True if a correction in the scope is more than an approval. An approval that's up to date will
// do for a translation in its very wording, unless a run wrote that.
pub spec fn allows_replacing(
  job: [Sentence],
  corrections: [Correction],
  scope: Scope,
  standing: Standing,
) -> Bool {
  any correction in corrections {
    scope_of(job, correction.place) == scope
      and not is_outdated(job, correction)
      and if is_approval(job, correction) {
        wordings.of(correction.translation, job[correction.place].original) == standing.wording
          and not standing.is_from_run
      }
  }
}

// Approvals alone never replace a repeat's translation that's worded differently from them, or that
// a run wrote. Outdated ones replace none at all, even in her own sentence.
pub spec fn may_reword(job: [Sentence], corrections: [Correction], place: Size) -> Bool {
  if job[place].present().is_empty() { return true }
  if is_corrected(corrections, place) {
    any correction in corrections {
      correction.place == place and not is_outdated(job, correction)
    }
  } else {
    allows_replacing(job, corrections, scope_of(job, place), Standing.of(job[place]))
  }
}

// A corrected sentence gets only its own corrections, and a repeat gets all of those in its scope.
pub spec fn applies(
  job: [Sentence],
  corrections: [Correction],
  correction: Correction,
  place: Size,
) -> Bool {
  if is_corrected(corrections, place) {
    correction.place == place
  } else {
    is_repeat(job[correction.place], job[place])
      and scope_of(job, correction.place) == scope_of(job, place)
  }
}

// A correction as it would be if it were the only one, and so wasn't merged with any other.
pub spec fn alone(job: [Sentence], correction: Correction) -> Fix {
  Fix(job[correction.place], correction.translation, correction.any_wording)
}

// A correction that replaces any wording applies to the sentence.
pub spec fn takes_any_wording(job: [Sentence], corrections: [Correction], place: Size) -> Bool {
  any correction in corrections {
    applies(job, corrections, correction, place) and alone(job, correction).replaces_any_wording()
  }
}

// This says just when a correction does.
pub proof fn any_wording_needs_the_option(job: [Sentence], correction: Correction) {
  require correction.place < job.size

  claim if Fix(job[correction.place], correction.translation, correction.any_wording) returns _ {
    alone(job, correction).replaces_any_wording()
      == (correction.any_wording
        and not is_approval(job, correction)
        and not is_outdated(job, correction))
  }
}

// The translation that a correction gives the sentence, or none if it can't be adapted.
pub spec fn gives(job: [Sentence], correction: Correction, place: Size) -> [Piece]? {
  if correction.place == place { return correction.translation }
  alone(job, correction).pattern.adapt(job[place]).translation()
}

// What's written is what every correction that applies gives. So of two that compete, neither is.
pub spec fn has_no_rival(
  job: [Sentence],
  corrections: [Correction],
  place: Size,
  decision: Decision,
) -> Bool {
  if decision is :write(written) {
    every correction in corrections {
      if applies(job, corrections, correction, place) { gives(job, correction, place) == written }
    }
  }
}

spec fn has_already(job: [Sentence], correction: Correction, place: Size) -> Bool {
  gives(job, correction, place) is some(translation)
    and content.identity(translation) == content.identity(job[place].translation)
}

// A sentence counts as right only if it has what a correction of it or of a repeat gives, and what
// each that applies does. None applies to a very short repeat that has other neighbors.
pub spec fn is_really_right(
  job: [Sentence],
  corrections: [Correction],
  place: Size,
  decision: Decision,
) -> Bool {
  if decision is :already_right {
    (any correction in corrections {
      is_repeat(job[correction.place], job[place]) and has_already(job, correction, place)
    })
      and every correction in corrections {
        if applies(job, corrections, correction, place) { has_already(job, correction, place) }
      }
  }
}

pub spec fn is_free_of_doubt(job: [Sentence], correction: Correction, place: Size) -> Bool {
  if correction.place == place {
    return content.keeps_values(correction.translation, job[place].original)
      and (job[place].present().is_empty() or not is_outdated(job, correction))
  }

  alone(job, correction).is_sure_of(job[place])
}

// A sentence gets a comment in place of a correction only if two that apply really differ, if
// each of them is in doubt, or if it's missplit.
pub spec fn holds_nothing_back(
  job: [Sentence],
  corrections: [Correction],
  place: Size,
  decision: Decision,
) -> Bool {
  match decision {
    :competing(_, _) => any one in corrections {
      any other in corrections {
        applies(job, corrections, one, place)
          and applies(job, corrections, other, place)
          and gives(job, one, place) != gives(job, other, place)
      }
    }
    :doubtful(_, _, _) => job[place].is_missplit or every correction in corrections {
      if applies(job, corrections, correction, place) {
        not is_free_of_doubt(job, correction, place)
      }
    }
    :write(_) | :already_right | :locked | :reviewed => true
  }
}

// What has to be true of the decision about the sentence at `place`. These definitions are only for
// the planner's claims, and the program never runs them.
import ./content
import ./corrections { Correction }
import ./fixes { Fix }
import ./nesting
import ./pieces { Piece }
import ./rules { Decision }
import ./scopes { Scope, is_repeat, scope_of }
import ./sentences { Sentence }
import ./wordings

pub spec fn is_corrected(corrections: [Correction], place: Int) -> Bool {
  any correction in corrections { correction.place == place }
}

pub spec fn is_repeat_of_any(job: [Sentence], corrections: [Correction], place: Int) -> Bool {
  any correction in corrections { is_repeat(job[correction.place], job[place]) }
}

// A protected sentence doesn't get so much as a comment, and no other is passed off as protected.
pub spec fn respects_protection(sentence: Sentence, decision: Decision) -> Bool {
  match decision {
    :locked => sentence.is_locked
    :reviewed => sentence.is_reviewed
    :already_right => true
    :write(_) | :competing(_, _) | :doubtful(_, _, _) =>
      not sentence.is_locked and not sentence.is_reviewed
  }
}

// What's written has just the original's numbers, codes and tags, and the tags nest. Only the
// reviewer herself may move an unpaired tag.
pub spec fn keeps_values(sentence: Sentence, is_direct: Bool, decision: Decision) -> Bool {
  if decision is :write(written) {
    is_permutation(content.values(written), content.values(sentence.original))
      and nesting.nests(written)
      and (is_direct or nesting.keeps_unpaired(written, sentence.original))
  }
}

// Only a corrected sentence, or a repeat in the scope of one, is written.
pub spec fn stays_in_scope(
  job: [Sentence],
  corrections: [Correction],
  place: Size,
  decision: Decision,
) -> Bool {
  if decision is :write(_) {
    any correction in corrections {
      correction.place == place or scope_of(job, correction.place) == scope_of(job, place)
    }
  }
}

// She signed the sentence off in her copy alone, without changing it.
spec fn is_approval(job: [Sentence], correction: Correction) -> Bool {
  not job[correction.place].is_reviewed
    and content.identity(job[correction.place].translation)
      == content.identity(correction.translation)
}

// True if a correction in the scope is more than an approval, or has this very wording.
pub spec fn allows_replacing(
  job: [Sentence],
  corrections: [Correction],
  scope: Scope,
  wording: Text,
) -> Bool {
  any correction in corrections {
    scope_of(job, correction.place) == scope
      and if is_approval(job, correction) {
        wordings.of(correction.translation, job[correction.place].original) == wording
      }
  }
}

// Approvals alone never replace a repeat's translation that's worded differently from them.
pub spec fn spares_other_wordings(
  job: [Sentence],
  corrections: [Correction],
  place: Size,
  decision: Decision,
) -> Bool {
  repeat = job[place]
  if decision is :write(_)
      and not is_corrected(corrections, place)
      and not repeat.translation.is_empty() {
    wording = wordings.of(repeat.translation, repeat.original)
    allows_replacing(job, corrections, scope_of(job, place), wording)
  }
}

// A corrected sentence gets only its own corrections, and a repeat gets all of those in its scope.
pub spec fn applies(
  job: [Sentence],
  corrections: [Correction],
  correction: Correction,
  place: Size,
) -> Bool {
  if is_corrected(corrections, place) {
    correction.place == place
  } else {
    scope_of(job, correction.place) == scope_of(job, place)
  }
}

// A correction as it would be if it were the only one, and so wasn't merged with any other.
pub spec fn alone(job: [Sentence], correction: Correction) -> Fix {
  Fix(job[correction.place], correction.translation)
}

// The translation that a correction gives the sentence, or none if it can't be adapted.
pub spec fn gives(job: [Sentence], correction: Correction, place: Size) -> [Piece]? {
  if correction.place == place { return correction.translation }
  alone(job, correction).pattern.adapt(job[place]).translation()
}

// What's written is what every correction that applies gives. So of two that compete, neither is.
pub spec fn has_no_rival(
  job: [Sentence],
  corrections: [Correction],
  place: Size,
  decision: Decision,
) -> Bool {
  if decision is :write(written) {
    every correction in corrections {
      if applies(job, corrections, correction, place) { gives(job, correction, place) == written }
    }
  }
}

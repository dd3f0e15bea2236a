// Why a correction isn't written into a repeat.

// - `rank` decides whose doubt is given where corrections agree. The lowest came nearest to being
//   written.
// - `is_of_wording` is true if the sign-off has no permission to replace the translation. One that
//   replaces any wording never has such a doubt.
// - `is_near_miss` is true if the correction can't be adapted to the repeat, but comes near enough
//   for the repeat to count towards the commonest wording.
pub table Doubt  | rank: Int | is_of_wording: Bool | is_near_miss: Bool {
  missplit       | 3         | false               | false
  neighbors      | 3         | false               | false
  changes_values | 3         | false               | false
  ambiguous      | 3         | false               | false
  run_together   | 3         | false               | false
  separators     | 3         | false               | false  // Nothing shows a spelling.
  two_spellings  | 3         | false               | true   // Its translation has two.
  tags           | 3         | false               | false  // A tag has no known place.
  moved_tag      | 3         | false               | true   // A placeholder would change pairs.
  wording        | 3         | true                | false  // Permission to replace it is denied.
  word_form      | 3         | false               | false  // A plural, an ending or an ordinal.
  reverts_number | 3         | false               | false
  only_approved  | 2         | true                | false  // Permission is withheld.
  protected      | 1         | false               | false
  lost_tag       | 1         | false               | false
}

// What the comment and the report say. Doubts that look the same to a reviewer share their words.
pub fn Doubt.reason(self) -> Str {
  match self {
    :missplit => "this unit's translation isn't split like its original"
    :neighbors => "this sentence is very short, and its neighbors aren't the same"
    :changes_values =>
      "the correction doesn't have the same numbers, codes and tags as its original"
    :ambiguous => "two values that are equal in the corrected sentence differ here"
    :run_together => "this sentence's numbers or codes would run into what's beside them"
    :separators | :two_spellings =>
      "nothing shows how to write this sentence's number in the translation"
    :tags | :moved_tag => "this sentence's tags don't line up with the correction's"
    :wording | :only_approved => "this sentence was translated differently, perhaps for its context"
    :word_form => "this sentence's number may need another form of the word after it"
    :reverts_number => "the correction would give this sentence's number its original's separator"
    :protected => "the correction would change protected words"
    :lost_tag => "this sentence's translation has a tag that would be lost"
  }
}

// Why a correction isn't written into a repeat. `reason` goes in the comment and the report.
// `two_spellings` reads like `separators`, and `moved_tag` like `tags`, but their repeats count
// towards the commonest wording.
// `only_approved` reads like `wording`, but comes after the reasons above it.
pub table Doubt  | reason: Str {
  missplit       | "this unit's translation isn't split like its original"
  changes_values | "the correction doesn't have the same numbers, codes and tags as its original"
  ambiguous      | "two values that are equal in the corrected sentence differ here"
  separators     | "nothing shows how to write this sentence's number in the translation"
  two_spellings  | "nothing shows how to write this sentence's number in the translation"
  tags           | "this sentence's tags don't line up with the correction's"
  moved_tag      | "this sentence's tags don't line up with the correction's"
  run_together   | "this sentence's numbers or codes would run into what's beside them"
  neighbors      | "this sentence is very short, and its neighbors aren't the same"
  wording        | "this sentence was translated differently, perhaps for its context"
  plural         | "this sentence's number may need another form of the word after it"
  reverts_number | "the correction would give this sentence's number its original's separator"
  only_approved  | "this sentence was translated differently, perhaps for its context"
  protected      | "the correction would change protected words"
  lost_tag       | "this sentence's translation has a tag that would be lost"
}

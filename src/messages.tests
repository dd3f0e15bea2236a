import ./doubts { Doubt }
import ./samples { parse }

test "a comment says why, and what she could write" {
  expect comment(:doubtful("manual#1", :neighbors, parse("<b>Auf</b>")))
    == "The correction of manual#1 wasn't applied, because this sentence is very short, and its neighbors aren't the same. Suggested: “<b>Auf</b>”"

  first = Offer { correction: "a#1", proposal: :sure(parse("Auf")) }
  second = Offer { correction: "b#2", proposal: :impossible(:tags) }
  expect comment(:competing(first, second))
    == "Two corrections compete, so neither was applied: a#1 gives “Auf”, but b#2 can't be adapted."
}

test "each doubt has its words" {
  (doubt, words) = each(
    (Doubt.ambiguous, "two values that are equal in the corrected sentence differ here"),
    (Doubt.run_together, "this sentence's numbers or codes would run into what's beside them"),
    (Doubt.word_form, "this sentence's number may need another form of the word after it"),
    (each(Doubt.tags, :moved_tag), "this sentence's tags don't line up with the correction's"),
    (
      each(Doubt.separators, :two_spellings),
      "nothing shows how to write this sentence's number in the translation",
    ),
    (
      each(Doubt.wording, :only_approved),
      "this sentence was translated differently, perhaps for its context",
    ),
  )
  expect comment(:doubtful("a#1", doubt, none))
    == "The correction of a#1 wasn't applied, because {words}."
}

test "the report has one line for each sentence that isn't right already, and then the totals" {
  var report = Report()
  report.add("a.xlf", "1", :locked)
  report.add("a.xlf", "2", :already_right)
  report.add("a.xlf", "3", :write(parse("Auf\nzu")))
  report.add("b.xlf", "1", :locked)
  expect report.finish().lines() == [
    "a.xlf: 1: locked",
    "a.xlf: 3: corrected: Auf\u{fffd}zu",
    "b.xlf: 1: locked",
    "1 corrected, 1 already right, 2 locked",
  ]
}

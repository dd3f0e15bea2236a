// Whole jobs with approvals, codes, compounds and tags: the report, and what the file then holds.
import ./pieces { Piece }
import ./runs { doubtful, spread }
import ./samples { bolts, file, signed_off, tighten, unit }
import ./xliff

fn press(tag: Str) -> Text { "Please <bx id=\"1\"/>press<ex id=\"1\"/> the {tag}big key." }

test "half of a pair is never moved into another pair" {
  (placeholder, half) = (`<x id="2"/>`, each(`<bx id="9"/>`, `<ex id="9"/>`, `<it id="9">a</it>`))
  corrected = "<bx id=\"1\"/>Die {placeholder}Taste<ex id=\"1\"/> drücken."
  outcome = spread(
    file(signed_off(1, press(placeholder), corrected)),
    file(unit(1, press(placeholder), "") + unit(2, press(half), "")),
  )
  expect outcome.report
    == ["1: corrected: {corrected}", doubtful(2, :tags), "1 corrected, 1 doubtful"]
}

// Written in a row, these may make pairs, overlap, or lack their partners.
table Tag     | markup: Str {
  placeholder | `<x id="1"/>`
  begin       | `<bx id="2"/>`
  end         | `<ex id="2"/>`
  open        | `<bpt id="3">[</bpt>`
  close       | `<ept id="3">]</ept>`
}

fn between_words(tags: [Str], word: Str) -> Text { "{word} {tags.join(" {word} ")} {word}" }

test "wherever she moves three placeholders, a repeat's tags pair up as they did" {
  hers = [`<x id="7"/>`, `<x id="8"/>`, `<x id="9"/>`]
  order = each([0, 1, 2], [0, 2, 1], [1, 0, 2], [1, 2, 0], [2, 0, 1], [2, 1, 0])
  own = [each(Tag.all), each(Tag.all), each(Tag.all)].map(tag => tag.markup)
  outcome = spread(
    file(signed_off(1, between_words(hers, "a"), between_words(order.map(at => hers[at]), "b"))),
    file(unit(1, between_words(hers, "a"), "") + unit(2, between_words(own, "a"), "")),
  )
  repeat = xliff.read(outcome.text).sentences[1]
  if repeat.translation.is_empty() {
    expect outcome.report[1] == doubtful(2, :tags)
    expect order != [0, 1, 2] or repeat.original.any(piece => piece.kind == :opening)
  } else {
    expect outcome.translations[1] == between_words(order.map(at => own[at]), "b")
    expect halves(repeat.translation) == halves(repeat.original)
  }
}

fn halves(pieces: [Piece]) -> List<Piece> {
  pieces.filter(piece => piece.kind is not :words | :placeholder)
}

test "repeats are found however their originals are spaced" {
  hers = file(signed_off(1, tighten(2), "Mit 2 Nm festziehen."))
  first = spread(
    hers,
    file(
      bolts(1, 2)
        + unit(2, "Tighten the bolts to  5 Nm.", "Bolzen auf 5 Nm drehen.")
        + unit(3, "Tighten the bolts\n  to 8 Nm.", "Bolzen auf 8 Nm drehen.")
        + unit(4, "Tighten the bolts to 3\u{a0}Nm.", "Bolzen auf 3 Nm drehen.")
        + unit(5, "Tighten the bolts to 6\u{202f}Nm.", "Bolzen auf 6\u{202f}Nm drehen.")
        + unit(6, "Tighten the bolts to 4 Nm.\u{a0}", "Bolzen auf 4 Nm drehen.\u{a0}")
        + unit(7, "Tighten the bolts to 7Nm.", "Bolzen auf 7 Nm drehen.")
        + unit(8, `Tighten the <x id="1"/> bolts to 9 Nm.`, `Bolzen <x id="1"/> auf 9 Nm drehen.`)
    ),
  )
  doubt = doubtful(5, :wording, "Mit 6 Nm festziehen.")
  expect first.report == [
    "1: corrected: Mit 2 Nm festziehen.",
    "2: corrected: Mit 5 Nm festziehen.",
    "3: corrected: Mit 8 Nm festziehen.",
    "4: corrected: Mit 3 Nm festziehen.",
    doubt,
    "6: corrected: Mit 4 Nm festziehen.",
    "5 corrected, 1 doubtful",
  ]
  expect first.text.contains(">Mit 4 Nm festziehen.\u{a0}</target>")
  expect spread(hers, first.text).report == [doubt, "5 already right, 1 doubtful"]
}

test "a new target that copies its original is filled in, and signing one off is an approval" {
  welcome = "Welcome to the Service Center."
  outcome = spread(
    file(signed_off(1, tighten(2), "Mit 2 Nm festziehen.") + signed_off(6, welcome, welcome)),
    file(
      bolts(1, 2)
        + unit(2, tighten(3), tighten(3), "needs-translation")
        + unit(3, tighten(4), tighten(4), "new")
        + unit(4, tighten(5), tighten(5)).replace(` state="translated"`, "")
        + unit(5, tighten(6), "Auf 6 Nm bringen.", "needs-translation")
        + unit(6, welcome, welcome, "new")
        + unit(7, welcome, "Willkommen im Kundendienst.")
        + unit(8, welcome, "Willkommen im Kundendienst.")
    ),
  )
  expect outcome.report == [
    "1: corrected: Mit 2 Nm festziehen.",
    "2: corrected: Mit 3 Nm festziehen.",
    "3: corrected: Mit 4 Nm festziehen.",
    doubtful(4, :wording, "Mit 5 Nm festziehen."),
    doubtful(5, :wording, "Mit 6 Nm festziehen."),
    doubtful(7, :wording, welcome, hers: 6),
    doubtful(8, :wording, welcome, hers: 6),
    "3 corrected, 1 already right, 4 doubtful",
  ]
}

// Whole jobs with approvals, codes, compounds and tags: the report, and what the file then holds.
import ./pieces { Piece }
import ./runs { doubtful, spread }
import ./samples { bolts, file, signed_off, tighten, unit }
import ./xliff

fn replace_filter(code: Str) -> Text { "Replace the {code} filter every six months." }

fn filter(id: Int, code: Str) -> Text {
  unit(id, replace_filter(code), "{code}-Filter halbjährlich tauschen.")
}

fn corrected_filter(code: Str) -> Text { "Den {code}-Filter alle sechs Monate ersetzen." }

// The report on a job whose sentences are numbered from 1, and are all corrected.
fn all_corrected(translations: [Text]) -> List<Text> {
  List.filled_by(translations.size, at => "{at + 1}: corrected: {translations[at]}")
    + ["{translations.size} corrected"]
}

test "a correction reaches repeats with every form of code" {
  codes = ["HX-200", "HX-200b", "i7-9700k", "4711-AB", "1756-ENBT"]
  outcome = spread(
    file(signed_off(1, replace_filter("HX-200"), corrected_filter("HX-200"))),
    file(List.filled_by(codes.size, at => filter(at + 1, codes[at])).join("")),
  )
  expect outcome.translations == codes.map(code => corrected_filter(code))
  expect outcome.report == all_corrected(outcome.translations)
}

test "a mistyped code is written nowhere" {
  codes = ["4711-AB", "4711-AB", "4712-AB"]
  mistyped = corrected_filter("4711-BA")
  outcome = spread(
    file(signed_off(1, replace_filter("4711-AB"), mistyped)),
    file(List.filled_by(codes.size, at => filter(at + 1, codes[at])).join("")),
  )
  expect outcome.translations == codes.map(code => "{code}-Filter halbjährlich tauschen.")
  expect outcome.report == [
    doubtful(1, :changes_values, mistyped),
    doubtful(2, :changes_values, mistyped),
    doubtful(3, :changes_values),
    "3 doubtful",
  ]
}

fn send(standard: Int) -> Text { "Send us the ISO {standard} certificate today." }

fn check_led(code: Str) -> Text { "Check the LED of the {code} before you start." }

test "a translation may join a number or a code to a word with a hyphen" {
  outcome = spread(
    file(
      signed_off(1, send(9001), "Senden Sie uns heute das ISO-9001-Zertifikat.")
        + signed_off(3, check_led("X200"), "Vor dem Start die X200-LED prüfen.")
    ),
    file(
      unit(1, send(9001), "Schick uns heute die ISO-9001-Urkunde.")
        + unit(2, send(14001), "Schick uns heute die ISO-14001-Urkunde.")
        + unit(3, check_led("X200"), "Vorab die X200-LED testen.")
        + unit(4, check_led("AB-7"), "Vorab die AB-7-LED testen.")
    ),
  )
  expect outcome.translations == [
    "Senden Sie uns heute das ISO-9001-Zertifikat.",
    "Senden Sie uns heute das ISO-14001-Zertifikat.",
    "Vor dem Start die X200-LED prüfen.",
    "Vor dem Start die AB-7-LED prüfen.",
  ]
  expect outcome.report == all_corrected(outcome.translations)
}

test "a translation may not add to a code, or take one apart" {
  longer = "Vor dem Start die LED von X200-B prüfen."
  apart = "Den Filter HX 200 alle sechs Monate ersetzen."
  outcome = spread(
    file(signed_off(1, check_led("X200"), longer) + signed_off(2, replace_filter("HX-200"), apart)),
    file(unit(1, check_led("X200"), "Vorab die LED von X200 testen.") + filter(2, "HX-200")),
  )
  expect outcome.translations
    == ["Vorab die LED von X200 testen.", "HX-200-Filter halbjährlich tauschen."]
  expect outcome.report == [
    doubtful(1, :changes_values, longer),
    doubtful(2, :changes_values, apart, hers: 2),
    "2 doubtful",
  ]
}

fn connect(power: Int) -> Text { "Connect the {power} VA supply to the socket." }

fn leave_gap(range: Str) -> Text { "Leave a gap of {range}mm around the unit." }

test "a translation may join a number to its unit, or part them" {
  outcome = spread(
    file(
      signed_off(1, connect(1500), "Das 1500-VA-Netzteil an die Buchse anschließen.")
        + signed_off(3, leave_gap("5-10"), "Rund um das Gerät 5-10 mm Abstand lassen.")
    ),
    file(
      unit(1, connect(1500), "Die 1500-VA-Versorgung einstecken.")
        + unit(2, connect(650), "Die 650-VA-Versorgung einstecken.")
        + unit(3, leave_gap("5-10"), "Lass 5-10 mm Luft.")
        + unit(4, leave_gap("20-30"), "Lass 20-30 mm Luft.")
    ),
  )
  expect outcome.translations == [
    "Das 1500-VA-Netzteil an die Buchse anschließen.",
    "Das 650-VA-Netzteil an die Buchse anschließen.",
    "Rund um das Gerät 5-10 mm Abstand lassen.",
    "Rund um das Gerät 20-30 mm Abstand lassen.",
  ]
  expect outcome.report == all_corrected(outcome.translations)
}

table Word | text: Str {
  iso      | "ISO"
  led      | "LED"
  unit     | "VA"
  letter   | "C"
  joined   | "USB-C"
}

table Value    | english: Str | german: Str {
  short        | "7"          | "7"
  long         | "9001"       | "9001"
  decimal      | "2.5"        | "2,5"
  thousands    | "1,500"      | "1.500"
  plain_code   | "X200"       | "X200"
  hyphenated   | "AB-7"       | "AB-7"
  suffixed     | "HX-200b"    | "HX-200b"
  digits_first | "4711-AB"    | "4711-AB"
}

// Has each of the two values once, among any words.
data Compound { before: List<Word>, between: List<Word>, after: List<Word>, is_swapped: Bool }

fn Compound.german(self, values: (Value, Value)) -> Text {
  (first, second) = if @is_swapped { (values.1, values.0) } else { values }
  words = [@before, @between, @after].map(some_words => some_words.map(word => word.text))
  (words[0] + [first.german] + words[1] + [second.german] + words[2]).join("-")
}

fn english(values: (Value, Value)) -> Text {
  "Take ISO {values.0.english} or {values.1.english} VA for the USB-C LED of type C."
}

// Runs a job of the corrected sentence and one repeat, and returns their translations.
fn spread_compound(
  compound: Compound,
  hers: (Value, Value),
  other: (Value, Value),
  suffix: Str,
) -> List<Text> {
  spread(
    file(signed_off(1, english(hers), "{compound.german(hers)}{suffix}-Teil holen.")),
    file(
      unit(1, english(hers), "{compound.german(hers)}-Teil nehmen.")
        + unit(2, english(other), "{compound.german(other)}-Teil nehmen.")
    ),
  ).translations
}

test "any of an original's values and words may be joined by hyphens, in any order" (
  compound: Compound,
  hers: (Value, Value),
  other: (Value, Value),
) {
  if hers.0 == hers.1 { return }
  expect spread_compound(compound, hers, other, "")
    == [hers, other].map(values => "{compound.german(values)}-Teil holen.")
}

test "a compound with a piece that its original lacks is written nowhere" (
  compound: Compound,
  hers: (Value, Value),
  other: (Value, Value),
) {
  suffix = each("-X200-B", "-200", "-HX-200", "-4711-BA")
  expect spread_compound(compound, hers, other, suffix)
    == [hers, other].map(values => "{compound.german(values)}-Teil nehmen.")
}

fn press(tag: Str) -> Text { "Please <bx id=\"1\"/>press<ex id=\"1\"/> the {tag}big key." }

test "half of a pair is never moved into another pair" {
  (placeholder, half) = (`<x id="2"/>`, each(`<bx id="9"/>`, `<ex id="9"/>`, `<it id="9">a</it>`))
  corrected = "<bx id=\"1\"/>Die {placeholder}Taste<ex id=\"1\"/> drücken."
  outcome = spread(
    file(signed_off(1, press(placeholder), corrected)),
    file(unit(1, press(placeholder), "") + unit(2, press(half), "")),
  )
  expect outcome.report
    == ["1: corrected: {corrected}", doubtful(2, :tags), "1 corrected, 1 doubtful"]
}

// Written in a row, these may make pairs, overlap, or lack their partners.
table Tag     | markup: Str {
  placeholder | `<x id="1"/>`
  begin       | `<bx id="2"/>`
  end         | `<ex id="2"/>`
  open        | `<bpt id="3">[</bpt>`
  close       | `<ept id="3">]</ept>`
}

fn between_words(tags: [Str], word: Str) -> Text { "{word} {tags.join(" {word} ")} {word}" }

test "wherever she moves three placeholders, a repeat's tags pair up as they did" {
  hers = [`<x id="7"/>`, `<x id="8"/>`, `<x id="9"/>`]
  order = each([0, 1, 2], [0, 2, 1], [1, 0, 2], [1, 2, 0], [2, 0, 1], [2, 1, 0])
  own = [each(Tag.all), each(Tag.all), each(Tag.all)].map(tag => tag.markup)
  outcome = spread(
    file(signed_off(1, between_words(hers, "a"), between_words(order.map(at => hers[at]), "b"))),
    file(unit(1, between_words(hers, "a"), "") + unit(2, between_words(own, "a"), "")),
  )
  repeat = xliff.read(outcome.text).sentences[1]
  if repeat.translation.is_empty() {
    expect outcome.report[1] == doubtful(2, :tags)
    expect order != [0, 1, 2] or repeat.original.any(piece => piece.kind == :opening)
  } else {
    expect outcome.translations[1] == between_words(order.map(at => own[at]), "b")
    expect halves(repeat.translation) == halves(repeat.original)
  }
}

fn halves(pieces: [Piece]) -> List<Piece> {
  pieces.filter(piece => piece.kind is not :words | :placeholder)
}

test "repeats are found however their originals are spaced" {
  hers = file(signed_off(1, tighten(2), "Mit 2 Nm festziehen."))
  first = spread(
    hers,
    file(
      bolts(1, 2)
        + unit(2, "Tighten the bolts to  5 Nm.", "Bolzen auf 5 Nm drehen.")
        + unit(3, "Tighten the bolts\n  to 8 Nm.", "Bolzen auf 8 Nm drehen.")
        + unit(4, "Tighten the bolts to 3\u{a0}Nm.", "Bolzen auf 3 Nm drehen.")
        + unit(5, "Tighten the bolts to 6\u{202f}Nm.", "Bolzen auf 6\u{202f}Nm drehen.")
        + unit(6, "Tighten the bolts to 4 Nm.\u{a0}", "Bolzen auf 4 Nm drehen.\u{a0}")
        + unit(7, "Tighten the bolts to 7Nm.", "Bolzen auf 7 Nm drehen.")
        + unit(8, `Tighten the <x id="1"/> bolts to 9 Nm.`, `Bolzen <x id="1"/> auf 9 Nm drehen.`)
    ),
  )
  doubt = doubtful(5, :wording, "Mit 6 Nm festziehen.")
  expect first.report == [
    "1: corrected: Mit 2 Nm festziehen.",
    "2: corrected: Mit 5 Nm festziehen.",
    "3: corrected: Mit 8 Nm festziehen.",
    "4: corrected: Mit 3 Nm festziehen.",
    doubt,
    "6: corrected: Mit 4 Nm festziehen.",
    "5 corrected, 1 doubtful",
  ]
  expect first.text.contains(">Mit 4 Nm festziehen.\u{a0}</target>")
  expect spread(hers, first.text).report == [doubt, "5 already right, 1 doubtful"]
}

test "a new target that copies its original is filled in, and signing one off is an approval" {
  welcome = "Welcome to the Service Center."
  outcome = spread(
    file(signed_off(1, tighten(2), "Mit 2 Nm festziehen.") + signed_off(6, welcome, welcome)),
    file(
      bolts(1, 2)
        + unit(2, tighten(3), tighten(3), "needs-translation")
        + unit(3, tighten(4), tighten(4), "new")
        + unit(4, tighten(5), tighten(5)).replace(` state="translated"`, "")
        + unit(5, tighten(6), "Auf 6 Nm bringen.", "needs-translation")
        + unit(6, welcome, welcome, "new")
        + unit(7, welcome, "Willkommen im Kundendienst.")
        + unit(8, welcome, "Willkommen im Kundendienst.")
    ),
  )
  expect outcome.report == [
    "1: corrected: Mit 2 Nm festziehen.",
    "2: corrected: Mit 3 Nm festziehen.",
    "3: corrected: Mit 4 Nm festziehen.",
    doubtful(4, :wording, "Mit 5 Nm festziehen."),
    doubtful(5, :wording, "Mit 6 Nm festziehen."),
    doubtful(7, :wording, welcome, hers: 6),
    doubtful(8, :wording, welcome, hers: 6),
    "3 corrected, 1 already right, 4 doubtful",
  ]
}

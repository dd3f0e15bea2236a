// Whole jobs with codes, compounds, fractions and signs: each repeat gets just its own values.
import ./runs { Correction, doubtful, spread, translations_in }
import ./samples { file, signed_off, unit }

fn replace_filter(code: Str) -> Text { "Replace the {code} filter every six months." }

fn filter(id: Int, code: Str) -> Text {
  unit(id, replace_filter(code), "{code}-Filter halbjährlich tauschen.")
}

fn corrected_filter(code: Str) -> Text { "Den {code}-Filter alle sechs Monate ersetzen." }

// The report on a job whose sentences are numbered from 1, and are all corrected.
fn all_corrected(translations: [Text]) -> List<Text> {
  List.filled_by(translations.size, at => "{at + 1}: corrected: {translations[at]}")
    + ["{translations.size} corrected"]
}

test "a correction reaches repeats with every form of code" {
  codes = ["HX-200", "HX-200b", "i7-9700k", "4711-AB", "1756-ENBT"]
  outcome = spread(
    file(signed_off(1, replace_filter("HX-200"), corrected_filter("HX-200"))),
    file(List.filled_by(codes.size, at => filter(at + 1, codes[at])).join("")),
  )
  expect outcome.translations == codes.map(code => corrected_filter(code))
  expect outcome.report == all_corrected(outcome.translations)
}

test "a mistyped code is written nowhere" {
  codes = ["4711-AB", "4711-AB", "4712-AB"]
  mistyped = corrected_filter("4711-BA")
  outcome = spread(
    file(signed_off(1, replace_filter("4711-AB"), mistyped)),
    file(List.filled_by(codes.size, at => filter(at + 1, codes[at])).join("")),
  )
  expect outcome.translations == codes.map(code => "{code}-Filter halbjährlich tauschen.")
  expect outcome.report == [
    doubtful(1, :changes_values, mistyped),
    doubtful(2, :changes_values, mistyped),
    doubtful(3, :changes_values),
    "3 doubtful",
  ]
}

fn send(standard: Int) -> Text { "Send us the ISO {standard} certificate today." }

fn check_led(code: Str) -> Text { "Check the LED of the {code} before you start." }

test "a translation may join a number or a code to a word with a hyphen" {
  outcome = spread(
    file(
      signed_off(1, send(9001), "Senden Sie uns heute das ISO-9001-Zertifikat.")
        + signed_off(3, check_led("X200"), "Vor dem Start die X200-LED prüfen.")
    ),
    file(
      unit(1, send(9001), "Schick uns heute die ISO-9001-Urkunde.")
        + unit(2, send(14001), "Schick uns heute die ISO-14001-Urkunde.")
        + unit(3, check_led("X200"), "Vorab die X200-LED testen.")
        + unit(4, check_led("AB-7"), "Vorab die AB-7-LED testen.")
    ),
  )
  expect outcome.translations == [
    "Senden Sie uns heute das ISO-9001-Zertifikat.",
    "Senden Sie uns heute das ISO-14001-Zertifikat.",
    "Vor dem Start die X200-LED prüfen.",
    "Vor dem Start die AB-7-LED prüfen.",
  ]
  expect outcome.report == all_corrected(outcome.translations)
}

test "a translation may not add to a code, or take one apart" {
  longer = "Vor dem Start die LED von X200-B prüfen."
  apart = "Den Filter HX 200 alle sechs Monate ersetzen."
  outcome = spread(
    file(signed_off(1, check_led("X200"), longer) + signed_off(2, replace_filter("HX-200"), apart)),
    file(unit(1, check_led("X200"), "Vorab die LED von X200 testen.") + filter(2, "HX-200")),
  )
  expect outcome.translations
    == ["Vorab die LED von X200 testen.", "HX-200-Filter halbjährlich tauschen."]
  expect outcome.report == [
    doubtful(1, :changes_values, longer),
    doubtful(2, :changes_values, apart, hers: 2),
    "2 doubtful",
  ]
}

fn connect(power: Int) -> Text { "Connect the {power} VA supply to the socket." }

fn leave_gap(range: Str) -> Text { "Leave a gap of {range}mm around the unit." }

test "a translation may join a number to its unit, or part them" {
  outcome = spread(
    file(
      signed_off(1, connect(1500), "Das 1500-VA-Netzteil an die Buchse anschließen.")
        + signed_off(3, leave_gap("5-10"), "Rund um das Gerät 5-10 mm Abstand lassen.")
    ),
    file(
      unit(1, connect(1500), "Die 1500-VA-Versorgung einstecken.")
        + unit(2, connect(650), "Die 650-VA-Versorgung einstecken.")
        + unit(3, leave_gap("5-10"), "Lass 5-10 mm Luft.")
        + unit(4, leave_gap("20-30"), "Lass 20-30 mm Luft.")
    ),
  )
  expect outcome.translations == [
    "Das 1500-VA-Netzteil an die Buchse anschließen.",
    "Das 650-VA-Netzteil an die Buchse anschließen.",
    "Rund um das Gerät 5-10 mm Abstand lassen.",
    "Rund um das Gerät 20-30 mm Abstand lassen.",
  ]
  expect outcome.report == all_corrected(outcome.translations)
}

table Word | text: Str {
  iso      | "ISO"
  led      | "LED"
  unit     | "VA"
  letter   | "C"
  joined   | "USB-C"
}

table Value    | english: Str | german: Str {
  short        | "7"          | "7"
  long         | "9001"       | "9001"
  decimal      | "2.5"        | "2,5"
  thousands    | "1,500"      | "1.500"
  plain_code   | "X200"       | "X200"
  hyphenated   | "AB-7"       | "AB-7"
  suffixed     | "HX-200b"    | "HX-200b"
  digits_first | "4711-AB"    | "4711-AB"
}

// Has each of the two values once, among any words.
data Compound { before: List<Word>, between: List<Word>, after: List<Word>, is_swapped: Bool }

fn Compound.german(self, values: (Value, Value)) -> Text {
  (first, second) = if @is_swapped { (values.1, values.0) } else { values }
  words = [@before, @between, @after].map(some_words => some_words.map(word => word.text))
  (words[0] + [first.german] + words[1] + [second.german] + words[2]).join("-")
}

fn english(values: (Value, Value)) -> Text {
  "Take ISO {values.0.english} or {values.1.english} VA for the USB-C LED of type C."
}

// Runs a job of the corrected sentence and one repeat, and returns their translations.
fn spread_compound(
  compound: Compound,
  hers: (Value, Value),
  other: (Value, Value),
  suffix: Str,
) -> List<Text> {
  spread(
    file(signed_off(1, english(hers), "{compound.german(hers)}{suffix}-Teil holen.")),
    file(
      unit(1, english(hers), "{compound.german(hers)}-Teil nehmen.")
        + unit(2, english(other), "{compound.german(other)}-Teil nehmen.")
    ),
  ).translations
}

test "any of an original's values and words may be joined by hyphens, in any order" (
  compound: Compound,
  hers: (Value, Value),
  other: (Value, Value),
) {
  if hers.0 == hers.1 { return }
  expect spread_compound(compound, hers, other, "")
    == [hers, other].map(values => "{compound.german(values)}-Teil holen.")
}

test "a compound with a piece that its original lacks is written nowhere" (
  compound: Compound,
  hers: (Value, Value),
  other: (Value, Value),
) {
  suffix = each("-X200-B", "-200", "-HX-200", "-4711-BA")
  expect spread_compound(compound, hers, other, suffix)
    == [hers, other].map(values => "{compound.german(values)}-Teil nehmen.")
}

fn use_pipe(size: Str) -> Text { "Use a {size} inch pipe here." }

test "a fraction such as ½ is a number" {
  hers = Correction { original: use_pipe("½"), earlier: "Rohr: ½ Zoll", corrected: "½ Zoll nehmen" }
  expect hers.gives(use_pipe("¾"), "Rohr: ¾ Zoll") == "¾ Zoll nehmen"

  mistyped = Correction { ..hers, corrected: "¼ Zoll nehmen" }
  expect mistyped.gives(use_pipe("½"), "Rohr: ½ Zoll") == "(changes_values)"
}

test "each fraction is carried as itself, and can't be changed into another" {
  fractions = "¼½¾⅐⅑⅒⅓⅔⅕⅖⅗⅘⅙⅚⅛⅜⅝⅞↉".char_list()
  (whole, fraction) = (each("", "1", "12 "), each(fractions))
  (her_size, size) = (whole + each("½", "⅞"), "{whole}{fraction}")
  hers = Correction { original: use_pipe(her_size), earlier: "", corrected: "Zoll: {her_size}" }
  expect hers.gives(use_pipe(size)) == "Zoll: {size}"
  expect Correction { ..hers, corrected: "Zoll: {size}" }.gives(hers.original)
    == if size == her_size { hers.corrected } else { "(changes_values)" }
}

test "a fraction may stand where she has a whole number, but may need another plural" {
  hers = Correction { original: use_pipe("2"), earlier: "2 Zoll alt", corrected: "2 Zoll neu" }
  expect hers.gives(use_pipe("½"), "½ Zoll alt") == "½ Zoll neu"
  expect hers.gives(use_pipe("½")) == "(word_form)"
}

fn store_at(degrees: Str) -> Text { "Store the unit at {degrees} °C." }

test "a minus sign needs no space before it in Chinese" {
  hers = Correction {
    original: store_at("-5"),
    earlier: "",
    corrected: "储存温度为-5°C。",
    language: "zh",
  }

  expect hers.gives(store_at("-20")) == "储存温度为-20°C。"
}

fn cut(size: Str) -> Text { "Cut the plate to {size} mm." }

fn motor(id: Int, power: Int) -> Text {
  unit(id, "Always use the {power} hp motor here.", "Motor mit {power} PS nutzen.")
}

test "a repeat is doubtful if her equal values differ there, or its value would run into a word" {
  fixes = file(
    signed_off(1, cut("40 by 40"), "Platte auf 40 mal 40 mm sägen.")
      + signed_off(4, "Always use the 5 hp motor here.", "Hier immer den 5-PS-Motor nehmen.")
  )
  text = file(
    unit(1, cut("40 by 40"), "Blech auf 40 mal 40 mm sägen.")
      + unit(2, cut("50 by 50"), "Blech auf 50 mal 50 mm sägen.")
      + unit(3, cut("50 by 60"), "Blech auf 50 mal 60 mm sägen.")
      + motor(4, 5)
      + motor(5, 75)
      + motor(6, 1500)
  )
  outcome = spread(fixes, text)
  expect outcome.report == [
    "1: corrected: Platte auf 40 mal 40 mm sägen.",
    "2: corrected: Platte auf 50 mal 50 mm sägen.",
    doubtful(3, :ambiguous),
    "4: corrected: Hier immer den 5-PS-Motor nehmen.",
    "5: corrected: Hier immer den 75-PS-Motor nehmen.",
    doubtful(6, :run_together, hers: 4),
    "4 corrected, 2 doubtful",
  ]
  expect [2, 5].all(at => outcome.translations[at] == translations_in(text)[at])
  expect [0, 1, 3, 4].all(at => outcome.report[at].ends_with(": {outcome.translations[at]}"))
}

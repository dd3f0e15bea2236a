// Whole jobs in which a number or a code has an ending, as an ordinal does.
import ./runs { Correction, doubtful, spread }
import ./samples { file, see_section, set_to, signed_off, unit }

fn opens(hour: Int) -> Text { "The shop opens daily at {hour}." }

fn last_bus(hour: Int) -> Text { "The last bus leaves at {hour}." }

test "her Turkish ending isn't put on another number" {
  outcome = spread(
    file(
      signed_off(1, opens(5), "Mağaza her gün saat 5'te açılır.")
        + signed_off(5, last_bus(5), "Son otobüs 5’te kalkar."),
      language: "tr",
    ),
    file(
      unit(1, opens(5), "Dükkan açılış saati: 5")
        + unit(2, opens(6), "Dükkan açılış saati: 6")
        + unit(3, opens(5), "")
        + unit(4, opens(9), "")
        + unit(5, last_bus(5), "Son araba 5’te kalkar.")
        + unit(6, last_bus(3), "Son araba 3’te kalkar."),
      language: "tr",
    ),
  )
  expect outcome.report == [
    "1: corrected: Mağaza her gün saat 5'te açılır.",
    doubtful(2, :word_form, "Mağaza her gün saat 6'te açılır."),
    "3: corrected: Mağaza her gün saat 5'te açılır.",
    doubtful(4, :word_form, "Mağaza her gün saat 9'te açılır."),
    "5: corrected: Son otobüs 5’te kalkar.",
    "6: corrected: Son otobüs 3’te kalkar.",
    "4 corrected, 2 doubtful",
  ]
}

test "her Hungarian or Finnish ending isn't put on another number" {
  (language, original, earlier, corrected) = each(
    ("hu", "Now raise the value by 5.", "Érték növelése: 5", "Növelje az értéket 5-tel."),
    ("fi", "Now divide the value by 5.", "Jakaja: 5", "Jaa arvo nyt 5:llä."),
  )
  outcome = spread(
    file(signed_off(1, original, corrected), language: language),
    file(
      unit(1, original, earlier) + unit(2, original.replace("5", "6"), earlier.replace("5", "6")),
      language: language,
    ),
  )
  expect outcome.report == [
    "1: corrected: {corrected}",
    doubtful(2, :word_form, corrected.replace("5", "6")),
    "1 corrected, 1 doubtful",
  ]
}

table Joiner   | text: Str  | language: Str {
  apostrophe   | "'"        | "tr"
  curly        | "’"        | "tr"
  hyphen       | "-"        | "hu"
  non_breaking | "\u{2011}" | "hu"
  colon        | ":"        | "fi"
}

test "an ending is carried just to her own value, or to one that has it already" {
  (joiner, language) = (each(Joiner.all), each("tr", "hu", "fi-FI", "de"))
  (her_value, value) = (each("5", "AB-7"), each("5", "6", "AB-7", "X2"))
  (start, end) = each(("", ""), (`<g id="1">`, "</g>"))
  (her_marked, marked) = ("{start}{her_value}{end}", "{start}{value}{end}")

  // The last two differ only by a combining mark.
  (ending, earlier) = ("{joiner.text}lla\u{308}", joiner.text + each("", "lla", "lla\u{308}"))
  hers = Correction {
    original: set_to(her_marked),
    earlier: "Alt {her_marked}{earlier}.",
    corrected: "Neu {her_marked}{ending}.",
    language,
  }

  is_safe = not language.starts_with(joiner.language) or value == her_value or earlier == ending
  expect hers.gives(set_to(marked), "Alt {marked}{earlier}.")
    == if is_safe { "Neu {marked}{ending}." } else { "(word_form)" }
}

test "each ending belongs to the value in its own place, and a joiner alone is none" {
  hers = Correction {
    original: see_section("5", "3"),
    earlier: "",
    corrected: "3:een 5:een",
    language: "fi",
  }

  expect hers.gives(see_section("5", "3")) == hers.corrected
  expect hers.gives(each(see_section("3", "5"), see_section("5", "4"), see_section("4", "3")))
    == "(word_form)"
  expect Correction { ..hers, corrected: "3: osa 5:een" }.gives(see_section("5", "4"))
    == "4: osa 5:een"
}

fn on_day(day: Int) -> Text { "Am {day}. Tag das Öl prüfen." }

test "the ending of her 1st isn't put on a 2" {
  hers = Correction {
    original: on_day(1),
    earlier: "On day 1.",
    corrected: "On the 1st day.",
    language: "en",
  }

  expect hers.gives(on_day(2), each("On day 2.", "")) == "(word_form)"
  expect hers.gives(on_day(21), "On day 21.") == "On the 21st day."
}

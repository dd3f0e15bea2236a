// How a repeat's numbers are spelled in its new translation, and when that's in doubt.
import ./runs { Correction, doubtful, spread }
import ./samples { file, limit, see_section, set_to, signed_off, unit }

fn load(weight: Str) -> Text { "The load must not exceed {weight} kg." }

fn at_most(id: Int, weight: Str, translated: Str) -> Text {
  unit(id, load(weight), "Last höchstens {translated} kg.")
}

fn corrected_load(weight: Str) -> Text { "Die Last darf {weight} kg nicht überschreiten." }

test "an English separator that she left in isn't put into a repeat that was right" {
  outcome = spread(
    file(signed_off(1, load("1,500"), corrected_load("1,500"))),
    file(
      at_most(1, "1,500", "1.500")
        + at_most(2, "2,750", "2.750")
        + at_most(3, "12,000", "12000")
        + at_most(4, "800", "800")
        + at_most(5, "3,250", "3,250")
        + unit(6, load("4,500"), "Maximal 4.500 kg laden.")
    ),
  )
  expect outcome.report == [
    "1: corrected: {corrected_load("1,500")}",
    doubtful(2, :reverts_number, corrected_load("2,750")),
    doubtful(3, :reverts_number, corrected_load("12,000")),
    "4: corrected: {corrected_load("800")}",
    "5: corrected: {corrected_load("3,250")}",
    doubtful(6, :wording, corrected_load("4,500")),
    "3 corrected, 3 doubtful",
  ]
  expect outcome.translations[1..3] == ["Last höchstens 2.750 kg.", "Last höchstens 12000 kg."]
}

test "her decimal comma isn't put into a section that has the same number" {
  outcome = spread(
    file(
      signed_off(1, load("1,500"), corrected_load("1.500"))
        + signed_off(3, see_section("2.5", "3"), "Mit 2,5 Nm festziehen, siehe Abschnitt 3.")
    ),
    file(
      at_most(1, "1,500", "1,500")
        + at_most(2, "2,750", "2,750")
        + unit(3, see_section("2.5", "3"), "Auf 2,5 Nm drehen, siehe Abschnitt 3.")
        + unit(4, see_section("2.5", "2.5"), "Auf 2,5 Nm drehen, siehe Abschnitt 2.5.")
        + unit(5, see_section("4.5", "2.5"), "Auf 4,5 Nm drehen, siehe Abschnitt 2.5.")
    ),
  )
  expect outcome.report == [
    "1: corrected: {corrected_load("1.500")}",
    "2: corrected: {corrected_load("2.750")}",
    "3: corrected: Mit 2,5 Nm festziehen, siehe Abschnitt 3.",
    doubtful(4, :separators, hers: 3),
    "5: corrected: Mit 4,5 Nm festziehen, siehe Abschnitt 2.5.",
    "4 corrected, 1 doubtful",
  ]
  expect outcome.translations[3] == "Auf 2,5 Nm drehen, siehe Abschnitt 2.5."
}

test "her decimal comma isn't put into an address or a version" {
  hers = Correction { original: set_to("2.5"), earlier: "Alt: 2,5", corrected: "Neu: 2,5" }
  value = each("192.168.0.1", "192.168.100.200", "4.1.7")
  expect hers.gives(set_to(value), "Alt: {value}") == "Neu: {value}"
  expect hers.gives(set_to(value)) == "(separators)"
}

// Each is spelled as in the original, and then in other ways.
table Amount | spellings: Str                | reads_two_ways: Bool {
  thousands  | "2,750|2.750|2750|2 750"      | true
  decimals   | "1.125|1,125"                 | true
  small      | "0.125|0,125"                 | true
  long       | "1250.125|1250,125"           | true
  short      | "2.75|2,75"                   | false
  precise    | "2.7501|2,7501"               | false
  millions   | "2,750,000|2.750.000|2750000" | false
  mixed      | "2,750.125|2.750,125"         | false
}

test "a number that can be read two ways never goes back to its original's separator" {
  amount = each(Amount.all)
  spellings = amount.spellings.split('|').list()
  (english, her_spelling, present) = (spellings[0], each(spellings), each(spellings))
  (sign, her_sign) = each(("", ""), ("-", "-"), ("-", "\u{2212}"))
  hers = Correction {
    original: limit(sign + english),
    earlier: "Alt: {her_sign}{present}",
    corrected: "Neu: {her_sign}{her_spelling}",
  }

  goes_back = amount.reads_two_ways and her_spelling == english and present != english
  expect hers.gives(hers.original, "Alt: {each(sign, her_sign)}{present}")
    == if goes_back { "(reverts_number)" } else { hers.corrected }
  expect hers.gives(hers.original) == hers.corrected
}

test "a number that's there twice may keep its original's separator where it has it already" {
  hers = Correction {
    original: see_section("1.5", "3.1"),
    earlier: "Alt: 1,5 Nm, 3.1",
    corrected: "Neu: 1,5 Nm, 3.1",
  }

  expect hers.gives(see_section("2.125", "2.125"), "Alt: 2,125 Nm, 2.125") == "Neu: 2,125 Nm, 2.125"
  expect hers.gives(see_section("2.125", "2.125"), "Alt: {each("2,125", "2.125")} Nm, 2,125")
    == "(reverts_number)"
}

fn in_three_places(start: Str, values: [Text]) -> Text { "{start} {values.join("; ")}." }

// In each place, she has a whole number, or writes a decimal point in one of two ways.
table Shown | original: Str | corrected: Str | spelling: Str? {
  nothing   | ""            | ""             | none
  comma     | ".1"          | ",1"           | "2,5"
  point     | ".1"          | ".1"           | "2.5"
}

test "a number that's spelled in two ways is written only as she shows for each of its places" {
  shown = [each(Shown.all), each(Shown.all), each(Shown.all)]
  present: List<Text> = List.filled_by(3, _ => each("2,5", "2.5"))
  her_values = List.filled_by(3, at => "{at}{shown[at].corrected}")
  her_originals = List.filled_by(3, at => "{at}{shown[at].original}")
  hers = Correction {
    original: in_three_places("Set the values to", her_originals),
    earlier: in_three_places("Alt:", her_values),
    corrected: in_three_places("Neu:", her_values),
  }

  given = hers.gives(
    in_three_places("Set the values to", ["2.5", "2.5", "2.5"]),
    in_three_places("Alt:", present),
  )
  spellings = shown.filter_map(place => place.spelling)
  if spellings.size < 3 and present.any(spelling => spelling != present[0]) {
    expect given == "(separators)"
  } else {
    elsewhere = spellings.first() else present[0]
    expect given == in_three_places("Neu:", shown.map(place => place.spelling else elsewhere))
  }
}

test "a whole number that's grouped in only one place isn't ungrouped there" {
  hers = Correction {
    original: see_section("1", "2"),
    earlier: "Alt: 1; 2",
    corrected: "Neu: 1; 2",
  }

  expect hers.gives(see_section("2000", "2000"), "Alt: 2.000; 2000") == "(separators)"
}

// One correction and one repeat, from XLIFF to XLIFF.
import ./doubts { Doubt }
import ./runs { spread }
import ./samples { file, unit }
import ./xliff

// She has replaced the `earlier` translation of `original`.
data Correction { original: Text, earlier: Text, corrected: Text, language: Text = "de" }

// Returns what's written into the repeat, or else in brackets why nothing is.
fn Correction.gives(self, original: Str, present: Str = "", state: Str = "translated") -> Text {
  outcome = spread(
    file(unit(1, @original, @corrected, "final"), language: @language),
    file(unit(1, @original, @earlier) + unit(2, original, present, state), language: @language),
  )
  line = outcome.report.first_where(line => line.starts_with("2: ")) else return "(unlisted)"
  if Doubt.all.first_where(doubt => line.contains(doubt.reason)) is some(doubt) {
    return "({doubt.name})"
  }

  if not line.starts_with("2: corrected") { return "({line.trim_prefix("2: ")})" }
  inside = xliff.read(outcome.text).layouts[1].target.inside
  outcome.text[inside.from..inside.to]
}

const screws = "Tighten all the screws."

test "a sentence that's marked as protected text is left alone" {
  hers = Correction { original: screws, earlier: "Alt.", corrected: "Neu." }
  start = each(`<mrk mtype="protected">`, `<mrk mtype="seg" mq:locked="true">`)
  expect hers.gives("{start}{screws}</mrk>", "{start}Alt.</mrk>") == "(locked)"
}

fn limit(load: Str) -> Text { "The load limit is {load} kg." }

test "a target that only copies its original doesn't show how to spell a number" {
  hers = Correction { original: limit("500"), earlier: limit("500"), corrected: "Bis 500 kg." }
  expect hers.gives(limit("1,500"), limit("1,500")) == "(separators)"
  expect hers.gives(limit("600"), limit("600")) == "Bis 600 kg."
}

test "a copy of the original gets just what an untranslated repeat does" {
  loads = ["500", "2.5", "1,500", "12,000.5", "-20", "AB-7"]
  (her_load, load) = (each(loads), each(loads))
  german = her_load.replace(",", "_").replace(".", ",").replace("_", ".")
  hers = Correction {
    original: limit(her_load),
    earlier: limit(her_load),
    corrected: "Bis {german} kg.",
  }

  expect hers.gives(limit(load), limit(load)) == hers.gives(limit(load))
}

test "where she leaves the words as they are too, a copy is right already" {
  hers = Correction { original: limit("500"), earlier: limit("500"), corrected: limit("500") }
  expect hers.gives(limit("1,500"), limit("1,500")) == "(unlisted)"
}

fn set_to(value: Str) -> Text { "Set the value to {value} now." }

test "her decimal comma isn't put into an address or a version" {
  hers = Correction { original: set_to("2.5"), earlier: "Alt: 2,5", corrected: "Neu: 2,5" }
  value = each("192.168.0.1", "192.168.100.200", "4.1.7")
  expect hers.gives(set_to(value), "Alt: {value}") == "Neu: {value}"
  expect hers.gives(set_to(value)) == "(separators)"
}

fn code(id: Int, native: Str) -> Text { "<ph id=\"{id}\">&lt;{native}></ph>" }

test "the tags around a repeat stay in their order" {
  (bold, end_bold, italic, end_italic) = (code(1, "b"), code(4, "/b"), code(2, "i"), code(3, "/i"))
  hers = Correction {
    original: bold + screws + end_bold,
    earlier: "",
    corrected: "{bold}Neu.{end_bold}",
  }

  expect hers.gives(bold + italic + screws + end_italic + end_bold)
    == "{bold}{italic}Neu.{end_italic}{end_bold}"
}

test "a placeholder that she moved among the words isn't mistaken for the one beside it" {
  (line_break, name) = (code(1, "br"), code(2, "name"))
  hers = Correction {
    original: "{line_break}{name} has left the room.",
    earlier: "",
    corrected: "{line_break}Soeben ging {name}.",
  }

  expect hers.gives(hers.original) == hers.corrected
  expect hers.gives("{name} has left the room.") == "(tags)"
}

fn on_day(day: Int) -> Text { "Am {day}. Tag das Öl prüfen." }

test "the ending of her 1st isn't put on a 2" {
  hers = Correction {
    original: on_day(1),
    earlier: "On day 1.",
    corrected: "On the 1st day.",
    language: "en",
  }

  expect hers.gives(on_day(2), each("On day 2.", "")) == "(plural)"
  expect hers.gives(on_day(21), "On day 21.") == "On the 21st day."
}

fn use_pipe(size: Str) -> Text { "Use a {size} inch pipe here." }

test "a fraction such as ½ is a number" {
  hers = Correction { original: use_pipe("½"), earlier: "Rohr: ½ Zoll", corrected: "½ Zoll nehmen" }
  expect hers.gives(use_pipe("¾"), "Rohr: ¾ Zoll") == "¾ Zoll nehmen"

  mistyped = Correction { ..hers, corrected: "¼ Zoll nehmen" }
  expect mistyped.gives(use_pipe("½"), "Rohr: ½ Zoll") == "(changes_values)"
}

test "each fraction is carried as itself, and can't be changed into another" {
  fractions = "¼½¾⅐⅑⅒⅓⅔⅕⅖⅗⅘⅙⅚⅛⅜⅝⅞↉".char_list()
  (whole, fraction) = (each("", "1", "12 "), each(fractions))
  (her_size, size) = (whole + each("½", "⅞"), "{whole}{fraction}")
  hers = Correction { original: use_pipe(her_size), earlier: "", corrected: "Zoll: {her_size}" }
  expect hers.gives(use_pipe(size)) == "Zoll: {size}"
  expect Correction { ..hers, corrected: "Zoll: {size}" }.gives(hers.original)
    == if size == her_size { hers.corrected } else { "(changes_values)" }
}

test "a fraction may stand where she has a whole number, but may need another plural" {
  hers = Correction { original: use_pipe("2"), earlier: "2 Zoll alt", corrected: "2 Zoll neu" }
  expect hers.gives(use_pipe("½"), "½ Zoll alt") == "½ Zoll neu"
  expect hers.gives(use_pipe("½")) == "(plural)"
}

test "a space at the end of a repeat may be inside its formatting" {
  hers = Correction { original: screws, earlier: "Alt.", corrected: "Neu." }
  expect hers.gives("<g id=\"1\">{screws} </g>", `<g id="1">Alt. </g>`) == `<g id="1">Neu. </g>`
}

type Formatting = pair | native_pair | half_pairs

table Space | text: Str {
  absent    | ""
  one       | " "
  line      | "\n\t"
  no_break  | "\u{a0}"
  mixed     | "\u{202f} \u{a0}"
}

// What's around a sentence's text: white space, and around that maybe a pair of tags.
data Layer { before: Space, after: Space, formatting: Formatting? }

fn Formatting.around(self, text: Str, id: Int) -> Text {
  match self {
    :pair => "<g id=\"{id}\">{text}</g>"
    :native_pair => "<bx id=\"{id}\"/>{text}<ex id=\"{id}\"/>"
    :half_pairs => "<it id=\"a{id}\" pos=\"close\"/>{text}<it id=\"b{id}\" pos=\"open\"/>"
  }
}

fn layered(text: Str, layers: [Layer]) -> Text {
  var markup: Text = text
  for id, layer in layers {
    markup = layer.before.text + markup + layer.after.text
    if layer.formatting is some(formatting) { markup = formatting.around(markup, id) }
  }

  markup
}

test "white space among the formatting at either end hides no repeat, and each keeps its own" (
  her_layers: List<Layer>,
  layers: List<Layer>,
  is_translated: Bool,
) {
  hers = Correction {
    original: layered(screws, her_layers),
    earlier: layered("Alt.", her_layers),
    corrected: layered("Neu.", her_layers),
  }

  present: Text = if is_translated { layered("Alt.", layers) } else { "" }
  expect hers.gives(layered(screws, layers), present) == layered("Neu.", layers)
}

fn store_at(degrees: Str) -> Text { "Store the unit at {degrees} °C." }

test "a minus sign needs no space before it in Chinese" {
  hers = Correction {
    original: store_at("-5"),
    earlier: "",
    corrected: "储存温度为-5°C。",
    language: "zh",
  }

  expect hers.gives(store_at("-20")) == "储存温度为-20°C。"
}

test "an empty pair, such as an icon, keeps its space when she moves it" {
  icon = each(`<g id="1"></g>`, `<bx id="1"/><ex id="1"/>`, `<g id="1"><g id="2"></g></g>`)
  hers = Correction { original: "{icon} {screws}", earlier: "{icon} Alt", corrected: "Neu {icon}" }
  expect hers.gives(hers.original, hers.earlier) == hers.corrected
}

// Each is spelled as in the original, and then in other ways.
table Amount | spellings: Str                | reads_two_ways: Bool {
  thousands  | "2,750|2.750|2750|2 750"      | true
  decimals   | "1.125|1,125"                 | true
  small      | "0.125|0,125"                 | true
  long       | "1250.125|1250,125"           | true
  short      | "2.75|2,75"                   | false
  precise    | "2.7501|2,7501"               | false
  millions   | "2,750,000|2.750.000|2750000" | false
  mixed      | "2,750.125|2.750,125"         | false
}

test "a number that can be read two ways never goes back to its original's separator" {
  amount = each(Amount.all)
  spellings = amount.spellings.split('|').list()
  (english, her_spelling, present) = (spellings[0], each(spellings), each(spellings))
  (sign, her_sign) = each(("", ""), ("-", "-"), ("-", "\u{2212}"))
  hers = Correction {
    original: limit(sign + english),
    earlier: "Alt: {her_sign}{present}",
    corrected: "Neu: {her_sign}{her_spelling}",
  }

  goes_back = amount.reads_two_ways and her_spelling == english and present != english
  expect hers.gives(hers.original, "Alt: {each(sign, her_sign)}{present}")
    == if goes_back { "(reverts_number)" } else { hers.corrected }
  expect hers.gives(hers.original) == hers.corrected
}

fn torque(value: Str, section: Str) -> Text { "Tighten to {value} Nm, see section {section}." }

test "a number that's there twice may keep its original's separator where it has it already" {
  hers = Correction {
    original: torque("1.5", "3.1"),
    earlier: "Alt: 1,5 Nm, 3.1",
    corrected: "Neu: 1,5 Nm, 3.1",
  }

  expect hers.gives(torque("2.125", "2.125"), "Alt: 2,125 Nm, 2.125") == "Neu: 2,125 Nm, 2.125"
  expect hers.gives(torque("2.125", "2.125"), "Alt: {each("2,125", "2.125")} Nm, 2,125")
    == "(reverts_number)"
}

fn in_three_places(start: Str, values: [Text]) -> Text { "{start} {values.join("; ")}." }

// In each place, she has a whole number, or writes a decimal point in one of two ways.
table Shown | original: Str | corrected: Str | spelling: Str? {
  nothing   | ""            | ""             | none
  comma     | ".1"          | ",1"           | "2,5"
  point     | ".1"          | ".1"           | "2.5"
}

test "a number that's spelled in two ways is written only as she shows for each of its places" {
  shown = [each(Shown.all), each(Shown.all), each(Shown.all)]
  present: List<Text> = List.filled_by(3, _ => each("2,5", "2.5"))
  her_values = List.filled_by(3, at => "{at}{shown[at].corrected}")
  her_originals = List.filled_by(3, at => "{at}{shown[at].original}")
  hers = Correction {
    original: in_three_places("Set the values to", her_originals),
    earlier: in_three_places("Alt:", her_values),
    corrected: in_three_places("Neu:", her_values),
  }

  given = hers.gives(
    in_three_places("Set the values to", ["2.5", "2.5", "2.5"]),
    in_three_places("Alt:", present),
  )
  spellings = shown.filter_map(place => place.spelling)
  if spellings.size < 3 and present.any(spelling => spelling != present[0]) {
    expect given == "(separators)"
  } else {
    elsewhere = spellings.first() else present[0]
    expect given == in_three_places("Neu:", shown.map(place => place.spelling else elsewhere))
  }
}

test "a whole number that's grouped in only one place isn't ungrouped there" {
  hers = Correction { original: torque("1", "2"), earlier: "Alt: 1; 2", corrected: "Neu: 1; 2" }
  expect hers.gives(torque("2000", "2000"), "Alt: 2.000; 2000") == "(separators)"
}

table Joiner   | text: Str  | language: Str {
  apostrophe   | "'"        | "tr"
  curly        | "’"        | "tr"
  hyphen       | "-"        | "hu"
  non_breaking | "\u{2011}" | "hu"
  colon        | ":"        | "fi"
}

test "an ending is carried just to her own value, or to one that has it already" {
  (joiner, language) = (each(Joiner.all), each("tr", "hu", "fi-FI", "de"))
  (her_value, value) = (each("5", "AB-7"), each("5", "6", "AB-7", "X2"))
  (start, end) = each(("", ""), (`<g id="1">`, "</g>"))
  (her_marked, marked) = ("{start}{her_value}{end}", "{start}{value}{end}")

  // The last two differ only by a combining mark.
  (ending, earlier) = ("{joiner.text}lla\u{308}", joiner.text + each("", "lla", "lla\u{308}"))
  hers = Correction {
    original: set_to(her_marked),
    earlier: "Alt {her_marked}{earlier}.",
    corrected: "Neu {her_marked}{ending}.",
    language,
  }

  is_safe = not language.starts_with(joiner.language) or value == her_value or earlier == ending
  expect hers.gives(set_to(marked), "Alt {marked}{earlier}.")
    == if is_safe { "Neu {marked}{ending}." } else { "(plural)" }
}

test "each ending belongs to the value in its own place, and a joiner alone is none" {
  hers = Correction {
    original: torque("5", "3"),
    earlier: "",
    corrected: "3:een 5:een",
    language: "fi",
  }

  expect hers.gives(torque("5", "3")) == hers.corrected
  expect hers.gives(each(torque("3", "5"), torque("5", "4"), torque("4", "3"))) == "(plural)"
  expect Correction { ..hers, corrected: "3: osa 5:een" }.gives(torque("5", "4")) == "4: osa 5:een"
}

test "a new copy gets just what a blank target does, and shows no spelling or plural" {
  loads = ["1", "500", "2.5", "1,500", "AB-7"]
  (her_load, original) = (each(loads), limit(each(loads)).replace(" is ", each(" is ", "  is\n")))
  hers = Correction {
    original: limit(her_load),
    earlier: each("", "Alt {her_load} kg."),
    corrected: "Bis {her_load.replace(",", "_").replace(".", ",").replace("_", ".")} kg.",
  }

  expect hers.gives(original, original, each("new", "needs-translation")) == hers.gives(original)
}

test "a target is a wording unless it's both new and an exact copy" {
  hers = Correction { original: screws, earlier: "Alt.", corrected: "Neu." }
  state = each("translated", "needs-review-translation", "needs-adaptation", "x-new")
  expect hers.gives(screws, screws, state) == "(wording)"
  expect hers.gives(screws, each(screws.replace(" ", "\u{a0}"), "Anders."), "new") == "(wording)"
  expect hers.gives(screws, " {screws}", "new") == " Neu."
}

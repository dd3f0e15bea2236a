// One correction and one repeat, from XLIFF to XLIFF.
import ./runs { Correction }
import ./samples { limit, screws }

test "a sentence that's marked as protected text is left alone" {
  hers = Correction { original: screws, earlier: "Alt.", corrected: "Neu." }
  start = each(`<mrk mtype="protected">`, `<mrk mtype="seg" mq:locked="true">`)
  expect hers.gives("{start}{screws}</mrk>", "{start}Alt.</mrk>") == "(locked)"
}

test "a target that only copies its original doesn't show how to spell a number" {
  hers = Correction { original: limit("500"), earlier: limit("500"), corrected: "Bis 500 kg." }
  expect hers.gives(limit("1,500"), limit("1,500")) == "(separators)"
  expect hers.gives(limit("600"), limit("600")) == "Bis 600 kg."
}

test "a copy of the original gets just what an untranslated repeat does" {
  loads = ["500", "2.5", "1,500", "12,000.5", "-20", "AB-7"]
  (her_load, load) = (each(loads), each(loads))
  german = her_load.replace(",", "_").replace(".", ",").replace("_", ".")
  hers = Correction {
    original: limit(her_load),
    earlier: limit(her_load),
    corrected: "Bis {german} kg.",
  }

  expect hers.gives(limit(load), limit(load)) == hers.gives(limit(load))
}

test "where she leaves the words as they are too, a copy is right already" {
  hers = Correction { original: limit("500"), earlier: limit("500"), corrected: limit("500") }
  expect hers.gives(limit("1,500"), limit("1,500")) == "(unlisted)"
}

fn code(id: Int, native: Str) -> Text { "<ph id=\"{id}\">&lt;{native}></ph>" }

test "the tags around a repeat stay in their order" {
  (bold, end_bold, italic, end_italic) = (code(1, "b"), code(4, "/b"), code(2, "i"), code(3, "/i"))
  hers = Correction {
    original: bold + screws + end_bold,
    earlier: "",
    corrected: "{bold}Neu.{end_bold}",
  }

  expect hers.gives(bold + italic + screws + end_italic + end_bold)
    == "{bold}{italic}Neu.{end_italic}{end_bold}"
}

test "a placeholder that she moved among the words isn't mistaken for the one beside it" {
  (line_break, name) = (code(1, "br"), code(2, "name"))
  hers = Correction {
    original: "{line_break}{name} has left the room.",
    earlier: "",
    corrected: "{line_break}Soeben ging {name}.",
  }

  expect hers.gives(hers.original) == hers.corrected
  expect hers.gives("{name} has left the room.") == "(tags)"
}

test "a space at the end of a repeat may be inside its formatting" {
  hers = Correction { original: screws, earlier: "Alt.", corrected: "Neu." }
  expect hers.gives("<g id=\"1\">{screws} </g>", `<g id="1">Alt. </g>`) == `<g id="1">Neu. </g>`
}

type Formatting = pair | native_pair | half_pairs

table Space | text: Str {
  absent    | ""
  one       | " "
  line      | "\n\t"
  no_break  | "\u{a0}"
  mixed     | "\u{202f} \u{a0}"
}

// What's around a sentence's text: white space, and around that maybe a pair of tags.
data Layer { before: Space, after: Space, formatting: Formatting? }

fn Formatting.around(self, text: Str, id: Int) -> Text {
  match self {
    :pair => "<g id=\"{id}\">{text}</g>"
    :native_pair => "<bx id=\"{id}\"/>{text}<ex id=\"{id}\"/>"
    :half_pairs => "<it id=\"a{id}\" pos=\"close\"/>{text}<it id=\"b{id}\" pos=\"open\"/>"
  }
}

fn layered(text: Str, layers: [Layer]) -> Text {
  var markup: Text = text
  for id, layer in layers {
    markup = layer.before.text + markup + layer.after.text
    if layer.formatting is some(formatting) { markup = formatting.around(markup, id) }
  }

  markup
}

test "white space among the formatting at either end hides no repeat, and each keeps its own" (
  her_layers: List<Layer>,
  layers: List<Layer>,
  is_translated: Bool,
) {
  hers = Correction {
    original: layered(screws, her_layers),
    earlier: layered("Alt.", her_layers),
    corrected: layered("Neu.", her_layers),
  }

  present: Text = if is_translated { layered("Alt.", layers) } else { "" }
  expect hers.gives(layered(screws, layers), present) == layered("Neu.", layers)
}

test "an empty pair, such as an icon, keeps its space when she moves it" {
  icon = each(`<g id="1"></g>`, `<bx id="1"/><ex id="1"/>`, `<g id="1"><g id="2"></g></g>`)
  hers = Correction { original: "{icon} {screws}", earlier: "{icon} Alt", corrected: "Neu {icon}" }
  expect hers.gives(hers.original, hers.earlier) == hers.corrected
}

test "a new copy gets just what a blank target does, and shows no spelling or plural" {
  loads = ["1", "500", "2.5", "1,500", "AB-7"]
  (her_load, original) = (each(loads), limit(each(loads)).replace(" is ", each(" is ", "  is\n")))
  hers = Correction {
    original: limit(her_load),
    earlier: each("", "Alt {her_load} kg."),
    corrected: "Bis {her_load.replace(",", "_").replace(".", ",").replace("_", ".")} kg.",
  }

  expect hers.gives(original, original, each("new", "needs-translation")) == hers.gives(original)
}

test "a target is a wording unless it's both new and an exact copy" {
  hers = Correction { original: screws, earlier: "Alt.", corrected: "Neu." }
  state = each("translated", "needs-review-translation", "needs-adaptation", "x-new")
  expect hers.gives(screws, screws, state) == "(wording)"
  expect hers.gives(screws, each(screws.replace(" ", "\u{a0}"), "Anders."), "new") == "(wording)"
  expect hers.gives(screws, " {screws}", "new") == " Neu."
}

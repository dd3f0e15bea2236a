// The white space at either end of a sentence hides no repeat, and each sentence keeps its own.
import ./runs { Correction }
import ./samples { screws }

test "a space at the end of a repeat may be inside its formatting" {
  hers = Correction { original: screws, earlier: "Alt.", corrected: "Neu." }
  expect hers.gives("<g id=\"1\">{screws} </g>", `<g id="1">Alt. </g>`) == `<g id="1">Neu. </g>`
}

type Formatting = pair | native_pair | half_pairs

table Space | text: Str {
  absent    | ""
  one       | " "
  line      | "\n\t"
  no_break  | "\u{a0}"
  mixed     | "\u{202f} \u{a0}"
}

// What's around a sentence's text: white space, and around that maybe a pair of tags.
data Layer { before: Space, after: Space, formatting: Formatting? }

fn Formatting.around(self, text: Str, id: Int) -> Text {
  match self {
    :pair => "<g id=\"{id}\">{text}</g>"
    :native_pair => "<bx id=\"{id}\"/>{text}<ex id=\"{id}\"/>"
    :half_pairs => "<it id=\"a{id}\" pos=\"close\"/>{text}<it id=\"b{id}\" pos=\"open\"/>"
  }
}

fn layered(text: Str, layers: [Layer]) -> Text {
  var markup: Text = text
  for id, layer in layers {
    markup = layer.before.text + markup + layer.after.text
    if layer.formatting is some(formatting) { markup = formatting.around(markup, id) }
  }

  markup
}

test "white space among the formatting at either end hides no repeat, and each keeps its own" (
  her_layers: List<Layer>,
  layers: List<Layer>,
  is_translated: Bool,
) {
  hers = Correction {
    original: layered(screws, her_layers),
    earlier: layered("Alt.", her_layers),
    corrected: layered("Neu.", her_layers),
  }

  present: Text = if is_translated { layered("Alt.", layers) } else { "" }
  expect hers.gives(layered(screws, layers), present) == layered("Neu.", layers)
}

test "an empty pair, such as an icon, keeps its space when she moves it" {
  icon = each(`<g id="1"></g>`, `<bx id="1"/><ex id="1"/>`, `<g id="1"><g id="2"></g></g>`)
  hers = Correction { original: "{icon} {screws}", earlier: "{icon} Alt", corrected: "Neu {icon}" }
  expect hers.gives(hers.original, hers.earlier) == hers.corrected
}

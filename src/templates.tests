import ./samples { parse, parse_translation }

fn adapt(original: Str, corrected: Str, repeat: Str, translation: Str = "") -> Text {
  template = Template.of(parse(original), parse_translation(corrected, original))
    else fail Doubt.changes_values
  content.display(template.fill(parse(repeat), parse_translation(translation, repeat)))
}

test "each value goes where the reviewer put hers" {
  expect adapt("Fit 4 screws to X200.", "An X200 4 Schrauben.", "Fit 12 screws to B-7.")
    == "An B-7 12 Schrauben."
  expect adapt("Page 1 of 2", "2 中 1", "Page 2 of 1") == "1 中 2"
  expect adapt("Due 03/12/2026", "Am 12.03.2026", "Due 11/30/2027") == "Am 30.11.2027"
  expect adapt("Model 300", "Modell 300", "Model X2") == "Modell X2"
}

test "numbers are spelled for the translation" {
  expect adapt("Add 2.5 l", "2,5 l zugeben", "Add 0.75 l") == "0,75 l zugeben"
  expect adapt("Add 2 l", "2 l zugeben", "Add 0.75 l", "0,75 l dazu") == "0,75 l zugeben"
  expect adapt("Add 2 l", "2 l zugeben", "Add 0.75 l") fails :separators
}

test "a number that a repeat has twice takes her spelling in both places" {
  translation = each("2.5 und 2.5", "")
  expect adapt("Add 1.5, then 2", "1,5 vor 2", "Add 2.5, then 2.5", translation) == "2,5 vor 2,5"
}

test "a translation that spells a number in two ways doesn't show how to spell it" {
  expect adapt("Add 1, then 2", "1 vor 2", "Add 2.5, then 2.5", "2,5 und 2.5") fails :separators
  expect adapt(
    "Add 1.5, then 2",
    "1,5 vor 2",
    "Add 2.5, then 2.5",
    "2,5 und 2.5",
  ) fails :two_spellings
}

test "equal values can only be filled with equal values" {
  expect adapt("Page 2 of 2", "Seite 2 von 2", "Page 3 of 3") == "Seite 3 von 3"
  expect adapt("Page 2 of 2", "Seite 2 von 2", "Page 1 of 3") fails :ambiguous
}

test "a correction has to keep its own values" {
  corrected = each("Seite zwei", "Seite 3", "Seite 2 von 2", "<b>Seite 2</b>")
  expect adapt("Page 2", corrected, "Page 2") fails :changes_values
}

test "values that would run together are refused" {
  expect adapt("Use 5 with 7", "5/7 nutzen", "Use X1 with 7") fails :run_together
  expect adapt("Use 5 hp", "5-PS-Motor nutzen", "Use 1500 hp") fails :run_together
  expect adapt("Use 5 with 7", "5 7 nutzen", "Use 5 with 700") fails :run_together
}

test "a hyphen keeps apart values that stand apart in the original" {
  expect adapt("Use 5 with 7", "5-7 nutzen", "Use X1 with 7") == "X1-7 nutzen"
  expect adapt("Use 5 VA", "5-VA-Motor nutzen", "Use 1500 VA") == "1500-VA-Motor nutzen"
}

test "a repeat keeps its own tags" {
  expect adapt("<b>A</b> then <i>B</i>", "<i>b</i> nach <b>a</b>", "<i>A</i> then <u>B</u>")
    == "<u>b</u> nach <i>a</i>"
  expect adapt("A<br/><x/>B", "b<x/>a<br/>", "A<p/><q/>B") == "b<q/>a<p/>"
}

test "a repeat with less formatting gets less" {
  expect adapt("Press <b>Go</b><br/>", "<b>Los</b> drücken <br/>", "Press Go") == "Los drücken"
  expect adapt("Go <b><i>on</i></b>", "<b><i>Weiter</i> so</b>", "Go <u>on</u>")
    == "<u>Weiter</u> so"
}

test "extra tags around a repeat stay around it" {
  expect adapt("Press <b>Go</b>", "<b>Los</b> drücken", "<x/><i>Press <b>Go</b></i><br/>")
    == "<x/><i><b>Los</b> drücken</i><br/>"
}

test "tags among the words are never placed by guesswork" {
  expect adapt("Press Go", "Los drücken", "Press <b>Go</b>") fails :tags
  expect adapt("Press <b>Go</b>", "<b>Los</b> drücken", "<b>Press</b> Go") fails :tags
  expect adapt("Hello <x/>!", "Hallo <x/>!", "Hello !") fails :tags
  expect adapt("<b>A</b> <b>B</b>", "<b>b</b> <b>a</b>", "<b>A</b> <i>B</i>") fails :ambiguous
}

// Around one of a sentence's three parts, or around all of them.
type Markup = bold | italic | both | break_before | break_after
data Formatting { first: Markup?, second: Markup?, third: Markup?, whole: Markup? }

fn mark(text: Str, markup: Markup?, id: Int) -> Text {
  match markup else return text {
    :bold => "<b{id}>{text}</b{id}>"
    :italic => "<i>{text}</i>"
    :both => "<b{id}><i>{text}</i></b{id}>"
    :break_before => "<x{id}/>{text}"
    :break_after => "{text}<x{id}/>"
  }
}

fn Formatting.original(self, value: Str) -> Text {
  mark("{mark("a", @first, 1)} {mark(value, @second, 2)} {mark("c", @third, 3)}", @whole, 4)
}

fn Formatting.translation(self, value: Str) -> Text {
  mark("{mark("z", @third, 3)} {mark("y", @first, 1)} {mark(value, @second, 2)}", @whole, 4)
}

fn tags_nest(content: [Piece]) -> Bool {
  var open = List<Text>()
  for piece in content {
    if piece.kind == :opening { open.push(piece.text.replace("<", "</")) }
    if piece.kind == :closing and open.pop() != piece.text { return false }
  }

  open.is_empty()
}

test "however two repeats are formatted, the tags are all there and they nest" (
  hers: Formatting,
  other: Formatting,
) {
  original = hers.original("5")
  corrected = hers.translation("5")
  expect adapt(original, corrected, hers.original("X7")) == hers.translation("X7")

  adapted =
    parse(adapt(original, corrected, other.original("X7")) catch :tags | :ambiguous { return })
  expect tags_nest(adapted) and content.shape(adapted) == content.shape(parse(corrected))
  expect content.values(adapted).sorted() == content.values(parse(other.original("X7"))).sorted()
}

type Layer = pair | before | after | both

// The first layer is the innermost.
fn framed(text: Str, layers: [Layer]) -> Text {
  var markup: Text = text
  for id, layer in layers {
    markup = match layer {
      :pair => "<g{id}>{markup}</g{id}>"
      :before => "<x{id}/>{markup}"
      :after => "{markup}<y{id}/>"
      :both => "<x{id}/>{markup}<y{id}/>"
    }
  }

  markup
}

test "where she leaves the tags around her sentence, a repeat keeps its own just as they are" (
  hers: List<Layer>,
  own: List<Layer>,
) {
  (original, corrected) = (framed("Go <b>on</b> 5", hers), framed("5 <b>weiter</b>", hers))
  expect adapt(original, corrected, framed("Go <b>on</b> 7", own)) == framed("7 <b>weiter</b>", own)
}

fn placeholders(name: Str, count: Int) -> List<Text> {
  List.filled_by(count, id => "<{name}{id}/>")
}

test "a placeholder that she moves from an end is matched only among as many" {
  (her_count, count) = (each(1..=3), each(0..=3))
  moved = each(0..her_count)
  (hers, own) = (placeholders("x", her_count), placeholders("y", count))
  (original, repeat) = (hers.join("") + "left", own.join("") + "left")
  if count == her_count {
    expect adapt(original, with_one_moved(hers, moved), repeat) == with_one_moved(own, moved)
  } else {
    expect adapt(original, with_one_moved(hers, moved), repeat) fails :tags
  }
}

fn with_one_moved(tags: [Text], moved: Int) -> Text {
  "{tags[..moved].join("")}{tags[moved + 1..].join("")}da {tags[moved]} ging"
}

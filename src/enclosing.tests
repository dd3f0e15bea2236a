// Whole jobs in which a correction could put a tag out of order, or into or out of a pair.
import ./pieces { Piece }
import ./runs { Correction, Form, doubtful, spread }
import ./samples { file, screws, signed_off, unit }
import ./xliff

fn deleted(name: Str) -> Text { "{name} has deleted this file." }

fn von(name: Str, verb: Str) -> Text { "Diese Datei wurde von {name} {verb}." }

fn icon(id: Int) -> Text { "<x id=\"{id}\"/>" }

fn bold(text: Str) -> Text { "<g id=\"5\">{text}</g>" }

test "a name keeps its bold" {
  form = each(Form.all)
  text = file(
    form.sentence(1, deleted(icon(1)), von(icon(1), "entfernt"))
      + form.sentence(2, deleted(bold(icon(2))), von(bold(icon(2)), "entfernt"))
      + form.sentence(3, bold(deleted(icon(3))), bold(von(icon(3), "entfernt")))
      + form.sentence(4, deleted(icon(4)), von(icon(4), "entfernt"))
  )
  fixes = file(form.sentence(1, deleted(icon(1)), von(icon(1), "gelöscht"), "signed-off"))
  outcome = spread(fixes, text)
  expect outcome.translations[1] == von(bold(icon(2)), "entfernt")
  expect outcome.report == [
    "1: corrected: {von(icon(1), "gelöscht")}",
    doubtful(2, :tags),
    "3: corrected: {bold(von(icon(3), "gelöscht"))}",
    "4: corrected: {von(icon(4), "gelöscht")}",
    "3 corrected, 1 doubtful",
  ]
}

test "a pair in mid-sentence isn't given its neighbor's placeholder" {
  (hers, own) = (bold(icon(2)) + icon(3), icon(2) + bold(icon(3)))
  text = file(
    unit(1, "Pay {hers} by the end of the month.", "Bis Ultimo {hers} zahlen.")
      + unit(2, "Pay {own} by the end of the month.", "Bis Ultimo {own} zahlen.")
  )
  fixes = file(unit(1, "Pay {hers} by the end of the month.", "Bald {hers} zahlen.", "final"))
  expect spread(fixes, text).report[1] == doubtful(2, :tags)
}

test "a repeat that's doubtful for its placeholder still counts towards the commonest wording" {
  text = file(
    unit(1, deleted(icon(1)), von(icon(1), "gelöscht"), "final")
      + unit(2, deleted(bold(icon(2))), von(bold(icon(2)), "entfernt"))
      + unit(3, deleted(icon(3)), von(icon(3), "verworfen"))
  )
  expect spread(text, text).translations == runs.translations_in(text)
}

test "equal placeholders may change places, but not enter a pair" {
  (x, both) = (icon(1), bold("the cover{icon(1)}"))
  hers = "Now{x} close {both} again."
  text = file(
    unit(1, hers, "Alt.")
      + unit(2, hers, "")
      + unit(3, "Now{x} close {bold("the cover")}{x} again.", "")
  )
  expect spread(file(unit(1, hers, "Erst {both} zu{x}.", "final")), text).report[1..3]
    == ["2: corrected: Erst {both} zu{x}.", doubtful(3, :tags)]
}

type Gap = Int where 0 <= it <= 5

// Where two placeholders, and then perhaps a pair, are put among a sentence's two halves.
data Layout { first: Gap, second: Gap, pair: (Gap, Gap)? }

fn Layout.parts(self, start: Str, end: Str) -> List<Text> {
  var parts: List<Text> = [start, end]
  parts.insert(@first % 3, icon(1))
  parts.insert(@second % 4, icon(2))
  if @pair is some((one, other)) {
    parts.insert(max(one % 5, other % 5), "</g>")
    parts.insert(min(one % 5, other % 5), "<g>")
  }

  parts
}

// Its placeholders are numbered in their order, so that each has its counterpart's id.
fn Layout.original(self) -> Text {
  var parts = @parts("Now this file-", "was deleted today."), count = 0
  for edit part in parts {
    if not part.starts_with("<x") { continue }
    count += 1
    part = icon(count)
  }

  parts.join("")
}

fn is_in_pair(text: Str, id: Int) -> Bool {
  (text.cut_text("<g>").1 else return false).cut_text("</g>").0.contains(icon(id))
}

fn check(hers: Layout, corrected: Layout, own: Layout) {
  if (hers.pair is none) != (corrected.pair is none) { return }
  translation = corrected.parts("Neu-", "gelöscht.").join("")
  text = file(unit(1, hers.original(), "Alt.") + unit(2, own.original(), ""))
  written = spread(file(unit(1, hers.original(), translation, "final")), text).translations[1]
  if own.original() == hers.original() { expect written == translation }
  if written.is_empty() { return }

  for id in [1, 2] {
    move = (is_in_pair(own.original(), id), is_in_pair(written, id))
    expect move.0 == move.1
      or move == (is_in_pair(hers.original(), id), is_in_pair(translation, id))
  }
}

test "a placeholder enters or leaves a pair only as hers did, and then it does" (
  hers: Layout,
  corrected: Layout,
  own: Layout,
) {
  check(hers, corrected, own)
  check(hers, corrected, hers)

  // Drawn repeats seldom have their placeholders where she has hers.
  check(hers, corrected, Layout { ..hers, pair: own.pair })
}

fn press(tag: Str) -> Text { "Please <bx id=\"1\"/>press<ex id=\"1\"/> the {tag}big key." }

test "half of a pair is never moved into another pair" {
  (placeholder, half) = (`<x id="2"/>`, each(`<bx id="9"/>`, `<ex id="9"/>`, `<it id="9">a</it>`))
  corrected = "<bx id=\"1\"/>Die {placeholder}Taste<ex id=\"1\"/> drücken."
  outcome = spread(
    file(signed_off(1, press(placeholder), corrected)),
    file(unit(1, press(placeholder), "") + unit(2, press(half), "")),
  )
  expect outcome.report
    == ["1: corrected: {corrected}", doubtful(2, :tags), "1 corrected, 1 doubtful"]
}

// Written in a row, these may make pairs, overlap, or lack their partners.
table Tag     | markup: Str {
  placeholder | `<x id="1"/>`
  begin       | `<bx id="2"/>`
  end         | `<ex id="2"/>`
  open        | `<bpt id="3">[</bpt>`
  close       | `<ept id="3">]</ept>`
}

fn between_words(tags: [Str], word: Str) -> Text { "{word} {tags.join(" {word} ")} {word}" }

test "wherever she moves three placeholders, a repeat's tags pair up as they did" {
  hers = [`<x id="7"/>`, `<x id="8"/>`, `<x id="9"/>`]
  order = each([0, 1, 2], [0, 2, 1], [1, 0, 2], [1, 2, 0], [2, 0, 1], [2, 1, 0])
  own = [each(Tag.all), each(Tag.all), each(Tag.all)].map(tag => tag.markup)
  outcome = spread(
    file(signed_off(1, between_words(hers, "a"), between_words(order.map(at => hers[at]), "b"))),
    file(unit(1, between_words(hers, "a"), "") + unit(2, between_words(own, "a"), "")),
  )
  repeat = xliff.read(outcome.text).sentences[1]
  if repeat.translation.is_empty() {
    expect outcome.report[1] == doubtful(2, :tags)
    expect order != [0, 1, 2] or repeat.original.any(piece => piece.kind == :opening)
  } else {
    expect outcome.translations[1] == between_words(order.map(at => own[at]), "b")
    expect halves(repeat.translation) == halves(repeat.original)
  }
}

fn halves(pieces: [Piece]) -> List<Piece> {
  pieces.filter(piece => piece.kind is not :words | :placeholder)
}

fn code(id: Int, native: Str) -> Text { "<ph id=\"{id}\">&lt;{native}></ph>" }

test "the tags around a repeat stay in their order" {
  (bold, end_bold, italic, end_italic) = (code(1, "b"), code(4, "/b"), code(2, "i"), code(3, "/i"))
  hers = Correction {
    original: bold + screws + end_bold,
    earlier: "",
    corrected: "{bold}Neu.{end_bold}",
  }

  expect hers.gives(bold + italic + screws + end_italic + end_bold)
    == "{bold}{italic}Neu.{end_italic}{end_bold}"
}

test "a placeholder that she moved among the words isn't mistaken for the one beside it" {
  (line_break, name) = (code(1, "br"), code(2, "name"))
  hers = Correction {
    original: "{line_break}{name} has left the room.",
    earlier: "",
    corrected: "{line_break}Soeben ging {name}.",
  }

  expect hers.gives(hers.original) == hers.corrected
  expect hers.gives("{name} has left the room.") == "(tags)"
}

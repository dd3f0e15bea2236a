// Turns a correction into a template, and fills that with the values of each repeat.
import ./anchors { Anchor, Anchored, Move }
import ./content
import ./doubts { Doubt }
import ./nesting
import ./numbers { Style }
import ./pieces { Piece }

// A slot has several anchors if its value is in the original more than once.
data Slot { anchors: List<Anchor>, style: Style }
type Part = words(Text) | slot(Slot)

// `translates` is false if she left the original's words as they were. `moves` are those that she
// made of placeholders, into pairs of tags or out of them.
pub type Template { parts: List<Part>, translates: Bool, moves: List<Move> }

fn shape_size_of(original: [Piece]) -> Int { original.sum(piece => content.shape_of(piece).size) }

// Counts the tags around her sentence that she left where they were, at its start and at its end.
fn unmoved_counts(anchored: [Anchored], corrected: [Piece], shape_size: Int) -> (Size, Size) {
  var leading: Size = 0, trailing: Size = 0
  while leading < anchored.size
      and is_unmoved(anchored[leading], corrected[leading], 0, shape_size) {
    leading += 1
  }

  while leading + trailing < anchored.size {
    (item, piece) =
      (anchored[anchored.size - 1 - trailing], corrected[corrected.size - 1 - trailing])
    if not is_unmoved(item, piece, shape_size, shape_size) { break }
    trailing += 1
  }

  (leading, trailing)
}

fn is_unmoved(item: Anchored, piece: Piece, offset: Int, shape_size: Int) -> Bool {
  item.anchor.is_outer_tag(shape_size)
    and item.anchor.offset() == offset
    and item.piece.identity == piece.identity
}

// The moves that `parts` make in a sentence, between its outer tags `before` and `after`. Tags that
// are equal in her sentence can't be told apart, so each stands for the first of them.
fn moves_of(
  parts: [Part],
  anchored: [Anchored],
  before: [Anchored],
  after: [Anchored],
) -> List<Move> {
  if not anchored.any(item => item.anchor.role == :placeholder) { return [] }
  var firsts = Map.of(anchored, item => (item.anchor, item.anchor))
  var placed = before.map(item => item.anchor)
  for part in parts {
    :slot(slot) = part else continue
    if not firsts.has(slot.anchors[0]) { continue }
    placed.push(slot.anchors[0])
    for anchor in slot.anchors { firsts[anchor] = slot.anchors[0] }
  }

  placed.append(after.map(item => item.anchor))
  anchors.moves_between(anchored.map(item => firsts[item.anchor]), placed)
}

// Returns none if the correction doesn't keep its original's values.
pub fn Template.of(original: [Piece], corrected: [Piece]) -> Template? {
  if not content.keeps_values(corrected, original) { return none }

  // Unmoved outer tags get no slot, so a repeat keeps its own, however many, in their order.
  anchored = anchors.of(original)
  (leading, trailing) = unmoved_counts(anchored, corrected, shape_size_of(original))
  by_identity = anchored[leading..anchored.size - trailing].group_by(item => item.piece.identity)
  var parts = List<Part>()
  for piece in corrected[leading..corrected.size - trailing] {
    if piece.kind == :words {
      parts.push(:words(piece.text))
      continue
    }

    sources = by_identity.get(piece.identity) else panic("the values are the same")
    style = if piece.kind == :number {
      Style(sources[0].piece.text, piece.text)
    } else {
      Style.unknown()
    }

    parts.push(:slot(Slot { anchors: sources.map(source => source.anchor), style }))
  }

  moves = moves_of(parts, anchored, anchored[..leading], anchored[anchored.size - trailing..])
  Template { parts, translates: content.shape(corrected) != content.shape(original), moves }
}

// How the translation spells a number, if it has the number and spells it in just one way.
fn own_spelling(number: Piece, translation: [Piece]) -> Str? {
  first = try translation.first_where(piece => piece.identity == number.identity)
  is_consistent = translation.all(piece => piece.identity != first.identity or piece == first)
  if is_consistent { first.text } else { none }
}

// How she spells a repeat's number in any of the slots that it fills. Were it spelled her way in
// one and the translator's in another, the next run would find no spelling of it to keep.
fn Template.shown_spelling(self, number: Piece, found: Map<Anchor, read Piece>) -> Text? {
  for part in @parts {
    :slot(slot) = part else continue
    other = found.get(slot.anchors[0]) else continue
    if other.identity == number.identity and slot.style.show(other.text) is some(text) {
      return text
    }
  }

  none
}

fn Template.spell(
  self,
  slot: Slot,
  number: Piece,
  found: Map<Anchor, read Piece>,
  translation: [Piece],
) -> Text? {
  // Most numbers are settled here, with no search of the other slots.
  if slot.style.show(number.text) is some(text) { return text }
  shown = @shown_spelling(number, found)
  slot.style.spell(number.text, shown else own_spelling(number, translation))
}

// True if the translation spells a number in two ways, as in "2,5 Nm" and "Abschnitt 2.5", and it
// fills a slot for which she shows no spelling.
fn Template.has_to_choose(self, found: Map<Anchor, read Piece>, translation: [Piece]) -> Bool {
  @parts.any(part => {
    part is :slot(slot)
      and found.get(slot.anchors[0]) is some(number)
      and number.kind == :number
      and translation.any(piece => piece.identity == number.identity)
      and own_spelling(number, translation) is none
      and slot.style.show(number.text) is none
  })
}

// Returns the repeat's piece for a slot, or none for a tag that the repeat does without.
fn Slot.counterpart(self, found: Map<Anchor, read Piece>) -> Piece? {
  first = found.get(@anchors[0])
  for anchor in @anchors {
    // Bold can be left off, but a placeholder among the words may stand for something.
    if anchor.role == :placeholder and not found.has(anchor) { fail Doubt.tags }
    if found.get(anchor) != first { fail Doubt.ambiguous }
  }

  try first
}

// Returns the repeat's tags that have no slot, as those that go before the text and those that go
// after it. One among the words has no known place in the translation.
fn Template.outer_tags(
  self,
  anchored: [Anchored],
  shape_size: Int,
) -> (List<Anchored>, List<Anchored>) {
  from anchored

  var slotted = Set<Anchor>(), before = List<Anchored>(), after = List<Anchored>()
  for part in @parts {
    if part is :slot(slot) { slotted.extend(slot.anchors) }
  }

  for item in anchored {
    if slotted.has(item.anchor) { continue }
    if not item.anchor.is_outer_tag(shape_size) { fail Doubt.tags }
    if item.anchor.offset() == 0 { before.push(item) } else { after.push(item) }
  }

  (before, after)
}

// Returns the corrected translation of `original`, which has to be a repeat of the template's.
// `translation` is its present one.
pub fn Template.fill(self, original: [Piece], translation: [Piece]) -> List<Piece> {
  claim if fails doubt { not doubt.is_of_wording }
  claim if succeeds { content.keeps_values(result, original) }
  claim if succeeds {
    nesting.nests(result) and nesting.keeps_unpaired(result, original)
  }

  anchored = anchors.of(original)
  found = Map.of(anchored, item => (item.anchor, item.piece))
  (before, after) = @outer_tags(anchored, shape_size_of(original))

  // A copy of the original spells its numbers for the original's language.
  is_copy = @translates and content.identity(translation) == content.identity(original)
  spelled: [Piece] = if is_copy { [] } else { translation }

  var parts: List<Piece> = before.map(item => item.piece)
  for part in @parts {
    match part {
      :words(text) => parts.push(pieces.words(text))
      :slot(slot) => {
        var piece = slot.counterpart(found) else continue
        if piece.kind == :number {
          piece.text = @spell(slot, piece, found, spelled) else fail Doubt.separators
        }

        parts.push(piece)
      }
    }
  }

  for item in after { parts.push(item.piece) }
  filled = content.assemble_translation(parts, original)
  if not content.keeps_values(filled, original) { fail Doubt.run_together }
  if not nesting.is_kept(filled, original) { fail Doubt.tags }
  for move in moves_of(@parts, anchored, before, after) {
    if not @moves.any(hers => hers.includes(move)) { fail Doubt.moved_tag }
  }

  // Her spellings in other slots may have given it the two, and then the next run mustn't doubt it.
  if @has_to_choose(found, spelled) and content.identity(filled) != content.identity(translation) {
    fail Doubt.two_spellings
  }

  filled
}

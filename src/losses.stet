// What a repeat would lose if its translation were replaced.
import ./pieces { Piece }

// `tag` is the identity of the tag that protects the text, or is empty for text in a tag's code.
data Passage { tag: Text, text: Text }

fn passage(tag: Piece, inside: [Piece]) -> Passage {
  text = inside.filter(piece => not piece.kind.is_tag).map(piece => piece.text).join("")
  Passage { tag: tag.identity, text }
}

// Counts each protected passage. An unpaired lock reaches to its partner, or else to the end of the
// sentence that it faces.
fn protected_in(content: [Piece]) -> Map<Passage, Int> {
  var counts = Map<Passage, Int>(), open = List<Size>(), unpaired = List<Size>()
  for at, piece in content {
    if piece.kind == :opening {
      open.push(at)
    } else if piece.kind == :closing {
      start = open.pop() else panic("tags nest")
      if content[start].protects?.value == :after {
        counts.increment(passage(content[start], content[start..at]))
      }
    }

    match piece.protects?.value else continue {
      :after => if piece.kind == :unpaired { unpaired.push(at) }
      :before => if piece.kind == :unpaired {
        start = unpaired.pop()
        counts.increment(passage(content[start else at], content[(start else 0)..at]))
      }
      :in_code(text) => counts.increment(Passage { tag: "", text })
    }
  }

  for start in unpaired { counts.increment(passage(content[start], content[start..])) }
  counts
}

// Protected text has to stay as the `present` translation has it, or as the original does if the
// translation lacks its tag.
pub fn changes_protected_words(adapted: [Piece], present: [Piece], original: [Piece]) -> Bool {
  (before, after, in_original) =
    (protected_in(present), protected_in(adapted), protected_in(original))
  before.any((found, count) => not found.text.is_blank() and count > (after.get(found) else 0))
    or after.any(
      (found, count) => count > max(before.get(found) else 0, in_original.get(found) else 0)
    )
}

// The identity of each tag on its own, since one text may pair a tag that another leaves unpaired.
fn tags_in(content: [Piece]) -> Set<Text> {
  var tags = Set<Text>(), open = List<Str>()
  for piece in content {
    if piece.kind == :opening { open.push(piece.identity) }
    if piece.kind == :closing {
      tags.add(piece.identity.trim_prefix(open.pop() else panic("tags nest")))
    } else if piece.kind.is_tag {
      tags.add(piece.identity)
    }
  }

  tags
}

// A correction gives a repeat only its original's tags, so any other would be lost.
pub fn has_tag_of_its_own(present: [Piece], original: [Piece]) -> Bool {
  not tags_in(original).has_all(tags_in(present))
}

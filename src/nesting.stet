// A translation may reorder its tags, but a pair that crosses another would break the formatting of
// the document that it goes back into.
import ./pieces { Piece }

// The identities of the pairs that are open at the end, from the outermost. It's none if a closing
// tag isn't that of the innermost open pair.
spec fn open_pairs(content: [Piece]) -> [Str]? {
  last = content.last() else return []
  open = try open_pairs(content[..content.size - 1])
  if last.kind == :opening { return open + [last.identity[..]] }
  if last.kind != :closing { return open }
  if last.identity.starts_with(try open.last()) { open[..open.size - 1] } else { none }
}

// Each pair opens before it closes, and none crosses another.
pub spec fn nests(content: [Piece]) -> Bool { open_pairs(content) is some(open) and open.size == 0 }

// Each unpaired tag in turn, after the pairs that it's inside of.
spec fn unpaired_places(content: [Piece]) -> [[Str]] {
  last = content.last() else return []
  earlier = unpaired_places(content[..content.size - 1])
  if last.kind != :unpaired { return earlier }
  earlier + [(open_pairs(content) else []) + [last.identity[..]]]
}

pub spec fn keeps_unpaired(translation: [Piece], original: [Piece]) -> Bool {
  unpaired_places(translation) == unpaired_places(original)
}

proof fn stays_crossed(content: [Piece], end: Int) {
  require 0 <= end <= content.size

  claim if open_pairs(content[..end]) is none { open_pairs(content) is none }
}

// Returns, for each unpaired tag, the identities of the pairs that it's inside of and then its own.
// Returns none unless the pairs nest.
fn unpaired_tags(content: [Piece]) -> List<List<Str>>? {
  claim (result is not none) == nests(content)
  claim if result is some(unpaired) { unpaired == unpaired_places(content) }

  var open = List<Str>(), unpaired = List<List<Str>>()
  for at, piece in content {
    invariant open_pairs(content[..at]) == open and unpaired == unpaired_places(content[..at])

    proof stays_crossed(content, at + 1)
    match piece.kind {
      :opening => open.push(piece.identity)
      :closing => if not piece.identity.starts_with(try open.pop()) { return none }
      :unpaired => unpaired.push(open + [piece.identity])
      :words | :number | :code | :placeholder => {}
    }
  }

  if open.is_empty() { unpaired } else { none }
}

pub fn is_sound(content: [Piece]) -> Bool {
  claim result == nests(content)

  unpaired_tags(content) is not none
}

// Nothing shows where an unpaired tag's partner is. So such tags have to stay in their order, and
// inside the same pairs.
pub fn is_kept(translation: [Piece], original: [Piece]) -> Bool {
  claim result == (nests(translation) and nests(original) and keeps_unpaired(translation, original))

  unpaired_tags(translation) is some(unpaired) and unpaired_tags(original) == unpaired
}

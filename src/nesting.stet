// A translation may reorder its tags, but a pair that crosses another would break the formatting of
// the document that it goes back into.
import ./pieces { Piece }

// Returns, for each unpaired tag, the identities of the pairs that it's inside of and then its own.
// Returns none unless the pairs nest.
fn unpaired_tags(content: [Piece]) -> List<List<Str>>? {
  var open = List<Str>(), unpaired = List<List<Str>>()
  for piece in content {
    match piece.kind {
      :opening => open.push(piece.identity)
      :closing => if not piece.identity.starts_with(try open.pop()) { return none }
      :unpaired => unpaired.push(open + [piece.identity])
      :words | :number | :code | :placeholder => {}
    }
  }

  if open.is_empty() { unpaired } else { none }
}

// Nothing shows where an unpaired tag's partner is. So such tags have to stay in their order, and
// inside the same pairs.
pub fn is_kept(translation: [Piece], original: [Piece]) -> Bool {
  unpaired_tags(translation) is some(unpaired) and unpaired_tags(original) == unpaired
}

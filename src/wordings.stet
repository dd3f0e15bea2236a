// A wording is a translation without its own numbers, codes and tags. A repeat that the translator
// worded differently from the corrected sentence may mean something else where it stands.
import ./content
import ./pieces { Piece }
import ./sentences { Sentence }

// A value that the original lacks, such as a converted measure, counts as part of the wording.
pub fn of(translation: [Piece], original: [Piece]) -> Text {
  own_values = Set.of(content.values(original))
  var wording = ""
  for piece in translation {
    is_own = piece.kind == :words or own_values.has(piece.identity)
    wording.add(if is_own { content.shape_of(piece) } else { piece.identity })
  }

  wording.trim()
}

// The sentence's wording before any run gave it `corrected`, or none if it was untranslated. This
// stays the same when the correction is written, so that a second run decides as the first did.
pub fn before(sentence: Sentence, corrected: [Piece]) -> Text? {
  has_it = content.identity(sentence.translation) == content.identity(corrected)
  earlier = if has_it and sentence.replaced is some(replaced) {
    replaced
  } else {
    sentence.translation
  }

  if earlier.is_empty() { none } else { of(earlier, sentence.original) }
}

// Returns none for a tie.
pub fn commonest(wordings: [Text]) -> Text? {
  var counts = Map<Text, Int>()
  for wording in wordings { counts.increment(wording) }
  highest = try counts.values().max()
  [only] = counts.keys().filter(wording => counts[wording] == highest) else return none
  only
}

// A wording is a translation without its own numbers, codes and tags. A repeat that the translator
// worded differently from the corrected sentence may mean something else where it stands.
import ./content
import ./pieces { Piece }
import ./sentences { Sentence }

// A value that the original lacks, such as a converted measure, counts as part of the wording.
// So does the spacing, which a shape leaves out.
pub fn of(translation: [Piece], original: [Piece]) -> Text {
  own_values = Set.of(content.values(original))
  var wording = ""
  for piece in translation {
    if piece.kind == :words {
      wording.add(piece.text)
    } else {
      wording.add(
        if own_values.has(piece.identity) { content.shape_of(piece) } else { piece.identity }
      )
    }
  }

  wording.trim()
}

// All that decides who may replace a repeat's translation.
pub data Standing { wording: Text, is_from_run: Bool }

pub fn Standing.of(repeat: Sentence) -> Standing {
  Standing { wording: of(repeat.present(), repeat.original), is_from_run: repeat.is_from_run() }
}

// The sentence's wording before any run gave it `corrected`, or none if it was untranslated. This
// stays the same when the correction is written, so that a second run decides as the first did.
pub fn before(sentence: Sentence, corrected: [Piece]) -> Text? {
  has_it = content.identity(sentence.translation) == content.identity(corrected)
  earlier = if has_it and sentence.predecessor() is some(version) {
    version.made()
  } else {
    sentence.present()
  }

  if earlier.is_empty() { none } else { of(earlier, sentence.original) }
}

// What the sentences of one scope show about how it used to be worded. `open` are those that no
// reviewer has worked on. `replaced` has a wording for each other one that gives it up, in this run
// or an earlier one, so that signing off a corrected repeat doesn't change the count.
pub data Evidence { open: List<read Sentence> = [], replaced: List<Text> = [] }

// `is_changed` is true if she gives the sentence a new translation in this run.
pub fn Evidence.add_reviewed(edit self, sentence: Sentence, is_changed: Bool) {
  earlier = if is_changed { sentence.present() } else { sentence.predecessor()?.made() else return }
  if not earlier.is_empty() { @replaced.push(of(earlier, sentence.original)) }
}

// Returns none for a tie.
pub fn commonest(wordings: [Text]) -> Text? {
  var counts = Map<Text, Int>()
  for wording in wordings { counts.increment(wording) }
  highest = try counts.values().max()
  [only] = counts.keys().filter(wording => counts[wording] == highest) else return none
  only
}

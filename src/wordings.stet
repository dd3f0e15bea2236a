// A wording is a translation without its own numbers, codes and tags. A repeat that the translator
// worded differently from the corrected sentence may mean something else where it stands.
import ./content
import ./pieces { Piece }
import ./sentences { Sentence }

// A value that the original lacks, such as a converted measure, counts as part of the wording.
// So does the spacing, which a shape leaves out.
pub fn of(translation: [Piece], original: [Piece]) -> Text {
  var own_values = Set<Str>(), wording = ""
  for piece in original {
    if piece.kind != :words { own_values.add(piece.identity) }
  }

  for piece in translation {
    if piece.kind == :words {
      wording.add(piece.text)
    } else {
      wording.add(
        if own_values.has(piece.identity) { content.shape_of(piece) } else { piece.identity }
      )
    }
  }

  wording.trim()
}

// All that decides who may replace a repeat's translation.
pub data Standing { wording: Text, is_from_run: Bool }

pub fn Standing.of(repeat: Sentence) -> Standing {
  Standing { wording: of(repeat.present(), repeat.original), is_from_run: repeat.is_from_run() }
}

// Returns none if the sentence is untranslated.
fn present(sentence: Sentence) -> Text? {
  if sentence.present().is_empty() { none } else { of(sentence.present(), sentence.original) }
}

// The sentence's wording before any run gave it `corrected`, or none if it was untranslated. This
// stays the same when the correction is written, so that a second run decides as the first did.
pub fn before(sentence: Sentence, corrected: [Piece]) -> Text? {
  has_it = content.identity(sentence.translation) == content.identity(corrected)
  if has_it and sentence.predecessor() is some(version) {
    version.wording
  } else {
    present(sentence)
  }
}

// What the sentences of one scope show about how it used to be worded. `open` are those that no
// reviewer has worked on. `replaced` has a wording for each other one that gives it up, in this run
// or an earlier one, so that signing off a corrected repeat doesn't change the count.
pub data Evidence { open: List<read Sentence> = [], replaced: List<Text> = [] }

// `is_changed` is true if she gives the sentence a new translation in this run.
pub fn Evidence.add_reviewed(edit self, sentence: Sentence, is_changed: Bool) {
  earlier = if is_changed { present(sentence) } else { sentence.predecessor()?.wording }
  if earlier is some(wording) { @replaced.push(wording) }
}

// Returns none for a tie.
pub fn commonest(wordings: [Text]) -> Text? {
  var counts = Map<Text, Int>()
  for wording in wordings { counts.increment(wording) }
  highest = try counts.values().max()
  [only] = counts.keys().filter(wording => counts[wording] == highest) else return none
  only
}

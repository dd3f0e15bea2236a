import ./pieces { Piece }

// Language tags in lower case, such as en and de-ch. One that a file doesn't give is empty.
pub data Languages { source: Text, target: Text }

// An original and its translation. A job is a list of these, in the order of its files.
pub data Sentence {
  document: Text,
  id: Text,
  mid: Text? = none,  // Which segment of its unit it is, if the unit is split.
  languages: Languages,
  original: List<Piece>,
  translation: List<Piece>,
  replaced: List<Piece>? = none,  // What an earlier run replaced, if nobody has edited this since.
  is_new_copy: Bool = false,  // The target only copies the original, and is still to be translated.
  is_missplit: Bool = false,  // Its unit's translation isn't split like its original.
  starts_document: Bool = false,
  is_locked: Bool = false,
  is_reviewed: Bool = false,
}

// What the report calls the sentence.
pub fn Sentence.label(self) -> Text {
  if @mid is some(mid) { "{@id}/{mid}" } else { @id }
}

// What comments and messages call the sentence. It doesn't depend on where its file is.
pub fn Sentence.name(self) -> Text { "{@document}#{@label()}" }

// The translation that someone has made, which is empty if the sentence is untranslated.
pub fn Sentence.present(self) -> [Piece] {
  if @is_new_copy { [] } else { @translation }
}

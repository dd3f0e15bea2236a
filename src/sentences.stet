import ./pieces { Piece }

// Language tags in lower case, such as en and de-ch. One that a file doesn't give is empty.
pub data Languages { source: Text, target: Text }

// An old translation that a run kept. A blank one or a new copy is untranslated.
pub data Version { identity: Text, is_untranslated: Bool }

// An original and its translation. A job is a list of these, in the order of its files.
pub data Sentence {
  document: Text,
  id: Text,
  mid: Text? = none,  // Which segment of its unit it is, if the unit is split.
  languages: Languages,
  original: List<Piece>,
  translation: List<Piece>,
  replaced: List<Piece>? = none,  // What an earlier run replaced, if nobody has edited this since.
  kept: List<Version> = [],  // All that runs have replaced here, with the newest first.
  is_new_copy: Bool = false,  // The target only copies the original, and is still to be translated.
  is_missplit: Bool = false,  // Its unit's translation isn't split like its original.
  starts_document: Bool = false,
  is_locked: Bool = false,
  is_reviewed: Bool = false,
}

// What the report calls the sentence.
pub fn Sentence.label(self) -> Text {
  if @mid is some(mid) { "{@id}/{mid}" } else { @id }
}

// What comments and messages call the sentence. It doesn't depend on where its file is.
pub fn Sentence.name(self) -> Text { "{@document}#{@label()}" }

// The translation that someone has made, which is empty if the sentence is untranslated.
pub fn Sentence.present(self) -> [Piece] {
  if @is_new_copy { [] } else { @translation }
}

// True if the last run that wrote the sentence found it untranslated, and it wasn't edited since.
pub fn Sentence.was_filled_in(self) -> Bool {
  @replaced?.is_empty() == true and @kept.first()?.is_untranslated == true
}

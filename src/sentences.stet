import ./pieces { Piece }

// Language tags in lower case, such as en and de-ch. One that a file doesn't give is empty.
pub data Languages { source: Text, target: Text }

// An old translation that a run kept. A job may have several for each sentence, so this holds only
// what they're compared by. A blank one or a new copy has no wording, since it's untranslated.
//
// The predecessor is the one that the sentence's present translation replaced. There's none if
// someone has edited that since.
pub data Version { identity: Text, wording: Text?, is_predecessor: Bool }

// An original and its translation. A job is a list of these, in the order of its files.
pub data Sentence {
  document: Text,
  id: Text,
  mid: Text? = none,  // Which segment of its unit it is, if the unit is split.
  languages: Languages,
  original: List<Piece>,
  translation: List<Piece>,
  kept: List<Version> = [],   // All that runs have replaced here, with the newest first.
  is_new_copy: Bool = false,  // The target only copies the original, and is still to be translated.
  is_missplit: Bool = false,  // Its unit's translation isn't split like its original.
  starts_document: Bool = false,
  is_locked: Bool = false,
  is_reviewed: Bool = false,
}

// What the report calls the sentence.
pub fn Sentence.label(self) -> Text {
  if @mid is some(mid) { "{@id}/{mid}" } else { @id }
}

// What comments and messages call the sentence. It doesn't depend on where its file is.
pub fn Sentence.name(self) -> Text { "{@document}#{@label()}" }

// The translation that someone has made, which is empty if the sentence is untranslated.
pub fn Sentence.present(self) -> [Piece] {
  if @is_new_copy { [] } else { @translation }
}

// What a run replaced with the present translation, if a run wrote that.
pub fn Sentence.predecessor(self) -> read Version? {
  @kept.first_where(version => version.is_predecessor)
}

pub fn Sentence.is_from_run(self) -> Bool { @predecessor() is not none }

// True if a run wrote its translation where there was none. The last run has to have found none
// too, or else someone has put this translation back by hand.
pub fn Sentence.was_filled_in(self) -> Bool {
  @predecessor() is some(version) and version.wording is none and @kept[0].wording is none
}

// What can be said of a whole original or translation, which is a list of pieces.
import unicode
import ./margins
import ./pieces { Piece, Vocabulary }

// XML has no way to write this character, so it can't be mistaken for text.
const marker = "\u{0}"

// Returns the pieces that someone would find in `parts` if they were written out in a row. Text
// that ends up side by side is split afresh, and the margins are left out.
fn assemble(parts: [Piece], original: Vocabulary?) -> List<Piece> {
  var content = List<Piece>(), text = ""
  for part in parts {
    if part.kind.is_tag {
      content.append(pieces.split(text, original))
      text.clear()
      content.push(part)
    } else {
      text.add(part.text)
    }
  }

  content.append(pieces.split(text, original))
  margins.trim(edit content)
  content
}

pub fn assemble_original(parts: [Piece]) -> List<Piece> { assemble(parts, none) }

// Only the original shows whether ISO-9001 is a code or a word and a number, and whether 为-5 has a
// minus sign.
pub fn assemble_translation(parts: [Piece], original: [Piece]) -> List<Piece> {
  // Most translations have neither, and working out the vocabulary takes time.
  uncut = assemble(parts, none)
  if keeps_values(uncut, original) { return uncut }
  assemble(parts, Vocabulary.of(original))
}

// Returns a text that's the same for two contents only if they read the same and have the same
// tags, however the tags' markup is laid out.
pub fn identity(content: [Piece]) -> Text {
  var text = ""
  for piece in content {
    text.add(if piece.kind.is_tag { "{marker}{piece.identity}{marker}" } else { piece.text })
  }

  text
}

// Each run of white space, including no-break spaces, becomes one plain space.
fn with_single_spaces(text: Str) -> Text {
  var single = ""
  for c in text.chars {
    if not c.is_space() {
      single.push_char(c)
    } else if not single.ends_with(" ") {
      single.push(' ')
    }
  }

  single
}

// As `identity`, but any run of white space matches any other.
pub fn original_identity(original: [Piece]) -> Text {
  identity(original.map(piece => Piece { ..piece, text: with_single_spaces(piece.text) }))
}

// What a piece adds to its sentence's shape. A run of white space doesn't reach across a tag.
pub fn shape_of(piece: Piece) -> Text {
  match piece.kind {
    :words => with_single_spaces(piece.text)
    :number | :code => marker
    :opening | :closing | :placeholder | :unpaired => ""
  }
}

// Two originals have the same shape if they differ only in numbers, codes, tags or spacing.
pub fn shape(content: [Piece]) -> Text {
  var text = ""
  for piece in content { text.add(shape_of(piece)) }
  text
}

// The identities of the numbers, codes and tags.
pub fn values(content: [Piece]) -> List<Text> {
  content.filter(piece => piece.kind != :words).map(piece => piece.identity)
}

// True if the translation has each of the original's numbers, codes and tags just as often as the
// original does, and has no others.
pub fn keeps_values(translation: [Piece], original: [Piece]) -> Bool {
  claim result == is_permutation(values(translation), values(original))

  values(translation).sorted() == values(original).sorted()
}

// Each number and code, with the text from there to the next.
pub fn following_texts(translation: [Piece]) -> List<(Text, Text)> {
  var followed = List<(Text, Text)>()
  for piece in translation {
    if piece.is_number_or_code() {
      followed.push((piece.identity, ""))
    } else if piece.kind == :words and not followed.is_empty() {
      followed[followed.size - 1].1.add(piece.text)
    }
  }

  followed
}

// False if it has only tags or white space.
pub fn has_text(content: [Piece]) -> Bool {
  content.any(piece => not piece.kind.is_tag and not piece.text.is_blank())
}

const max_short_words = 3

// Numbers, codes and tags don't count as words, so a sentence is as short as its repeats.
pub fn is_very_short(content: [Piece]) -> Bool { has_few_words(shape(content)) }

// In a script that has no spaces, two letters count as one word.
fn has_few_words(text: Str) -> Bool {
  var half_words = 0
  for word in unicode.words(text) {
    unspaced_count = word.char_list().count(pieces.is_written_without_spaces)
    if unspaced_count > 0 {
      half_words += unspaced_count
    } else if word.char_list().any(unicode.is_letter) {
      half_words += 2
    }
  }

  half_words <= 2 * max_short_words
}

// The content as a person would read it in the file, with its tags.
pub fn display(content: [Piece]) -> Text { content.map(piece => piece.text).join("") }

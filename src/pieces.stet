// A sentence as a list of pieces: its words, and the numbers, codes and tags among them.
part compounds

import unicode
import ./numbers

pub table Kind | is_tag: Bool {
  words        | false
  number       | false
  code         | false
  opening      | true
  closing      | true
  placeholder  | true
  unpaired     | true  // Half of a pair that overlaps another, or that leaves the sentence.
}

// The words that a tag protects: those after it, those before it, or some in its own code, as in a
// <sub>. The rest of the sentence may still be corrected.
pub type Protected = after | before | in_code(Text)

// `text` is the piece as it's written, which for a tag is its markup. `identity` is the same for
// every spelling of one number, code or tag, and is empty for words.
//
// In a list of pieces, opening and closing tags always nest, and a closing tag's identity includes
// that of its opening tag.
pub data Piece { kind: Kind, text: Text, identity: Text = "", protects: Frozen<Protected>? = none }

pub fn Piece.is_number_or_code(self) -> Bool { @kind is :number | :code }

pub fn words(text: Str) -> Piece { Piece { kind: :words, text } }

pub fn number(text: Str) -> Piece {
  Piece { kind: :number, text, identity: numbers.identity(text) }
}

// Letters without case don't count, since Chinese or Thai puts no space around a code.
fn is_cased(c: Char) -> Bool { unicode.is_upper(c) or unicode.is_lower(c) }

pub fn is_written_without_spaces(c: Char) -> Bool {
  unicode.script(c) is :han | :hiragana | :katakana | :thai | :lao | :khmer | :myanmar
}

fn is_alphanumeric(c: Char) -> Bool { is_cased(c) or unicode.is_digit(c) }

fn is_hyphen(c: Char) -> Bool { c is '-' | '\u{2011}' }

fn with_plain_hyphens(chars: [Char]) -> Text { Text.from_chars(chars).replace("\u{2011}", "-") }

fn alphanumeric_end(chars: [Char], from: Size) -> Size {
  var end = from
  while end < chars.size and is_alphanumeric(chars[end]) { end += 1 }
  end
}

// AB, 200 and v2 can be parts of a code, and a word such as Drucker can't. Digits and then small
// letters can only follow a part that has a letter, as in HX-200b, which leaves 5-10mm a measure.
fn is_code_part(part: [Char], follows_letter: Bool) -> Bool {
  first = part.first() else return false
  if not part.any(unicode.is_lower) { return true }
  if is_cased(first) { return part.any(unicode.is_digit) }
  follows_letter and part[numbers.digits_end(part, 0)..].all(unicode.is_lower)
}

fn joins_code_parts(chars: [Char], at: Size) -> Bool {
  if at + 1 >= chars.size { return false }
  is_between_digits = unicode.is_digit(chars[at - 1]) and unicode.is_digit(chars[at + 1])
  is_hyphen(chars[at]) or chars[at] is '_' | '/' or (chars[at] == '.' and is_between_digits)
}

// Returns the end of the run of joined code parts that starts at `from`.
fn code_parts_end(chars: [Char], from: Size, follows_letter: Bool = false) -> Size {
  var end = from, start = from, has_letter = follows_letter
  loop {
    next = alphanumeric_end(chars, start)
    if not is_code_part(chars[start..next], has_letter) { return end }
    has_letter = has_letter or chars[start..next].any(is_cased)
    end = next
    if not joins_code_parts(chars, end) { return end }
    start = end + 1
  }
}

// Four or more digits, a hyphen and two or more capitals, as in 4711-AB but not in 24-V.
fn starts_like_part_number(chars: [Char]) -> Bool {
  digit_count = numbers.digits_end(chars, 0)
  digit_count >= 4
    and chars[digit_count..] is [hyphen, first, second, ..]
    and is_hyphen(hyphen)
    and unicode.is_upper(first)
    and unicode.is_upper(second)
}

// Any other code has a digit somewhere after a letter. That leaves 12V as a number and a unit,
// which a translation may write as 12 V.
fn is_code(parts: [Char]) -> Bool {
  letter = parts.find_where(is_cased) else return false
  parts[letter..].any(unicode.is_digit) or starts_like_part_number(parts)
}

// A dash is a minus sign only at the start of a word, and so not in 5-10.
fn starts_negative_number(chars: [Char], at: Size) -> Bool {
  numbers.is_minus(chars[at])
    and at + 1 < chars.size
    and unicode.is_digit(chars[at + 1])
    and (at == 0 or chars[at - 1].is_space() or chars[at - 1] is '(' | '[')
}

// Where a translation needs no space before a number, as in 为-5, a dash is a minus sign if the
// original has that negative number. If it has 5 as well, only the first is, as in -5℃-5℃.
fn Vocabulary.shows_minus(self, chars: [Char], at: Size, earlier: [Piece]) -> Bool {
  if at == 0 or not numbers.is_minus(chars[at]) or numbers.digits_end(chars, at + 1) == at + 1 {
    return false
  }

  before = chars[at - 1]
  is_joined = unicode.is_digit(before)
    or numbers.is_minus(before)
    or (unicode.is_letter(before) and not is_written_without_spaces(before))
  negative = numbers.identity(Text.from_chars(chars[at..numbers.end(chars, at + 1)]))
  is_range = @measures.has((negative.trim_prefix("-"), ""))
    and earlier.any(piece => piece.identity == negative)
  @measures.has((negative, "")) and not is_joined and not is_range
}

// The dash of -4711-AB is no minus sign, unless this translates an original that has -4711.
fn is_dash_before_code(chars: [Char], at: Size, original: Vocabulary?) -> Bool {
  if not starts_like_part_number(chars[at + 1..code_parts_end(chars, at + 1)]) { return false }
  vocabulary = original else return true
  negative = Text.from_chars(chars[at..numbers.end(chars, at + 1)])
  not vocabulary.measures.has((numbers.identity(negative), ""))
}

// A date such as 12.03.2026 is three numbers, as it is in 03/12/2026.
fn add_number(edit pieces: List<Piece>, text: Str) {
  if text.split('.').list() is [day, month, year]
      and day.size <= 2
      and month.size <= 2
      and year.size == 4 {
    pieces.append([number(day), words("."), number(month), words("."), number(year)])
  } else {
    pieces.push(number(text))
  }
}

// Words that follow words join them, so that a compound's are like any others.
fn add_piece(edit pieces: List<Piece>, take piece: Piece) {
  if piece.kind == :words and pieces.last()?.kind == :words {
    pieces[pieces.size - 1].text.add(piece.text)
  } else {
    pieces.push(piece)
  }
}

fn add_words(edit pieces: List<Piece>, chars: [Char]) {
  if not chars.is_empty() { add_piece(edit pieces, words(Text.from_chars(chars))) }
}

// Adds the code that `chars` start with, or the compound that it's part of, and returns its size.
fn add_code(
  edit pieces: List<Piece>,
  chars: [Char],
  code_end: Size,
  original: Vocabulary?,
) -> Size {
  if original is some(vocabulary)
      and vocabulary.read_compound(chars, code_end) is some((compound, end)) {
    for piece in compound { add_piece(edit pieces, piece) }
    return end
  }

  code = chars[..code_end]
  pieces.push(Piece {
    kind: :code,
    text: Text.from_chars(code),
    identity: with_plain_hyphens(code),
  })

  code_end
}

// Splits text that has no tags into words, numbers and codes. If it's a translation, its compounds
// are cut into the pieces of its `original`.
pub fn split(text: Str, original: Vocabulary? = none) -> List<Piece> {
  chars = text.char_list()
  var pieces = List<Piece>(), words_start: Size = 0, at: Size = 0

  // Where a run of parts isn't a code, only a part number starts one later, as in 2/4711-AB.
  var no_code_before: Size = 0
  while at < chars.size {
    if (at >= no_code_before and is_alphanumeric(chars[at]))
        or starts_like_part_number(chars[at..]) {
      no_code_before = code_parts_end(chars, at)
      if is_code(chars[at..no_code_before]) {
        add_words(edit pieces, chars[words_start..at])
        at += add_code(edit pieces, chars[at..], no_code_before - at, original)
        words_start = at
        continue
      }

      no_code_before = max(no_code_before, alphanumeric_end(chars, at))
    }

    is_negative = if starts_negative_number(chars, at) {
      not is_dash_before_code(chars, at, original)
    } else {
      original is some(vocabulary) and vocabulary.shows_minus(chars, at, pieces)
    }

    if is_negative or unicode.is_digit(chars[at]) or numbers.is_fraction(chars[at]) {
      add_words(edit pieces, chars[words_start..at])
      end = numbers.end(chars, if is_negative { at + 1 } else { at })
      add_number(edit pieces, Text.from_chars(chars[at..end]))
      at = end
      words_start = at
    } else {
      at += 1
    }
  }

  add_words(edit pieces, chars[words_start..])
  pieces
}

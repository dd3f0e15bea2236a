// A sentence as a list of pieces: its words, and the numbers, codes and tags among them.
import unicode
import ./numbers

pub table Kind | is_tag: Bool {
  words        | false
  number       | false
  code         | false
  opening      | true
  closing      | true
  placeholder  | true
}

// `text` is the piece as it's written, which for a tag is its markup. `identity` is the same for
// every spelling of one number, code or tag, and is empty for words.
//
// In a list of pieces, opening and closing tags always nest, and a closing tag's identity includes
// that of its opening tag.
pub data Piece { kind: Kind, text: Text, identity: Text = "" }

pub fn words(text: Str) -> Piece { Piece { kind: :words, text } }

pub fn number(text: Str) -> Piece {
  Piece { kind: :number, text, identity: numbers.identity(text) }
}

// Letters without case don't count, since Chinese or Thai puts no space around a code.
fn is_cased(c: Char) -> Bool { unicode.is_upper(c) or unicode.is_lower(c) }

fn is_alphanumeric(c: Char) -> Bool { is_cased(c) or unicode.is_digit(c) }

fn alphanumeric_end(chars: [Char], from: Size) -> Size {
  var end = from
  while end < chars.size and is_alphanumeric(chars[end]) { end += 1 }
  end
}

// AB, 200 and v2 can be parts of a code. A word or a measure, such as Drucker or 5mm, can't.
fn is_code_part(part: [Char]) -> Bool {
  first = part.first() else return false
  not part.any(unicode.is_lower) or (is_cased(first) and part.any(unicode.is_digit))
}

fn joins_code_parts(chars: [Char], at: Size) -> Bool {
  if at + 1 >= chars.size { return false }
  is_between_digits = unicode.is_digit(chars[at - 1]) and unicode.is_digit(chars[at + 1])
  chars[at] is '-' | '\u{2011}' | '_' | '/' or (chars[at] == '.' and is_between_digits)
}

// Returns the end of the run of joined code parts that starts at `from`.
fn code_parts_end(chars: [Char], from: Size) -> Size {
  var end = from, start = from
  loop {
    next = alphanumeric_end(chars, start)
    if not is_code_part(chars[start..next]) { return end }
    end = next
    if not joins_code_parts(chars, end) { return end }
    start = end + 1
  }
}

// A code has a digit somewhere after a letter. That leaves 12V as a number and a unit, which a
// translation may write as 12 V.
fn is_code(parts: [Char]) -> Bool {
  letter = parts.find_where(is_cased) else return false
  parts[letter..].any(unicode.is_digit)
}

// A dash is a minus sign only at the start of a word, and so not in 5-10.
fn starts_negative_number(chars: [Char], at: Size) -> Bool {
  numbers.is_minus(chars[at])
    and at + 1 < chars.size
    and unicode.is_digit(chars[at + 1])
    and (at == 0 or chars[at - 1].is_space() or chars[at - 1] is '(' | '[' | '\u{a0}')
}

// A date such as 12.03.2026 is three numbers, as it is in 03/12/2026.
fn add_number(edit pieces: List<Piece>, text: Str) {
  if text.split('.').list() is [day, month, year]
      and day.size <= 2
      and month.size <= 2
      and year.size == 4 {
    pieces.append([number(day), words("."), number(month), words("."), number(year)])
  } else {
    pieces.push(number(text))
  }
}

fn add_words(edit pieces: List<Piece>, chars: [Char]) {
  if not chars.is_empty() { pieces.push(words(Text.from_chars(chars))) }
}

// Splits text that has no tags into words, numbers and codes.
pub fn split(text: Str) -> List<Piece> {
  chars = text.char_list()
  var pieces = List<Piece>(), words_start: Size = 0, at: Size = 0

  // Where a run of parts isn't a code, none of its later parts starts one.
  var no_code_before: Size = 0
  while at < chars.size {
    if at >= no_code_before and is_alphanumeric(chars[at]) {
      no_code_before = code_parts_end(chars, at)
      if is_code(chars[at..no_code_before]) {
        add_words(edit pieces, chars[words_start..at])
        code = Text.from_chars(chars[at..no_code_before])
        pieces.push(Piece { kind: :code, text: code, identity: code.replace("\u{2011}", "-") })
        at = no_code_before
        words_start = at
        continue
      }

      no_code_before = max(no_code_before, alphanumeric_end(chars, at))
    }

    is_negative = starts_negative_number(chars, at)
    if is_negative or unicode.is_digit(chars[at]) {
      add_words(edit pieces, chars[words_start..at])
      end = numbers.end(chars, if is_negative { at + 1 } else { at })
      add_number(edit pieces, Text.from_chars(chars[at..end]))
      at = end
      words_start = at
    } else {
      at += 1
    }
  }

  add_words(edit pieces, chars[words_start..])
  pieces
}

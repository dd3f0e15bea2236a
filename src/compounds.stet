// A translation may join values and words that stand apart in its original, as ISO-9001-Zertifikat
// does for "ISO 9001 certificate". Such a compound looks like a code, but counts as its pieces.
part of pieces

// What stands on its own in an original. A measure is a number's identity, with the letters that
// are attached to it or with none.
pub type Vocabulary {
  words_and_codes: Set<Text> = Set(),
  measures: Set<(Text, Text)> = Set(),
  most_hyphens: Size = 1,
}

pub fn Vocabulary.of(original: [Piece]) -> Vocabulary {
  var vocabulary = Vocabulary {}
  for index, piece in original {
    match piece.kind {
      :words => vocabulary.add_words(piece.text.char_list(), original.get(index - 1))
      :number => vocabulary.measures.add((piece.identity, ""))
      :code => vocabulary.add(piece.text.char_list())
      :opening | :closing | :placeholder | :unpaired => {}
    }
  }

  vocabulary
}

fn Vocabulary.add(edit self, word_or_code: [Char]) {
  @words_and_codes.add(with_plain_hyphens(word_or_code))
  @most_hyphens = max(@most_hyphens, word_or_code.count(is_hyphen))
}

// USB-C is one word, but LED-lit is two. The V of 12V stands only with its number.
fn Vocabulary.add_words(edit self, chars: [Char], previous: read Piece?) {
  var at: Size = 0
  while at < chars.size {
    end = max(code_parts_end(chars, at), alphanumeric_end(chars, at))
    if end == at {
      at += 1
      continue
    }

    if at == 0 and previous is some(value) and value.kind == :number {
      @measures.add((value.identity, with_plain_hyphens(chars[..end])))
    } else {
      @add(chars[at..end])
    }

    at = end
  }
}

// Returns none unless the original has this as a word, a code or a measure. 12V may be written
// 12-V.
fn Vocabulary.pieces_of(self, chars: [Char]) -> List<Piece>? {
  if @words_and_codes.has(with_plain_hyphens(chars)) { return split(Text.from_chars(chars)) }
  if not unicode.is_digit(chars[0]) { return none }

  end = numbers.end(chars, 0)
  var measure: List<Piece> = [number(Text.from_chars(chars[..end]))]
  unit = with_plain_hyphens(chars[end..])
  if not @measures.has((measure[0].identity, unit.trim_prefix("-"))) { return none }
  add_words(edit measure, chars[end..])
  measure
}

data Link { pieces: List<Piece>, last_part: Size }

// Cuts at hyphens into the original's pieces. Where there's a choice, it takes the longest piece
// first, so that AB-7-LED holds the code AB-7 even if the original has an AB and a 7 too.
fn Vocabulary.cut(self, chars: [Char]) -> List<Piece>? {
  var ends = List<Size>()
  for at, c in chars {
    if is_hyphen(c) { ends.push(at) }
  }

  ends.push(chars.size)

  // For each part, the piece that starts there, if all that follows it can be cut too.
  var links: List<Link?> = ends.map(_ => none)
  for first in reverse 0..ends.size {
    start = if first == 0 { 0 } else { ends[first - 1] + 1 }
    for last_part in reverse first..min(first + @most_hyphens + 1, ends.size) {
      if last_part + 1 < ends.size and links[last_part + 1] is none { continue }
      pieces = @pieces_of(chars[start..ends[last_part]]) else continue
      links[first] = Link { pieces, last_part }
      break
    }
  }

  var pieces = List<Piece>(), next: Size = 0
  while next < ends.size {
    link = try links[next]
    if next > 0 { add_words(edit pieces, [chars[ends[next - 1]]]) }
    pieces.extend(link.pieces)
    next = link.last_part + 1
  }

  pieces
}

// What looks like a code stops at the comma of M8-2,5-LED, but the compound goes on.
fn compound_end(chars: [Char], code_end: Size) -> Size {
  var end = code_end
  loop {
    last_part = (chars[..end].find_last_where(is_hyphen) else return end) + 1
    if not unicode.is_digit(chars[last_part]) { return end }
    number_end = numbers.end(chars, last_part)
    if number_end <= end { return end }
    end = max(number_end, code_parts_end(chars, number_end - 1, follows_letter: true))
  }
}

// `chars` start with something that looks like a code, up to `code_end`. If that's a compound,
// returns its pieces and its end.
fn Vocabulary.read_compound(self, chars: [Char], code_end: Size) -> (List<Piece>, Size)? {
  if @words_and_codes.has(with_plain_hyphens(chars[..code_end])) { return none }
  end = compound_end(chars, code_end)
  if end > code_end and @cut(chars[..end]) is some(pieces) { return (pieces, end) }
  (try @cut(chars[..code_end]), code_end)
}

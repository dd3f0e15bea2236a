// The white space at either end of a sentence, which isn't part of it. It may be inside formatting,
// as in "<b>Stop. </b>". A placeholder or an empty pair may stand for a word or an icon, so it ends
// a margin as a word does.
import unicode
import ./pieces { Piece }

// Unlike a Str's own methods, these take no-break spaces for white space too.
fn trim_start(text: Str) -> Str { unicode.split_prefix_where(text, c => c.is_space()).1 }

fn trim_end(text: Str) -> Str { unicode.split_suffix_where(text, c => c.is_space()).0 }

fn is_formatting(piece: Piece) -> Bool { piece.kind is :opening | :closing | :unpaired }

fn starts_empty_pair(content: [Piece], at: Int) -> Bool {
  content.get(at)?.kind == :opening and content.get(at + 1)?.kind == :closing
}

fn is_margin(content: [Piece], at: Size) -> Bool {
  if starts_empty_pair(content, at) or starts_empty_pair(content, at - 1) { return false }
  is_formatting(content[at]) or (content[at].kind == :words and content[at].text.is_blank())
}

// Returns where the first piece that isn't all margin is, and where the last one is.
fn text_range(content: [Piece]) -> (Size, Size)? {
  var first: Size = 0, end = content.size
  while first < end and is_margin(content, first) { first += 1 }
  while first < end and is_margin(content, end - 1) { end -= 1 }
  if first < end { (first, end - 1) } else { none }
}

pub fn trim(edit content: List<Piece>) {
  (first, last) = text_range(content) else return content.retain(is_formatting)
  if content[first].kind == :words { content[first].text = trim_start(content[first].text) }
  if content[last].kind == :words { content[last].text = trim_end(content[last].text) }
  for at in reverse 0..content.size {
    if not first <= at <= last and content[at].kind == :words { content.remove(at) }
  }
}

// White space that has `depth` tags between it and its end of the sentence.
data Gap { depth: Size, text: Text }

// Both lists are in the order of the text.
pub type Margins { before: List<Gap> = [], after: List<Gap> = [] }

pub fn Margins.of(parts: [Piece]) -> Margins {
  var margins = Margins {}
  (first, last) = text_range(parts) else return margins
  for at, part in parts {
    if part.kind != :words { continue }
    (start, end) = (part.text.size - trim_start(part.text).size, trim_end(part.text).size)
    if at <= first and start > 0 {
      margins.before.push(Gap { depth: parts[..at].count(is_formatting), text: part.text[..start] })
    }

    if at >= last and end < part.text.size {
      margins.after.push(Gap { depth: parts[at..].count(is_formatting), text: part.text[end..] })
    }
  }

  margins
}

// What's left of the margins once the ASCII white space at their outer ends is taken off.
pub fn Margins.without_ascii(self) -> Margins {
  Margins {
    before: @before.map(gap => Gap { ..gap, text: gap.text.trim_start() }),
    after: @after.map(gap => Gap { ..gap, text: gap.text.trim_end() }),
  }
}

// Puts each gap as deep into the formatting of `translation` as it was, or as deep as that goes.
pub fn Margins.around(self, translation: [Piece]) -> List<Piece> {
  (first, last) = text_range(translation) else return translation
  var content = copy translation
  for gap in reverse @after {
    content.insert(max(translation.size - gap.depth, last + 1), pieces.words(gap.text))
  }

  for gap in reverse @before {
    content.insert(min(gap.depth, first), pieces.words(gap.text))
  }

  content
}

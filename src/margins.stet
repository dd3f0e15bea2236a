// The white space at either end of a sentence, which isn't part of it. It may be inside formatting,
// as in "<b>Stop. </b>". A placeholder may stand for a word, so it ends a margin as a word does.
import ./pieces { Piece }

fn is_formatting(piece: Piece) -> Bool { piece.kind is :opening | :closing | :unpaired }

fn is_margin(piece: Piece) -> Bool {
  is_formatting(piece) or (piece.kind == :words and piece.text.is_blank())
}

// Returns where the first piece that isn't all margin is, and where the last one is.
fn text_range(content: [Piece]) -> (Size, Size)? {
  first = try content.find_where(piece => not is_margin(piece))
  (first, try content.find_last_where(piece => not is_margin(piece)))
}

pub fn trim(edit content: List<Piece>) {
  (first, last) = text_range(content) else return content.retain(is_formatting)
  if content[first].kind == :words { content[first].text = content[first].text.trim_start() }
  if content[last].kind == :words { content[last].text = content[last].text.trim_end() }
  for at in reverse 0..content.size {
    if not first <= at <= last and content[at].kind == :words { content.remove(at) }
  }
}

// White space that has `depth` tags between it and its end of the sentence.
data Gap { depth: Size, text: Text }

// Both lists are in the order of the text.
pub type Margins { before: List<Gap> = [], after: List<Gap> = [] }

pub fn Margins.of(parts: [Piece]) -> Margins {
  var margins = Margins {}
  (first, last) = text_range(parts) else return margins
  for at, part in parts {
    if part.kind != :words { continue }
    (start, end) = (part.text.size - part.text.trim_start().size, part.text.trim_end().size)
    if at <= first and start > 0 {
      margins.before.push(Gap { depth: parts[..at].count(is_formatting), text: part.text[..start] })
    }

    if at >= last and end < part.text.size {
      margins.after.push(Gap { depth: parts[at..].count(is_formatting), text: part.text[end..] })
    }
  }

  margins
}

// Puts each gap as deep into the formatting of `translation` as it was, or as deep as that goes.
pub fn Margins.around(self, translation: [Piece]) -> List<Piece> {
  (first, last) = text_range(translation) else return translation
  var content = copy translation
  for gap in reverse @after {
    content.insert(max(translation.size - gap.depth, last + 1), pieces.words(gap.text))
  }

  for gap in reverse @before {
    content.insert(min(gap.depth, first), pieces.words(gap.text))
  }

  content
}

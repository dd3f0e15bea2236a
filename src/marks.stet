// Finds the marks that split an original or a translation into segments.
import ./xml_reader { Element, Span, local_name }

// A <mrk mtype="seg">, whose tags are the parts at `opening` and `closing`.
pub data Mark {
  mid: Text?,
  opening: Size,
  closing: Size,
  span: Span,
  inside: Span,
  is_locked: Bool = false,
}

pub fn is_mark(element: Element) -> Bool {
  local_name(element.name) == "mrk" and element.attribute("mtype") == "seg"
}

data OpenMark { mid: Text?, position: Size, start_tag: Span }

// `nested` is the last mark that's inside another, or in a tag's code.
pub type MarkFinder {
  pub found: List<Mark> = [],
  pub nested: Span? = none,
  open: List<OpenMark> = [],
}

pub fn MarkFinder.new() -> MarkFinder { MarkFinder {} }

// Call this for each <g> or <mrk>, whose start tag is the part at `position`.
pub fn MarkFinder.start(edit self, element: Element, position: Size) {
  if not is_mark(element) { return }
  if not @open.is_empty() { @nested = element.span }
  @open.push(OpenMark { mid: element.attribute("mid"), position, start_tag: element.span })
}

// Call this for each one's end tag, which is the part at `closing`.
pub fn MarkFinder.end(edit self, opening: Size, closing: Size, end_tag: Span) {
  if @open.last()?.position == opening and @open.pop() is some(mark) {
    @found.push(Mark {
      mid: mark.mid,
      opening,
      closing,
      span: Span { from: mark.start_tag.from, to: end_tag.to },
      inside: Span { from: mark.start_tag.to, to: end_tag.from },
    })
  }
}

// Reads and writes what's inside an XLIFF <source> or <target>: text and inline tags.
import ./locks
import ./pieces { Kind, Piece }
import ./xml_reader { Element, Reader, Span, local_name }

// The order of the attributes, and how they're quoted, make no difference to a tag.
fn identity_of(element: Element) -> Text {
  attributes = element.attributes.map(attribute => " {attribute.name}={attribute.value}\u{1}")
  "<{element.name}{attributes.sorted().join("")}>"
}

// What a tag is waiting for: its own end tag, or the <ept> or <ex> that has this id.
type Closer = end_tag(name: Text) | partner(id: Text)
data OpenTag { position: Size, closer: Closer, is_lock: Bool }

type Builder {
  parts: List<Piece> = [],
  open: List<OpenTag> = [],
  has_locked_text: Bool = false,
  has_free_text: Bool = false,
  has_lock: Bool = false,
}

// Reads the rest of an element such as <ph>, whose content is native code and not words.
fn Builder.read_whole_tag(edit self, edit reader: Reader, text: Str, element: Element) -> Piece {
  var identity = identity_of(element), depth = 1, end = element.span.to
  while depth > 0 {
    match reader.next() {
      :start(inner) => {
        depth += 1
        identity.add(identity_of(inner))
        if locks.has_lock(inner) { @has_lock = true }
      }
      :end(span) => {
        depth -= 1
        end = span.to
        identity.add("</>")
      }
      :text(code) => identity.add(xml_reader.escape(code))
    }
  }

  is_half = local_name(element.name) is "bpt" | "ept" | "bx" | "ex" | "it"
  kind: Kind = if is_half { :unpaired } else { :placeholder }
  Piece { kind, text: text[element.span.from..end], identity }
}

fn Builder.add_text(edit self, text: Str) {
  @parts.push(pieces.words(text))
  if text.is_blank() { return }
  if @open.any(tag => tag.is_lock) { @has_locked_text = true } else { @has_free_text = true }
}

fn Builder.add_opening(edit self, element: Element, take tag: Piece, take closer: Closer) {
  @open.push(OpenTag { position: @parts.size, closer, is_lock: locks.is_locked(element) })
  @parts.push(tag)
}

// A tag stays unpaired until it's closed. So a <bpt> whose partner is in another sentence, or
// whose pair overlaps another, never spoils the nesting.
fn Builder.add_closing(edit self, opening: OpenTag, tag: Piece) {
  @parts[opening.position].kind = :opening
  identity = @parts[opening.position].identity + tag.identity
  @parts.push(Piece { kind: :closing, text: tag.text, identity })
}

fn Builder.add_element(edit self, edit reader: Reader, text: Str, element: Element) {
  if locks.has_lock(element) { @has_lock = true }
  name = local_name(element.name)
  if name is "g" | "mrk" {
    written = text[element.span.from..element.span.to]
    markup: Text = if written.strip_suffix("/>") is some(start) { "{start}>" } else { written }
    opening = Piece { kind: :unpaired, text: markup, identity: identity_of(element) }
    @add_opening(element, opening, :end_tag(element.name))
    return
  }

  tag = @read_whole_tag(edit reader, text, element)
  partner = Closer.partner(element.attribute("rid") else element.attribute("id") else "")
  if name is "bpt" | "bx" {
    @add_opening(element, tag, partner)
  } else if name is "ept" | "ex" and @open.last()?.closer == partner and @open.pop() is some(top) {
    @add_closing(top, tag)
  } else {
    @parts.push(tag)
  }
}

// Returns false if the end tag isn't that of an inline element.
fn Builder.add_end_tag(edit self) -> Bool {
  while @open.pop() is some(top) {
    if top.closer is :end_tag(name) {
      @add_closing(top, Piece { kind: :closing, text: "</{name}>", identity: "</>" })
      return true
    }
  }

  false
}

// `parts` are an element's text and tags, which still have to be assembled, and `end` is its end
// tag. It's locked if all of its text is inside tags that lock it, and it has a lock if any tag
// has an editor's attribute for one.
pub data Inline { parts: List<Piece>, end: Span, is_locked: Bool, has_lock: Bool }

// Reads the rest of the element that `reader` has just started, in the file `text`.
pub fn read(edit reader: Reader, text: Str) -> Inline {
  var builder = Builder {}
  loop {
    match reader.next() {
      :text(words) => builder.add_text(words)
      :start(element) => builder.add_element(edit reader, text, element)
      :end(end) => if not builder.add_end_tag() {
        is_locked = builder.has_locked_text and not builder.has_free_text
        return Inline { parts: builder.parts, end, is_locked, has_lock: builder.has_lock }
      }
    }
  }
}

pub fn write(content: [Piece]) -> Text {
  content
    .map(piece => if piece.kind.is_tag { piece.text } else { xml_reader.escape(piece.text) })
    .join("")
}

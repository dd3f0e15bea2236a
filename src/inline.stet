// Reads and writes what's inside an XLIFF <source> or <target>: text and inline tags.
import ./locks
import ./pieces { Kind, Piece, Protected }
import ./xml_reader { Declaration, Element, Namespaces, Reader, Span, local_name }

pub fn attribute_identity(name: Str, value: Str) -> Text { " {name}={value}\u{1}" }

// The order of the attributes, and how they're quoted, make no difference to a tag.
fn identity_of(element: Element) -> Text {
  attributes =
    element.attributes.map(attribute => attribute_identity(attribute.name, attribute.value))
  "<{element.name}{attributes.sorted().join("")}>"
}

// Where the part at `position` is in its file, for any tag but an end tag such as </g>.
pub data Tag {
  position: Size,
  span: Span,
  name_end: Size,
  namespaces: Namespaces,
  declarations: List<Declaration>,
}

// What a tag is waiting for: its own end tag, or the <ept> or <ex> that has this id.
type Closer = end_tag(name: Text) | partner(id: Text)
data OpenTag { position: Size, closer: Closer, is_lock: Bool }

// A <mrk mtype="seg">, whose tags are the parts at `opening` and `closing`. It's locked if it has a
// lock or starts inside one, or if all of its text is inside tags that lock it.
pub data Mark {
  mid: Text?,
  opening: Size,
  closing: Size,
  span: Span,
  inside: Span,
  is_locked: Bool,
}

fn is_mark(element: Element) -> Bool {
  local_name(element.name) == "mrk" and element.attribute("mtype") == "seg"
}

// How many runs of text have been read inside tags that lock them, and how many outside.
data Runs { locked: Int = 0, free: Int = 0 }

fn Runs.are_locked_since(self, earlier: Runs) -> Bool {
  @locked > earlier.locked and @free == earlier.free
}

data OpenMark { mid: Text?, position: Size, start_tag: Span, is_locked: Bool, runs: Runs }

// `lock_starts` and `locked_pairs` are positions of tags such as <bx> and <ex> that have a lock.
// Unlike those in `open`, they can pair up from one mark to another.
type Builder {
  parts: List<Piece> = [],
  tags: List<Tag> = [],
  open: List<OpenTag> = [],
  runs: Runs = Runs {},
  marks: List<Mark> = [],
  open_marks: List<OpenMark> = [],
  nested_mark: Span? = none,
  lock_starts: Map<Text, Size> = Map(),
  locked_pairs: List<(Size, Size)> = [],
}

fn Builder.is_in_lock(self) -> Bool { @open.any(tag => tag.is_lock) }

// Returns the words beside it that half of a pair protects.
fn protected_beside(element: Element) -> Frozen<Protected>? {
  if not locks.locks_its_text(element) { return none }
  side: Protected = match local_name(element.name) {
    "g" | "mrk" | "bpt" | "bx" => :after
    "ept" | "ex" => :before
    "it" => if element.attribute("pos") == "close" { :before } else { :after }
    else => return none
  }

  Frozen.of(side)
}

// Reads the rest of an element such as <ph>, whose content is native code and not words.
fn Builder.read_whole_tag(edit self, edit reader: Reader, text: Str, element: Element) -> Piece {
  var identity = identity_of(element), locked_text = "", end = element.span.to

  // This says of each open element whether its text is locked.
  var open: List<Bool> = [locks.locks_its_text(element)]
  while open.last() is some(is_locked) {
    match reader.next() {
      :start(inner) => {
        is_locked_footnote = local_name(inner.name) == "sub" and @is_in_lock()
        open.push(is_locked or is_locked_footnote or locks.locks_its_text(inner))
        identity.add(identity_of(inner))
        if is_mark(inner) { @nested_mark = inner.span }
      }
      :end(span) => {
        _ = open.pop()
        end = span.to
        identity.add("</>")
      }
      :text(code) => {
        identity.add(xml_reader.escape(code))
        if is_locked { locked_text.add(code) }
      }
    }
  }

  is_half = local_name(element.name) is "bpt" | "ept" | "bx" | "ex" | "it"
  kind: Kind = if is_half { :unpaired } else { :placeholder }
  held = if locked_text.is_blank() { none } else { some(Frozen.of(Protected.in_code(locked_text))) }
  Piece {
    kind,
    text: text[element.span.from..end],
    identity,
    protects: protected_beside(element) else held,
  }
}

fn Builder.add_text(edit self, text: Str) {
  @parts.push(pieces.words(text))
  if text.is_blank() { return }
  if @is_in_lock() { @runs.locked += 1 } else { @runs.free += 1 }
}

fn Builder.add_opening(edit self, element: Element, take tag: Piece, take closer: Closer) {
  @open.push(OpenTag { position: @parts.size, closer, is_lock: locks.locks_its_text(element) })
  @parts.push(tag)
}

// A tag stays unpaired until it's closed. So a <bpt> whose partner is in another sentence, or
// whose pair overlaps another, never spoils the nesting.
fn Builder.add_closing(edit self, opening: OpenTag, tag: Piece) {
  @parts[opening.position].kind = :opening
  identity = @parts[opening.position].identity + tag.identity
  @parts.push(Piece { kind: :closing, text: tag.text, identity })
}

// Call this once the mark's opening tag has been added.
fn Builder.open_mark(edit self, element: Element) {
  if not @open_marks.is_empty() { @nested_mark = element.span }
  @open_marks.push(OpenMark {
    mid: element.attribute("mid"),
    position: @parts.size - 1,
    start_tag: element.span,
    is_locked: @is_in_lock(),
    runs: @runs,
  })
}

// Call this once the mark's closing tag has been added.
fn Builder.close_mark(edit self, end_tag: Span) {
  opened = @open_marks.pop() else panic("a mark is open")
  @marks.push(Mark {
    mid: opened.mid,
    opening: opened.position,
    closing: @parts.size - 1,
    span: Span { from: opened.start_tag.from, to: end_tag.to },
    inside: Span { from: opened.start_tag.to, to: end_tag.from },
    is_locked: opened.is_locked or @runs.are_locked_since(opened.runs),
  })
}

// Call this just before the tag's part is added.
fn Builder.note_tag(edit self, element: Element, end: Size) {
  @tags.push(Tag {
    position: @parts.size,
    span: Span { from: element.span.from, to: end },
    name_end: element.span.from + "<".size + element.name.size,
    namespaces: element.namespaces,
    declarations: element.declarations(),
  })
}

fn Builder.add_element(edit self, edit reader: Reader, text: Str, element: Element) {
  name = local_name(element.name)
  if name is "g" | "mrk" {
    written = text[element.span.from..element.span.to]
    markup: Text = if written.strip_suffix("/>") is some(start) { "{start}>" } else { written }
    protects = protected_beside(element)
    opening = Piece { kind: :unpaired, text: markup, identity: identity_of(element), protects }
    @note_tag(element, element.span.to)
    @add_opening(element, opening, :end_tag(element.name))
    if is_mark(element) { @open_mark(element) }
    return
  }

  var tag = @read_whole_tag(edit reader, text, element)
  @note_tag(element, element.span.from + tag.text.size)
  id = element.attribute("rid") else element.attribute("id") else ""
  if name is "bpt" | "bx" and locks.locks_its_text(element) { @lock_starts[id] = @parts.size }
  if name is "ept" | "ex" and @lock_starts.swap_remove(id) is some(start) {
    @locked_pairs.push((start, @parts.size))
    tag.protects = Frozen.of(Protected.before)
  }

  partner = Closer.partner(id)
  if name is "bpt" | "bx" {
    @add_opening(element, tag, partner)
  } else if name is "ept" | "ex" and @open.last()?.closer == partner and @open.pop() is some(top) {
    @add_closing(top, tag)
  } else {
    @parts.push(tag)
  }
}

// Returns false if the end tag isn't that of an inline element.
fn Builder.add_end_tag(edit self, end: Span) -> Bool {
  while @open.pop() is some(top) {
    if top.closer is :end_tag(name) {
      @add_closing(top, Piece { kind: :closing, text: "</{name}>", identity: "</>" })
      if @open_marks.last()?.position == top.position { @close_mark(end) }
      return true
    }
  }

  false
}

// `parts` are an element's text and tags, which still have to be assembled, and `end` is its end
// tag. It's locked if all of its text is inside tags that lock it. `nested_mark` is a mark inside
// another, or in a tag's code.
pub data Inline {
  parts: List<Piece>,
  tags: List<Tag>,
  end: Span,
  is_locked: Bool,
  marks: List<Mark>,
  nested_mark: Span?,
}

pub fn Inline.is_split(self) -> Bool { not @marks.is_empty() or @nested_mark is not none }

pub fn Inline.parts_in(self, mark: Mark) -> [Piece] {
  from self

  @parts[mark.opening + 1..mark.closing]
}

pub fn Inline.tags_in(self, span: Span) -> [Tag] {
  from self

  earlier = @tags[..@tags.partition_point(tag => tag.span.from < span.to)]
  earlier[earlier.partition_point(tag => tag.span.from < span.from)..]
}

pub fn Inline.tag_of(self, mark: Mark) -> read Tag {
  from self

  @tags_in(mark.span)[0]
}

fn Builder.finish(take self, end: Span) -> Inline {
  for edit mark in @marks {
    if @locked_pairs.any(((start, stop)) => start < mark.opening < stop) { mark.is_locked = true }
  }

  Inline {
    parts: @parts,
    tags: @tags,
    end,
    is_locked: @runs.are_locked_since(Runs {}),
    marks: @marks,
    nested_mark: @nested_mark,
  }
}

// Reads the rest of the element that `reader` has just started, in the file `text`.
pub fn read(edit reader: Reader, text: Str) -> Inline {
  var builder = Builder {}
  loop {
    match reader.next() {
      :text(words) => builder.add_text(words)
      :start(element) => builder.add_element(edit reader, text, element)
      :end(end) => if not builder.add_end_tag(end) { return builder.finish(end) }
    }
  }
}

pub fn write(content: [Piece]) -> Text {
  content
    .map(piece => if piece.kind.is_tag { piece.text } else { xml_reader.escape(piece.text) })
    .join("")
}

// Reads and writes what's inside an XLIFF <source> or <target>: text and inline tags.
import ./locks
import ./pieces { Piece, Protected }
import ./tags { Tag }
import ./xml_reader { Element, Reader, Span, local_name }

// What a tag is waiting for: its own end tag, or the <ept> or <ex> that has this id.
type Closer = end_tag(name: Text) | partner(id: Text)
data OpenTag { position: Size, closer: Closer, is_lock: Bool }

// A <mrk mtype="seg">, whose tags are the parts at `opening` and `closing`. It's locked if it has a
// lock or starts inside one, or if all of its text is inside tags that lock it.
pub data Mark {
  mid: Text?,
  opening: Size,
  closing: Size,
  span: Span,
  inside: Span,
  is_locked: Bool,
}

pub fn is_mark(element: Element) -> Bool {
  local_name(element.name) == "mrk" and element.attribute("mtype") == "seg"
}

// How many runs of text have been read inside tags that lock them, and how many outside.
data Runs { locked: Int = 0, free: Int = 0 }

fn Runs.are_locked_since(self, earlier: Runs) -> Bool {
  @locked > earlier.locked and @free == earlier.free
}

data OpenMark { mid: Text?, position: Size, start_tag: Span, is_locked: Bool, runs: Runs }

// `lock_starts` and `locked_pairs` are positions of tags such as <bx> and <ex> that have a lock.
// Unlike those in `open`, they can pair up from one mark to another.
type Builder {
  parts: List<Piece> = [],
  tags: List<Tag> = [],
  open: List<OpenTag> = [],
  runs: Runs = Runs {},
  marks: List<Mark> = [],
  open_marks: List<OpenMark> = [],
  nested_mark: Span? = none,
  lock_starts: Map<Text, Size> = Map(),
  locked_pairs: List<(Size, Size)> = [],
}

fn Builder.is_in_lock(self) -> Bool { @open.any(tag => tag.is_lock) }

fn Builder.add_text(edit self, text: Str) {
  @parts.push(pieces.words(text))
  if text.is_blank() { return }
  if @is_in_lock() { @runs.locked += 1 } else { @runs.free += 1 }
}

fn Builder.add_opening(edit self, element: Element, take tag: Piece, take closer: Closer) {
  @open.push(OpenTag { position: @parts.size, closer, is_lock: locks.locks_its_text(element) })
  @parts.push(tag)
}

// A tag stays unpaired until it's closed. So a <bpt> whose partner is in another sentence, or
// whose pair overlaps another, never spoils the nesting.
fn Builder.add_closing(edit self, opening: OpenTag, tag: Piece) {
  @parts[opening.position].kind = :opening
  identity = @parts[opening.position].identity + tag.identity
  @parts.push(Piece { kind: :closing, text: tag.text, identity })
}

// Call this once the mark's opening tag has been added.
fn Builder.open_mark(edit self, element: Element) {
  if not @open_marks.is_empty() { @nested_mark = element.span }
  @open_marks.push(OpenMark {
    mid: element.attribute("mid"),
    position: @parts.size - 1,
    start_tag: element.span,
    is_locked: @is_in_lock(),
    runs: @runs,
  })
}

// Call this once the mark's closing tag has been added.
fn Builder.close_mark(edit self, end_tag: Span) {
  opened = @open_marks.pop() else panic("a mark is open")
  @marks.push(Mark {
    mid: opened.mid,
    opening: opened.position,
    closing: @parts.size - 1,
    span: Span { from: opened.start_tag.from, to: end_tag.to },
    inside: Span { from: opened.start_tag.to, to: end_tag.from },
    is_locked: opened.is_locked or @runs.are_locked_since(opened.runs),
  })
}

fn Builder.add_wrapper(edit self, text: Str, element: Element) {
  @tags.push(Tag.of(element, @parts.size, element.span.to))
  @add_opening(element, tags.wrapper_start(text, element), :end_tag(element.name))
  if is_mark(element) { @open_mark(element) }
}

fn Builder.add_element(edit self, edit reader: Reader, text: Str, element: Element) {
  role = tags.role_of(local_name(element.name))
  if role == :wrapper { return @add_wrapper(text, element) }

  (whole, mark_in_code) = tags.read_whole(edit reader, text, element, @is_in_lock())
  var tag = whole
  if mark_in_code is some(span) { @nested_mark = span }
  @tags.push(Tag.of(element, @parts.size, element.span.from + tag.text.size))
  id = element.attribute("rid") else element.attribute("id") else ""
  if role == :pair_start and locks.locks_its_text(element) { @lock_starts[id] = @parts.size }
  if role == :pair_end and @lock_starts.swap_remove(id) is some(start) {
    @locked_pairs.push((start, @parts.size))
    tag.protects = Frozen.of(Protected.before)
  }

  partner = Closer.partner(id)
  if role == :pair_start {
    @add_opening(element, tag, partner)
  } else if role == :pair_end and @open.last()?.closer == partner and @open.pop() is some(top) {
    @add_closing(top, tag)
  } else {
    @parts.push(tag)
  }
}

// Returns false if the end tag isn't that of an inline element.
fn Builder.add_end_tag(edit self, end: Span) -> Bool {
  while @open.pop() is some(top) {
    if top.closer is :end_tag(name) {
      @add_closing(top, Piece { kind: :closing, text: "</{name}>", identity: "</>" })
      if @open_marks.last()?.position == top.position { @close_mark(end) }
      return true
    }
  }

  false
}

// `parts` are an element's text and tags, which still have to be assembled, and `end` is its end
// tag. It's locked if all of its text is inside tags that lock it. `nested_mark` is a mark inside
// another, or in a tag's code.
pub data Inline {
  parts: List<Piece>,
  tags: List<Tag>,
  end: Span,
  is_locked: Bool,
  marks: List<Mark>,
  nested_mark: Span?,
}

pub fn Inline.is_split(self) -> Bool { not @marks.is_empty() or @nested_mark is not none }

pub fn Inline.parts_in(self, mark: Mark) -> [Piece] {
  from self

  @parts[mark.opening + 1..mark.closing]
}

pub fn Inline.tags_in(self, span: Span) -> [Tag] {
  from self

  earlier = @tags[..@tags.partition_point(tag => tag.span.from < span.to)]
  earlier[earlier.partition_point(tag => tag.span.from < span.from)..]
}

pub fn Inline.tag_of(self, mark: Mark) -> read Tag {
  from self

  @tags_in(mark.span)[0]
}

fn Builder.finish(take self, end: Span) -> Inline {
  for edit mark in @marks {
    if @locked_pairs.any(((start, stop)) => start < mark.opening < stop) { mark.is_locked = true }
  }

  Inline {
    parts: @parts,
    tags: @tags,
    end,
    is_locked: @runs.are_locked_since(Runs {}),
    marks: @marks,
    nested_mark: @nested_mark,
  }
}

// Reads the rest of the element that `reader` has just started, in the file `text`.
pub fn read(edit reader: Reader, text: Str) -> Inline {
  var builder = Builder {}
  loop {
    match reader.next() {
      :text(words) => builder.add_text(words)
      :start(element) => builder.add_element(edit reader, text, element)
      :end(end) => if not builder.add_end_tag(end) { return builder.finish(end) }
    }
  }
}

pub fn write(content: [Piece]) -> Text {
  content
    .map(piece => if piece.kind.is_tag { piece.text } else { xml_reader.escape(piece.text) })
    .join("")
}

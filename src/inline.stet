// Reads and writes what's inside an XLIFF <source> or <target>: text and inline tags.
import ./coverage { Coverage }
import ./locks { locks_its_text }
import ./marks { Mark, MarkFinder }
import ./pieces { Piece, Protected }
import ./tags { Tag }
import ./xml_reader { Element, Reader, Span, local_name }

// What a tag is waiting for: its own end tag, or the <ept> or <ex> that has this id.
type Closer = end_tag(name: Text) | partner(id: Text)
data OpenTag { position: Size, closer: Closer, is_lock: Bool }

// Gathers the parts and pairs their tags, and tells `marks` and `coverage` where each one is.
type Builder {
  parts: List<Piece> = [],
  tags: List<Tag> = [],
  open: List<OpenTag> = [],
  marks: MarkFinder = MarkFinder(),
  coverage: Coverage = Coverage(),
}

fn Builder.is_in_lock(self) -> Bool { @open.any(tag => tag.is_lock) }

fn Builder.add(edit self, take part: Piece) {
  if @is_in_lock() { @coverage.add(@parts.size) }
  @parts.push(part)
}

fn Builder.add_opening(edit self, element: Element, take tag: Piece, take closer: Closer) {
  @open.push(OpenTag { position: @parts.size, closer, is_lock: locks_its_text(element) })
  @add(tag)
}

// A tag stays unpaired until it's closed. So a <bpt> whose partner is in another sentence, or
// whose pair overlaps another, never spoils the nesting.
fn Builder.add_closing(edit self, opening: OpenTag, tag: Piece) {
  @parts[opening.position].kind = :opening
  identity = @parts[opening.position].identity + tag.identity
  @add(Piece { kind: :closing, text: tag.text, identity })
}

fn pair_id(element: Element) -> Str {
  element.attribute("rid") else element.attribute("id") else ""
}

fn Builder.add_pair_start(edit self, element: Element, take tag: Piece) {
  if locks_its_text(element) { @coverage.start_pair(pair_id(element), @parts.size) }
  @add_opening(element, tag, :partner(pair_id(element)))
}

fn Builder.add_pair_end(edit self, element: Element, take tag: Piece) {
  // The end of a locked pair needs no lock of its own to protect the words before it.
  if @coverage.end_pair(pair_id(element), @parts.size) {
    tag.protects = Frozen.of(Protected.before)
  }

  if @open.last()?.closer == :partner(pair_id(element)) and @open.pop() is some(top) {
    @add_closing(top, tag)
  } else {
    @add(tag)
  }
}

fn Builder.add_wrapper(edit self, text: Str, element: Element) {
  @tags.push(Tag.of(element, @parts.size, element.span.to))
  @marks.start(element, @parts.size)
  @add_opening(element, tags.wrapper_start(text, element), :end_tag(element.name))
}

fn Builder.add_element(edit self, edit reader: Reader, text: Str, element: Element) {
  role = tags.role_of(local_name(element.name))
  if role == :wrapper { return @add_wrapper(text, element) }

  (tag, mark_in_code) = tags.read_whole(edit reader, text, element, @is_in_lock())
  if mark_in_code is some(span) { @marks.nested = span }
  @tags.push(Tag.of(element, @parts.size, element.span.from + tag.text.size))
  match role {
    :pair_start => @add_pair_start(element, tag)
    :pair_end => @add_pair_end(element, tag)
    else => @add(tag)
  }
}

// Returns false if the end tag isn't that of an inline element.
fn Builder.add_end_tag(edit self, end: Span) -> Bool {
  while @open.pop() is some(top) {
    if top.closer is :end_tag(name) {
      @marks.end(top.position, @parts.size, end)
      @add_closing(top, Piece { kind: :closing, text: "</{name}>", identity: "</>" })
      return true
    }
  }

  false
}

// `parts` are an element's text and tags, which still have to be assembled, and `end` is its end
// tag. It's locked if all of its text is inside tags that lock it. `nested_mark` is a mark inside
// another, or in a tag's code.
pub data Inline {
  parts: List<Piece>,
  tags: List<Tag>,
  end: Span,
  is_locked: Bool,
  marks: List<Mark>,
  nested_mark: Span?,
}

pub fn Inline.is_split(self) -> Bool { not @marks.is_empty() or @nested_mark is not none }

pub fn Inline.parts_in(self, mark: Mark) -> [Piece] {
  from self

  @parts[mark.opening + 1..mark.closing]
}

pub fn Inline.tags_in(self, span: Span) -> [Tag] {
  from self

  earlier = @tags[..@tags.partition_point(tag => tag.span.from < span.to)]
  earlier[earlier.partition_point(tag => tag.span.from < span.from)..]
}

pub fn Inline.tag_of(self, mark: Mark) -> read Tag {
  from self

  @tags_in(mark.span)[0]
}

fn Builder.finish(take self, end: Span) -> Inline {
  for edit mark in @marks.found { mark.is_locked = @coverage.locks_segment(@parts, mark) }

  is_locked = @coverage.locks_all(@parts)
  Inline {
    parts: @parts,
    tags: @tags,
    end,
    is_locked,
    marks: @marks.found,
    nested_mark: @marks.nested,
  }
}

// Reads the rest of the element that `reader` has just started, in the file `text`.
pub fn read(edit reader: Reader, text: Str) -> Inline {
  var builder = Builder {}
  loop {
    match reader.next() {
      :text(words) => builder.add(pieces.words(words))
      :start(element) => builder.add_element(edit reader, text, element)
      :end(end) => if not builder.add_end_tag(end) { return builder.finish(end) }
    }
  }
}

pub fn write(content: [Piece]) -> Text {
  content
    .map(piece => if piece.kind.is_tag { piece.text } else { xml_reader.escape(piece.text) })
    .join("")
}

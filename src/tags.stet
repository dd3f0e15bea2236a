// One inline tag: what it's for, where it is, what makes it the same as another, and which words it
// protects.
import ./locks { locks_its_text }
import ./marks { is_mark }
import ./pieces { Kind, Piece, Protected }
import ./xml_reader { Declaration, Element, Namespaces, Reader, Span, local_name }

// Only a wrapper holds words. The others hold native code, if anything.
pub type Role = wrapper | pair_start | pair_end | isolated | placeholder

pub table role_of(name: Str) -> Role {
  "g" or "mrk"  => :wrapper
  "bpt" or "bx" => :pair_start
  "ept" or "ex" => :pair_end
  "it"          => :isolated
  else          => :placeholder
}

// Where the part at `position` is in its file, for any tag but an end tag such as </g>.
pub data Tag {
  position: Size,
  span: Span,
  name_end: Size,
  namespaces: Namespaces,
  declarations: List<Declaration>,
}

pub fn Tag.of(element: Element, position: Size, end: Size) -> Tag {
  Tag {
    position,
    span: Span { from: element.span.from, to: end },
    name_end: element.span.from + "<".size + element.name.size,
    namespaces: element.namespaces,
    declarations: element.declarations(),
  }
}

pub fn attribute_identity(name: Str, value: Str) -> Text { " {name}={value}\u{1}" }

// The order of the attributes, and how they're quoted, make no difference to a tag.
fn identity_of(element: Element) -> Text {
  attributes =
    element.attributes.map(attribute => attribute_identity(attribute.name, attribute.value))
  "<{element.name}{attributes.sorted().join("")}>"
}

// Returns the words beside it that half of a pair protects.
fn protected_beside(element: Element) -> Frozen<Protected>? {
  if not locks_its_text(element) { return none }
  side: Protected = match role_of(local_name(element.name)) {
    :wrapper | :pair_start => :after
    :pair_end => :before
    :isolated => if element.attribute("pos") == "close" { :before } else { :after }
    :placeholder => return none
  }

  Frozen.of(side)
}

// The piece for a wrapper's start tag, in the file `text`. It's unpaired until it's closed.
pub fn wrapper_start(text: Str, element: Element) -> Piece {
  written = text[element.span.from..element.span.to]
  Piece {
    kind: :unpaired,
    text: if written.strip_suffix("/>") is some(start) { "{start}>" } else { written },
    identity: identity_of(element),
    protects: protected_beside(element),
  }
}

// Reads the rest of any other tag, such as <ph>. Also returns the last segment's mark in its code,
// where there should be none. `is_in_lock` is true if a tag around it locks its text, and that
// protects a footnote in it too.
pub fn read_whole(
  edit reader: Reader,
  text: Str,
  element: Element,
  is_in_lock: Bool,
) -> (Piece, Span?) {
  var identity = identity_of(element), protected_code = "", end = element.span.to
  var mark: Span? = none

  // This says of each open element whether its text is protected.
  var open: List<Bool> = [locks_its_text(element)]
  while open.last() is some(is_protected) {
    match reader.next() {
      :start(inner) => {
        is_locked_footnote = is_in_lock and local_name(inner.name) == "sub"
        open.push(is_protected or is_locked_footnote or locks_its_text(inner))
        identity.add(identity_of(inner))
        if is_mark(inner) { mark = inner.span }
      }
      :end(span) => {
        _ = open.pop()
        end = span.to
        identity.add("</>")
      }
      :text(code) => {
        identity.add(xml_reader.escape(code))
        if is_protected { protected_code.add(code) }
      }
    }
  }

  var protects = protected_beside(element)
  if protects is none and not protected_code.is_blank() {
    protects = Frozen.of(Protected.in_code(protected_code))
  }

  is_placeholder = role_of(local_name(element.name)) == :placeholder
  kind: Kind = if is_placeholder { :placeholder } else { :unpaired }
  (Piece { kind, text: text[element.span.from..end], identity, protects }, mark)
}

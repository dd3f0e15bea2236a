// Reads XML an event at a time, and says where each one is, so that a file can be edited in place.
import scan { Scanner }

pub data Span { from: Size, to: Size }

// `markup` is the whole attribute as it's written, and `span` is where that is.
pub data Attribute { name: Str, value: Text, markup: Str, span: Span }

// An attribute whose name is xmlns, or xmlns and a prefix.
pub data Declaration { name: Text, namespace: Text }

// The declarations that are in force somewhere. Most elements share their parent's.
pub type Namespaces { by_name: Frozen<Map<Text, Text>> }

fn Namespaces.outside_root() -> Namespaces {
  Namespaces { by_name: Frozen.of(Map.of_pairs([("xmlns", "")])) }
}

pub fn Namespaces.get(self, name: Str) -> Str? {
  from self

  try @by_name.value.get(name)
}

pub fn Namespaces.has(self, declaration: Declaration) -> Bool {
  @get(declaration.name) == declaration.namespace
}

pub fn Namespaces.all(self) -> List<Declaration> {
  @by_name.value.map((name, namespace) => Declaration { name, namespace })
}

// `span` covers the start tag. `namespaces` include those that it declares.
pub data Element { name: Str, attributes: List<Attribute>, span: Span, namespaces: Namespaces }

// An element such as <a/> also gets an end, whose span is empty.
pub type Event = start(Element) | end(Span) | text(Text)

pub fn local_name(name: Str) -> Str {
  (prefix, local) = name.cut(':')
  local else prefix
}

pub fn Element.attribute(self, name: Str) -> Str? {
  from self

  (try @attributes.first_where(attribute => attribute.name == name)).value
}

pub fn Element.declarations(self) -> List<Declaration> {
  @attributes.filter_map(attribute => {
    if attribute.name.cut(':').0 != "xmlns" { return none }
    Declaration { name: attribute.name, namespace: attribute.value }
  })
}

pub fn Element.is_in(self, namespace: Str) -> Bool {
  (prefix, local) = @name.cut(':')
  name: Text = if local is none { "xmlns" } else { "xmlns:{prefix}" }
  @namespaces.has(Declaration { name, namespace })
}

data OpenElement { name: Str, namespaces: Namespaces }

pub type Reader { scanner: Scanner, open: List<OpenElement> = [], owes_end: Bool = false }

const spaces = ascii_set(" \t\r\n")
const name_ends = ascii_set(" \t\r\n<>/=\"'&")

fn is_forbidden(c: Char) -> Bool {
  (c < ' ' and c is not '\t' | '\n' | '\r') or c is '\u{fffe}' | '\u{ffff}'
}

// Returns a reader and the root element, which it has just read.
pub fn open(text: Str) -> (Reader, Element) {
  var reader = Reader { scanner: scan.new(text) }, offset: Size = 0
  for c in text.chars {
    if is_forbidden(c) {
      fail reader.error(offset, "XML doesn't allow this character")
    }

    offset += c.utf8_size()
  }

  _ = reader.scanner.eat("\u{feff}")
  for space in " \t\r\n".chars {
    if reader.scanner.eat("<?xml{space}") { reader.read_declaration() }
  }

  reader.skip_outside_root()
  if reader.scanner.eat("<!DOCTYPE") {
    if reader.read_past(">").has('[') {
      fail reader.error_here("a DOCTYPE may not declare anything")
    }

    reader.skip_outside_root()
  }

  if reader.scanner.peek_byte() != '<' { fail reader.error_here("this isn't XML") }
  root = reader.read_start_tag()
  (reader, root)
}

// Call this after the root's end.
pub fn Reader.finish(edit self) {
  @skip_outside_root()
  if not @scanner.is_at_end() { fail @error_here("there's more after the root element") }
}

pub fn Reader.error(self, offset: Size, message: Str) -> scan.ParseError {
  @scanner.error_at(offset, message)
}

fn Reader.error_here(self, message: Str) -> scan.ParseError { @scanner.error(message) }

// Returns what comes before `end`.
fn Reader.read_past(edit self, end: Str) -> Str {
  from self

  text = @scanner.eat_until_text(end)
  if not @scanner.eat(end) { fail @error_here("the file ends before {end}") }
  text
}

fn Reader.read_declaration(edit self) {
  declaration = Element {
    name: "xml",
    attributes: @read_attributes(),
    span: Span { from: 0, to: 0 },
    namespaces: Namespaces.outside_root(),
  }

  if declaration.attribute("encoding") is some(name) and name.lower_ascii() != "utf-8" {
    fail @error(0, "the encoding has to be UTF-8")
  }

  @scanner.expect_token("?>")
}

// Skips one comment or processing instruction, if that's what comes next.
fn Reader.skip_aside(edit self) -> Bool {
  end = if @scanner.eat("<!--") { "-->" } else if @scanner.eat("<?") { "?>" } else { return false }
  _ = @read_past(end)
  true
}

fn Reader.skip_outside_root(edit self) {
  @scanner.skip_while(spaces)
  while @skip_aside() { @scanner.skip_while(spaces) }
}

fn Reader.read_name(edit self) -> Str {
  from self

  name = @scanner.eat_until_one_of(name_ends)
  if name.is_empty() { fail @error_here("expected a name") }
  name
}

fn Reader.read_attributes(edit self) -> List<Attribute> {
  from self

  var attributes = List<Attribute>()
  while @scanner.skip_to_token() is some(byte) and byte is not '>' | '/' | '?' {
    start = @scanner.offset()
    name = @read_name()
    if attributes.any(other => other.name == name) {
      fail @error(start, "this attribute is given twice")
    }

    @scanner.expect_token("=")
    quote = if @scanner.eat_token("'") {
      "'"
    } else {
      @scanner.expect_token("\"")
      "\""
    }

    value = decode(@read_past(quote)) else fail @error(start, bad_reference)
    span = Span { from: start, to: @scanner.offset() }
    attributes.push(Attribute { name, value, markup: @scanner.text_since(start), span })
  }

  attributes
}

fn Reader.read_start_tag(edit self) -> Element {
  from self

  start = @scanner.offset()
  @scanner.expect_token("<")
  name = @read_name()
  attributes = @read_attributes()
  @owes_end = @scanner.eat("/")
  @scanner.expect_token(">")
  span = Span { from: start, to: @scanner.offset() }
  namespaces = @open.last()?.namespaces else Namespaces.outside_root()
  var element = Element { name, attributes, span, namespaces }
  for declaration in element.declarations() {
    element.namespaces.by_name.edit_value(by_name => {
      by_name[declaration.name] = declaration.namespace
    })
  }

  @open.push(OpenElement { name, namespaces: element.namespaces })
  element
}

// Returns the next event inside the root element, or the root's end.
pub fn Reader.next(edit self) -> Event {
  from self
  require not @open.is_empty()

  while not @owes_end and @skip_aside() {}
  start = @scanner.offset()
  name = @open[@open.size - 1].name
  if @owes_end or @scanner.eat("</") {
    if not @owes_end and not (@read_name() == name and @scanner.eat_token(">")) {
      fail @error(start, "expected </{name}>")
    }

    @owes_end = false
    _ = @open.pop()
    return :end(Span { from: start, to: @scanner.offset() })
  }

  if @scanner.is_at_end() { fail @error_here("the file ends before </{name}>") }
  if @scanner.eat("<![CDATA[") { return :text(with_line_feeds(@read_past("]]>"))) }
  if @scanner.peek_byte() == '<' { return :start(@read_start_tag()) }
  :text(decode(@scanner.eat_until('<')) else fail @error(start, bad_reference))
}

const bad_reference = "an & here doesn't start a character or an entity that XML defines"

fn with_line_feeds(text: Str) -> Text { text.replace("\r\n", "\n").replace("\r", "\n") }

fn referenced(name: Str) -> Char? {
  match name {
    "amp" => '&'
    "lt" => '<'
    "gt" => '>'
    "quot" => '"'
    "apos" => '\''
    else => {
      number = try name.strip_prefix("#")
      code = if number.strip_prefix("x") is some(hex) {
        hex.parse_digits(16)
      } else {
        number.parse_digits(10)
      }

      c = try Char.of(try u32.of(try code))
      if is_forbidden(c) { none } else { c }
    }
  }
}

fn decode(written: Str) -> Text? {
  var text = "", rest = written
  loop {
    (plain, reference) = rest.cut('&')
    text.add(with_line_feeds(plain))
    (name, after) = (reference else return text).cut(';')
    text.push_char(try referenced(name))
    rest = try after
  }
}

// Writes text as an element's content.
pub fn escape(text: Str) -> Text {
  text.replace("&", "&amp;").replace("<", "&lt;").replace(">", "&gt;").replace("\r", "&#13;")
}

// Writes an attribute with a space before it, or nothing if it has no value.
pub fn attribute(name: Str, value: Str?) -> Text {
  " {name}=\"{escape(value else return "").replace("\"", "&quot;")}\""
}

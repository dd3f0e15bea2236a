import ./content

fn read_element(text: Str) -> Inline {
  (opened, _) = xml_reader.open(text)
  var reader = opened
  read(edit reader, text)
}

fn parse(markup: Str) -> List<Piece> {
  content.assemble_original(read_element("<source>{markup}</source>").parts)
}

fn kinds(markup: Str) -> Text { parse(markup).map(piece => piece.kind.name).join(" ") }

test "finds pairs and placeholders" {
  expect kinds(`<g id="1">A<x id="2"/></g>`) == "opening words placeholder closing"
  expect kinds(`<bpt id="1">&lt;h1></bpt>5<ept id="1">&lt;/h1></ept>`) == "opening number closing"
  expect kinds(`<bx id="1" rid="r"/><ex id="2" rid="r"/>`) == "opening closing"
  expect kinds(`<ph id="1">5 <sub>A <g id="2">B</g></sub></ph>`) == "placeholder"
}

test "tags that don't nest are unpaired" {
  expect kinds(`<ept id="1"/>A<bpt id="2"/>`) == "unpaired words unpaired"
  expect kinds(`<g id="1"><bx id="2"/></g><ex id="2"/>`) == "opening unpaired closing unpaired"
  expect kinds(`<bx id="2"/><g id="1"><ex id="2"/></g>`) == "unpaired opening unpaired closing"
}

test "a tag is the same however it's laid out" {
  expect content.identity(parse(`<x id="1" ctype="lb"/>`))
    == content.identity(parse(`<x ctype='lb'  id='1'></x>`))
}

test "a tag with other attributes or code is another tag" {
  other =
    each(`<ph id="2">a</ph>`, `<ph id="1">b</ph>`, `<ph id="1" x="">a</ph>`, `<it id="1">a</it>`)
  expect not content.keeps_values(parse(other), parse(`<ph id="1">a</ph>`))
}

test "tags are written as they were read, and text is escaped" {
  markup = `<g  id='1'>R&amp;D &lt; 5</g><ph id="2"><![CDATA[<br>]]></ph>`
  expect write(parse(markup)) == markup
  expect write(parse(`<g id="1"/><![CDATA[<1]]>2`)) == `<g id="1"></g>&lt;12`
}

// In `markup`, [ and ] stand for a mark's tags.
fn with_marks(markup: Str) -> Text {
  "<target>{markup.replace("[", "<mrk mtype='seg'>").replace("]", "</mrk>")}</target>"
}

test "finds each mark, with what it holds and where it is" {
  text = with_marks("<g id='1'>[A <mrk mtype='term'>B</mrk>] </g><x/><mrk mid='b' mtype='seg'/>")
  found = read_element(text)
  expect found.marks.map(mark => mark.mid) == [none, "b"] and found.nested_mark is none
  expect found.marks.map(mark => write(found.parts_in(mark))) == ["A <mrk mtype='term'>B</mrk>", ""]
  expect found.marks.map(mark => text[mark.inside.from..mark.inside.to])
    == ["A <mrk mtype='term'>B</mrk>", ""]
  expect text[found.marks[1].span.from..found.marks[1].span.to] == "<mrk mid='b' mtype='seg'/>"
}

test "a pair that reaches out of a mark is unpaired in it" {
  found = read_element(with_marks("[A<bx id='1'/>][<ex id='1'/>B]"))
  expect found.marks.flat_map(mark => found.parts_in(mark).map(part => part.kind))
    == [:words, :unpaired, :unpaired, :words]
}

test "sees a mark that's nested" {
  markup = each("[[A]]", "[<g>[A]</g>]", "[<ph><sub>[A]</sub></ph>]", "<ph><sub>[A]</sub></ph>")
  expect read_element(with_marks(markup)).nested_mark is not none
}

fn locked_marks(markup: Str) -> List<Bool> {
  read_element(with_marks(markup)).marks.map(mark => mark.is_locked)
}

test "a lock goes for the marks that it encloses" {
  middle = each(
    "<mrk mtype='seg' mq:locked='true'>B</mrk>",
    "<mrk mtype='seg' translate='no'/>",
    "<mrk mtype='protected'><g>[B]</g></mrk>",
    "<g locked='true'>[]</g>",
    "<bpt id='1' locked='true'/>[B]<ept id='1'/>",
    "[<g locked='true'>B</g> ]",
  )
  expect locked_marks("[A] {middle} [C]") == [false, true, false]
  expect locked_marks("[A<bx id='1' locked='true'/>][B]<ex id='1'/>[C]") == [false, true, false]
  expect locked_marks("<g locked='true'>A</g>[<g locked='true'>B</g> C]") == [false]
}

// Otherwise filling in the first of these would lock the second.
test "a lock that starts in a mark and has no end reaches no other" {
  expect locked_marks("[A<bx id='1' locked='true'/>][B]") == [false, false]
}

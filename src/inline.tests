import ./content

fn parse(markup: Str) -> List<Piece> {
  text = "<source>{markup}</source>"
  (opened, _) = xml_reader.open(text)
  var reader = opened
  content.assemble_original(read(edit reader, text).parts)
}

fn kinds(markup: Str) -> Text { parse(markup).map(piece => piece.kind.name).join(" ") }

test "finds pairs and placeholders" {
  expect kinds(`<g id="1">A<x id="2"/></g>`) == "opening words placeholder closing"
  expect kinds(`<bpt id="1">&lt;h1></bpt>5<ept id="1">&lt;/h1></ept>`) == "opening number closing"
  expect kinds(`<bx id="1" rid="r"/><ex id="2" rid="r"/>`) == "opening closing"
  expect kinds(`<ph id="1">5 <sub>A <g id="2">B</g></sub></ph>`) == "placeholder"
}

test "tags that don't nest are unpaired" {
  expect kinds(`<ept id="1"/>A<bpt id="2"/>`) == "unpaired words unpaired"
  expect kinds(`<g id="1"><bx id="2"/></g><ex id="2"/>`) == "opening unpaired closing unpaired"
  expect kinds(`<bx id="2"/><g id="1"><ex id="2"/></g>`) == "unpaired opening unpaired closing"
}

test "a tag is the same however it's laid out" {
  expect content.identity(parse(`<x id="1" ctype="lb"/>`))
    == content.identity(parse(`<x ctype='lb'  id='1'></x>`))
}

test "a tag with other attributes or code is another tag" {
  other =
    each(`<ph id="2">a</ph>`, `<ph id="1">b</ph>`, `<ph id="1" x="">a</ph>`, `<it id="1">a</it>`)
  expect not content.keeps_values(parse(other), parse(`<ph id="1">a</ph>`))
}

test "tags are written as they were read, and text is escaped" {
  markup = `<g  id='1'>R&amp;D &lt; 5</g><ph id="2"><![CDATA[<br>]]></ph>`
  expect write(parse(markup)) == markup
  expect write(parse(`<g id="1"/><![CDATA[<1]]>2`)) == `<g id="1"></g>&lt;12`
}

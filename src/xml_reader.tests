// Lists the events inside the root. A tag is shown by the text that its span covers.
fn events(text: Str) -> List<Text> {
  (opened, _) = open(text)
  var reader = opened, listed = List<Text>()
  while not reader.open.is_empty() {
    listed.push(match reader.next() {
      :start(element) => text[element.span.from..element.span.to]
      :end(span) => text[span.from..span.to]
      :text(decoded) => "[{decoded}]"
    })
  }

  reader.finish()
  listed
}

fn problem(text: Str) -> Text {
  _ = events(text) catch e { return "{e.line}:{e.column} {e.message}" }
  "none"
}

test "reads elements and text" {
  prolog = "\u{feff}<?xml version='1.0' encoding='utf-8'?>\n<!DOCTYPE a SYSTEM 'a.dtd'><!-- hi -->"
  expect events("{prolog}<a><b x = '>'/><!-- <c> -->é&lt;&#65;&#x42;\r\n<![CDATA[<&]]></a >\n")
    == ["<b x = '>'/>", "", "[é<AB\n]", "[<&]", "</a >"]
}

expect decode("&amp;&lt;&gt;&quot;&apos;") == `&<>"'`

test "reads attributes" {
  (_, root) = open(`<a x='1 &amp; "2"' y="" />`)
  expect root.attribute("x") == `1 & "2"`
    and root.attribute("y") == ""
    and root.attribute("z") is none
}

test "says where a file is damaged" {
  expect problem("") == "1:1 this isn't XML"
  expect problem("<a>\n<b></a>") == "2:4 expected </b>"
  expect problem("<a><b>") == "1:7 the file ends before </b>"
  expect problem("<a><!-- </a>") == "1:13 the file ends before -->"
  expect problem("<a/><a/>") == "1:5 there's more after the root element"
  expect problem("<a x='1' x='2'/>") == "1:10 this attribute is given twice"
  expect problem("<a>\u{0}</a>") == "1:4 XML doesn't allow this character"
  expect problem("<a>{each("&nbsp;", "&#0;", "&#xD800;", "&amp", "a & b")}</a>")
    == "1:4 {bad_reference}"
}

test "refuses what it would misread" {
  expect problem("<?xml version='1.0' encoding='ISO-8859-1'?><a/>")
    == "1:1 the encoding has to be UTF-8"
  expect problem("<!DOCTYPE a [<!ENTITY b 'c'>]><a/>") == "1:29 a DOCTYPE may not declare anything"
}

test "escaped text reads back the same" (text: Text) {
  expect decode(escape(text + "\r\n&<]]>")) == text + "\r\n&<]]>"
}

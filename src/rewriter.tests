import ./samples { file, parse, predecessor, unit }

fn edited(text: Str, change: Change) -> Text {
  rewrite(text, xliff.read(text).layouts, [Edit { position: 0, change }])
}

fn stop(rest: Str) -> Text {
  file("<trans-unit id='1'>\r\n  <source>Stop </source>{rest}\r\n</trans-unit><!-- end -->")
}

fn translate(signs_off: Bool = false) -> Change { :translate(parse("A & B"), signs_off) }

fn previous(markup: Str) -> Text {
  "\r\n  <alt-trans alttranstype=\"previous-version\" origin=\"spread\""
    + " extradata=\"{xliff.fingerprint(parse("A & B"))}\"><target>{markup}</target></alt-trans>"
}

test "a new translation keeps the target's attributes and margins" {
  expect edited(stop("<target xml:lang='de' state='x-mt'>\tHalt\t</target>"), translate())
    == stop("<target xml:lang='de' state=\"x-mt\">\tA &amp; B\t</target>" + previous("\tHalt\t"))
}

test "a carriage return in a margin stays escaped, or it would be read as a line feed" {
  expect edited(stop("<target>Halt&#13;</target>"), translate())
    == stop("<target>A &amp; B&#13;</target>" + previous("Halt&#13;"))
}

test "a sentence that the reviewer corrected herself is signed off" {
  expect edited(stop("<target>Halt</target>"), translate(signs_off: true))
    == stop("<target state=\"signed-off\">A &amp; B</target>" + previous("Halt"))
}

test "a missing or empty target is filled in, with the original's margins" {
  blank = "\r\n  <target state='{each("new", "needs-translation")}'> </target>"
  before = each("", "\r\n  <target/>", blank)
  expect edited(stop(before), translate()) == stop(
    "\r\n  <target state=\"translated\">A &amp; B </target>"
      + previous(if before.ends_with("</target>") { " " } else { "" })
  )
}

test "a blank original lends its translation no margins" {
  expect edited(file(unit(1, " ", "")), translate()).contains(">A &amp; B</target>")
}

test "a state keeps its value, whatever it holds" {
  after = edited(stop(`<target state='x-"a"&amp;&lt;'>Halt</target>`), translate())
  expect xliff.read(after).layouts[0].target.state == `x-"a"&<`
}

test "a comment replaces this program's earlier one, and nobody else's" {
  theirs = "<note from='ann'>Hi</note>"
  commented = edited(stop("<target/>{theirs} <note from='spread'>Old</note>"), :comment("<New>"))
  expect commented == stop("<target/>\r\n  <note from=\"spread\">&lt;New&gt;</note>{theirs}")
  expect edited(commented, :comment("<New>")) == commented
  expect edited(commented, translate())
    == stop("<target state=\"translated\">A &amp; B </target>{previous("")}{theirs}")
}

test "the replaced translation reads back, until someone edits the new one" {
  once = edited(stop("<target>Halt</target>"), translate())
  twice = edited(once, :translate(parse("Ende"), false))
  expect xliff.read(once).sentences[0].predecessor() == predecessor("Halt")
  expect xliff.read(twice).sentences[0].predecessor() == predecessor("A & B")
    and twice.contains(previous("Halt"))
  expect xliff.read(twice.replace("Ende", "Schluss")).sentences[0].predecessor() is none
}

test "only the edited units change" {
  text = file(unit(1, "A", "") + unit(2, "B", "b") + unit(3, "C", ""))
  edits = [Edit { position: 2, change: translate() }, Edit { position: 0, change: translate() }]
  expect rewrite(text, xliff.read(text).layouts, edits).replace(previous("").trim(), "")
    == file(unit(1, "A", "A &amp; B") + unit(2, "B", "b") + unit(3, "C", "A &amp; B"))
  expect rewrite(text, xliff.read(text).layouts, []) == text
}

test "new elements get the file's prefix" {
  start = "<x:xliff version='1.2'><x:file><x:trans-unit id='1'><x:source>A</x:source>"
  end = "</x:trans-unit></x:file></x:xliff>"
  expect edited(start + end, :comment("Hi")) == "{start}<x:note from=\"spread\">Hi</x:note>{end}"
  version = previous("").trim().replace("<", "<x:").replace("<x:/", "</x:")
  expect edited(start + end, translate())
    == "{start}<x:target state=\"translated\">A &amp; B</x:target>{version}{end}"
}

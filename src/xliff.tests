import ./samples { file, sentence, split_unit, unit }

fn only_sentence(body: Str) -> Sentence {
  [only] = read(file(body)).sentences else panic("expected one sentence")
  only
}

fn stop(on_unit: Str = "", on_target: Str = "", after: Str = "") -> Text {
  "<trans-unit id='1' {on_unit}><source>Stop</source><target {on_target}>Halt</target>{after}</trans-unit>"
}

test "reads a sentence, and not the alternatives beside it" {
  expect only_sentence(stop(after: "<alt-trans><target state='final'>Ende</target></alt-trans>"))
    == Sentence { ..sentence("Stop", "Halt"), starts_document: true }
  expect only_sentence("<trans-unit id='1'><source>Stop</source></trans-unit>").translation == []
}

test "reads several documents, with or without a prefix" {
  text = """
    <x:xliff version="1.2">
      <x:file original="a" source-language="EN" target-language="de_CH"><x:body>
        <x:group><x:trans-unit id="1"><x:source>A</x:source></x:trans-unit></x:group>
        <x:trans-unit id="2"><x:source>B</x:source></x:trans-unit>
      </x:body></x:file>
      <x:file original="b" source-language="en">
        <x:body><x:trans-unit id="1"><x:source>C</x:source></x:trans-unit></x:body>
      </x:file>
    </x:xliff>
    """
  expect read(text).sentences.map(
    found => "{found.name()} {found.languages.source}>{found.languages.target} {found.starts_document}"
  ) == ["a#1 en>de-ch true", "a#2 en>de-ch false", "b#1 en> true"]
}

test "sees each kind of lock" {
  body = each(
    stop("translate='no'"),
    stop("mq:locked='locked'"),
    stop().replace("<source>", "<source locked='true'>"),
    stop(on_target: "locked='true'"),
    stop(after: "<sdl:seg-defs><sdl:seg locked='true'/></sdl:seg-defs>"),
    "<group translate='no'><group>{stop("translate='yes'")}</group></group>",
  )
  expect only_sentence(body).is_locked
}

test "on an element that doesn't hold the translation, only an editor's lock counts" {
  attribute = each("locked='true'", "translate='no'", "mtype='protected'")
  body = each(
    stop().replace("<source>", "<source {attribute}>"),
    stop(after: "<note {attribute}/>"),
    stop(after: "<alt-trans><target {attribute}/></alt-trans>"),
  )
  expect only_sentence(body).is_locked == (attribute == "locked='true'")
}

test "a lock on the root covers the whole file" {
  expect read(file(stop()).replace("<xliff ", "<xliff mq:locked='true' ")).sentences[0].is_locked
}

test "a lock covers only what it's on" {
  expect not only_sentence("<group translate='no'/>{stop("m:locked='false'")}").is_locked
}

test "sees each mark of a review" {
  phases = "<phase phase-name='p1' process-name='translation'/><phase phase-name='p2' process-name='Review'/>"
  reviewed = each(
    stop("approved='yes'"),
    stop("phase-name='p2'"),
    stop(on_target: "phase-name='p2'"),
    stop(on_target: "state='{each("signed-off", "final", "x-reviewed")}'"),
  )
  expect only_sentence(phases + reviewed).is_reviewed

  unreviewed = stop("approved='no' phase-name='p1'", "state='needs-review-translation'")
  expect not only_sentence(phases + unreviewed).is_reviewed
}

test "a review mark around a unit counts for it, split or not" {
  inside = each(stop(), split_unit(1, "[1:Stop]", "<target>[1:Halt]</target>"))
  header = "<header><phase phase-name='p' process-name='review'/></header>"
  text = file("<group><bin-unit>{inside}</bin-unit></group>").replace("<body>", "{header}<body>")
  element = each("xliff", "file", "body", "group", "bin-unit")
  marks = ["approved='yes'", "state='final'", "phase-name='p'"]
  mark = each(marks[..] + ["approved='no'", "phase-name='q'", "mq:status='Proofread'"])
  expect read(text.replace("<{element}", "<{element} {mark}")).sentences[0].is_reviewed
    == marks.has(mark)
}

test "a review mark covers only what it's on" {
  body = "{stop()}<group approved='yes'><group/>{stop("approved='no'")}</group>{stop()}"
  expect read(file(body)).sentences.map(found => found.is_reviewed) == [false, true, false]
}

test "a state or a unit's status, with any prefix, marks a review just when it names one" {
  states = ["signed-off", "final", "x-reviewed", "x-approved", "x-proofread"]
  statuses = ["Proofread", "Reviewer1Confirmed"]
  state = each(states[..] + ["translated", "needs-review-translation", "x-rejected"])
  status = each(statuses[..] + ["ManuallyConfirmed", "Rejected", ""])
  attribute = each("status", "mq:status", "ns1:status", "mq:oldstatus", "status:of")
  found = only_sentence(stop("m:status='Edited' {attribute}='{status}'", "state='{state}'"))
  is_status = attribute is not "mq:oldstatus" | "status:of"
  expect found.is_reviewed == (states.has(state) or (is_status and statuses.has(status)))
}

table ProcessWord | text: Str      | means_review: Bool {
  review          | "Review"       | true
  reviewer        | "Reviewer"     | true
  proofreading    | "Proofreading" | true
  preview         | "Preview"      | false
  previews        | "Previews"     | false
  layout          | "DTP"          | false
  group           | "Group"        | false
}

test "a phase is a review just when one of its words says so" {
  words = [each(ProcessWord.all), each(ProcessWord.all)]
  name = words.map(word => word.text).join(each(" ", "-", "_", ""))
  is_spaced = name.size > words.sum(word => word.text.size)

  // Words that are run together are told apart only by their capitals.
  process = if is_spaced { each(name, name.lower_ascii(), name.upper_ascii()) } else { name }
  phase = "<phase phase-name='p' process-name='{process}'/>"
  expect only_sentence(phase + stop("phase-name='p'")).is_reviewed
    == words.any(word => word.means_review)
}

fn problem(text: Str) -> Text {
  _ = read(text) catch e { return e.message }
  "none"
}

test "refuses what it doesn't understand" {
  expect problem(each("<xliff version='2.0'/>", "<tmx version='1.2'/>"))
    == "this isn't an XLIFF 1.2 file"
  expect problem(file("<trans-unit/>")) == "this unit has no id"
  expect problem(file("<trans-unit id='1'/>")) == "this unit is empty"
  expect problem(file("<trans-unit id='1'><target/></trans-unit>")) == "expected <source>"
  expect problem(file(stop(after: "<target/>"))) == "this unit has a second <target>"
  expect problem(file(stop(after: "<seg-source/><seg-source/>")))
    == "this unit has a second <seg-source>"
}

test "a file that's cut short is refused, and other damage causes no panic" {
  var bytes =
    file(unit(1, `<g id="1">A-1</g> &amp; <bx id="2"/>`, "<![CDATA[2,5]]><!-- c -->")).into_bytes()
  position = each(0..bytes.size)
  if `<>/"`.get(each(0..=4)) is some(byte) {
    bytes[position] = byte
    _ = problem(bytes.utf8_lossy())
  } else {
    expect problem(bytes[..position].utf8_lossy()) != "none"
  }
}

type Language = de | fr
data Labels { on_file: Language?, on_targets: List<Language?> }

fn label(attribute: Str, language: Language?) -> Text {
  " {attribute}='{(language else return "").name.upper_ascii()}'"
}

test "a sentence is in its file's language, or else in that of its target or the first one" (
  documents: List<Labels>,
) {
  var text = "<xliff version='1.2'>", expected = List<Text>()
  for labels in documents {
    text.add("<file{label("target-language", labels.on_file)}>")
    for own in labels.on_targets {
      text.add(stop(on_target: label("xml:lang", own)))
      first = labels.on_targets.filter_map(other => other).first()
      expected.push((labels.on_file else own else first)?.name else "")
    }

    text.add("</file>")
  }

  expect read(text + "</xliff>").sentences.map(found => found.languages.target) == expected
}

table Wrapper | before: Str                 | after: Str | locks: Bool {
  bare        | ""                          | ""         | false
  bold        | `<g id="1">`                | "</g>"     | false
  unlocked    | `<g id="2" locked="false">` | "</g>"     | false
  after_icon  | `<x id="3" locked="true"/>` | ""         | false
  protected   | `<mrk mtype="protected">`   | "</mrk>"   | true
  locked      | `<g id="4" mq:locked="1">`  | "</g>"     | true
}

fn Wrapper.around(self, text: Str) -> Text { "{@before}{text}{@after}" }

test "tags lock a sentence just when all the words of its original or its translation are in locks" {
  (outer, first, second) = (each(Wrapper.all), each(Wrapper.all), each(Wrapper.all))
  text = outer.around("{first.around("Stop")} {second.around("now")}")
  body = if each(true, false) { unit(1, text, "Halt") } else { unit(1, "Stop now", text) }
  expect only_sentence(body).is_locked == (outer.locks or (first.locks and second.locks))
}

expect not only_sentence(unit(1, "Stop", Wrapper.protected.around(""))).is_locked

const namespace = "urn:oasis:names:tc:xliff:document:1.2"
const mixed = "this element has another namespace prefix than the root, which isn't supported"

test "a reviewed target with another prefix for XLIFF isn't passed over" {
  target = "<x:target xmlns:x='{namespace}' state='final'>Halt</x:target>"
  expect problem(file("<trans-unit id='1'><source>Stop</source>{target}</trans-unit>")) == mixed
}

test "whichever element has another prefix, the file is refused or all of it is read" {
  text = file(
    "<phase phase-name='p' process-name='review'/><group>{stop("phase-name='p'", after: "<note>Hi</note>")}</group>"
  )
  name = each("file", "body", "phase", "group", "trans-unit", "source", "target", "note")
  declared_on = each("<xliff", "<x:{name}")
  respelled = text
    .replace("<{name}", "<x:{name}")
    .replace("</{name}>", "</x:{name}>")
    .replace(declared_on, "{declared_on} xmlns:x='{namespace}'")
  if name is "body" | "group" | "note" {
    expect read(respelled).sentences == read(text).sentences
  } else {
    expect problem(respelled) == if name == "source" { "expected <source>" } else { mixed }
  }
}

test "a prefix stands for the namespace that the nearest element gives it" {
  declared = "<group xmlns:x='{namespace}'>"
  expect problem(file("{declared}</group>{stop(after: "<x:target/>")}")) == "none"
  expect problem(file("{declared}{stop("xmlns:x='urn:editor'", after: "<x:target/>")}</group>"))
    == "none"
  prefixed = "<x:xliff version='1.2' xmlns:x='{namespace}' xmlns='{namespace}'><file/></x:xliff>"
  expect problem(prefixed) == mixed
}

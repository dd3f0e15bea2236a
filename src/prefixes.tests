// Generated jobs that declare a namespace anywhere, and what their names mean after a run.
import ./runs { spread }
import ./samples { file, unit }
import ./xml_reader { Element }

// Returns the namespace of a name on the last of the `open` elements.
fn resolve(name: Str, open: [Element]) -> Text {
  (prefix, local) = name.cut(':')
  declaration: Text = if local is none { "xmlns" } else { "xmlns:{prefix}" }
  for element in reverse open {
    if element.attribute(declaration) is some(namespace) { return namespace }
  }

  if local is none { "" } else { "unbound" }
}

type Part = source | target | kept

// The namespaces of each element with an id in a unit, and of its p:mark, by its unit, part and id.
fn meanings(text: Str) -> Map<(Text, Part, Text), Text> {
  (opened, root) = xml_reader.open(text)
  var reader = opened, open: List<Element> = [root], found = Map<(Text, Part, Text), Text>()
  while not open.is_empty() {
    match reader.next() {
      :start(element) => open.push(element)
      :end(_) => {
        if open is [_, _, _, in_unit, side, ..] and open.last()?.attribute("id") is some(id) {
          element = open[open.size - 1]
          part = Part.from_name(side.name.replace("alt-trans", "kept")) else :source
          mark: Text = if element.attribute("p:mark") is none {
            ""
          } else {
            resolve("p:mark", open)
          }

          found[(Text(in_unit.attribute("id") else ""), part, Text(id))] =
            "{resolve(element.name, open)} {mark}"
        }

        _ = open.pop()
      }
      :text(_) => {}
    }
  }

  found
}

table Declaration | markup: Str {
  absent          | ""
  first           | " xmlns:p='urn:a&amp;'"
  second          | " xmlns:p='urn:b'"
  first_and_used  | " xmlns:p='urn:a&amp;' p:mark='1'"
  second_and_used | " xmlns:p='urn:b' p:mark='1'"
}

// What's declared on a <source>, <seg-source> or <target>, on a tag around its marks and on a mark.
data Around { side: Declaration, wrapper: Declaration, mark: Declaration, has_default: Bool }

fn Around.element(self, name: Str, inside: Str) -> Text {
  default = if @has_default { " xmlns='urn:oasis:names:tc:xliff:document:1.2'" } else { "" }
  "<{name} id='{name}'{@side.markup}{default}>{inside}</{name}>"
}

fn Around.marks(self, sentence: Str) -> Text {
  other = if @side == :absent { "" } else { "<x id='between' p:mark='1'/>" }
  "<g id='wrapper'{@wrapper.markup}><mrk id='mark' mtype='seg' mid='1'{@mark.markup}>{sentence}</mrk>"
    + "</g>{other}<mrk mtype='seg' mid='2'>Stop</mrk>"
}

table Tag   | markup: Str {
  attribute | "<x id='tag' p:mark='1'/>"
  element   | "<p:icon id='tag'/>"
  in_code   | "<ph><sub><g id='tag' p:mark='1'/></sub></ph>"
  closing   | "<bx rid='r'/><ex rid='r' id='tag' p:mark='1'/>"
  declaring | "<x id='tag' xmlns:p='urn:c' p:mark='1'/>"
}

type Target = translated | blank | missing
data Place { source: Around, target: Around, holds: Target, is_split: Bool }

// The sentence has a pair of tags and another tag, which she may move into the pair or out of it.
data Job {
  root: Declaration,
  pair: Declaration,
  tag: Tag,
  starts_inside: Bool,
  ends_inside: Bool,
  places: [Place; 2],
}

fn Job.sentence(self, words: Str, is_inside: Bool) -> Text {
  (inside, after) = if is_inside { (@tag.markup, "") } else { ("", @tag.markup) }
  "Now <g id='pair'{@pair.markup}>{words} {inside}</g>{after} please"
}

fn Place.unit(self, id: Int, original: Str, translation: Str) -> Text {
  source: Text = if @is_split {
    "<source/>" + @source.element("seg-source", @source.marks(original))
  } else {
    @source.element("source", original)
  }

  target: Text = match @holds {
    :translated => @target.element(
      "target",
      if @is_split { @target.marks(translation) } else { Text(translation) },
    )
    :blank => @target.element("target", "")
    :missing => ""
  }

  "<trans-unit id='{id}'>{source}{target}</trans-unit>"
}

// Her own file declares the prefix on its root.
fn Job.corrections(self, original: Str, words: Str) -> Text {
  corrected = @sentence(words, @ends_inside)
  hers = if @places[0].is_split {
    samples.split_unit(0, "[1:{original}]", "<target state='final'>[1:{corrected}]</target>")
  } else {
    unit(0, original, corrected, "final")
  }

  file(hers).replace("<xliff", "<xliff{Declaration.first.markup}")
}

fn check(job: Job) {
  original = job.sentence("close the cover", job.starts_inside)
  units =
    [0, 1].map(id => job.places[id].unit(id, original, job.sentence("Deckel", job.starts_inside)))
  text = file(units.join("")).replace("<xliff", "<xliff{job.root.markup}")
  before = meanings(text)
  if before.any((_, meaning) => meaning.contains("unbound")) { return }

  fixes = job.corrections(original, "Haube")
  outcome = spread(fixes, text)
  expect outcome.report.last() == "2 corrected"
  expect spread(fixes, outcome.text).report == ["2 already right"]

  var expected = copy before
  for (id, part, name), meaning in before {
    is_in_sentence = name is "pair" | "tag"
    if part == :target and is_in_sentence { expected[(id, :kept, name)] = meaning }
    if part == :source
        and not name.ends_with("source")
        and (is_in_sentence or not before.has((id, :target, "mark"))) {
      expected[(id, :target, name)] = meaning
    }
  }

  expect meanings(outcome.text) == expected
}

test "every name in a new or kept translation means what it did, as does any other" (job: Job) {
  check(job)
}

test "a mark that declares another namespace than its original's mark keeps its own" {
  source = Around { side: :first, wrapper: :absent, mark: :second_and_used, has_default: false }
  target = Around { ..source, mark: :first_and_used }
  place = Place { source, target, holds: :translated, is_split: true }
  check(Job {
    root: :absent,
    pair: :absent,
    tag: :attribute,
    starts_inside: false,
    ends_inside: false,
    places: [place; 2],
  })
}

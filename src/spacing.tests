// However an original is spaced, its repeats get what they would with single spaces.
import fnv
import ./content
import ./runs { doubtful, spread }
import ./samples { bolts, file, parse, predecessor, signed_off, tighten, unit }
import ./xliff

test "repeats are found however their originals are spaced" {
  hers = file(signed_off(1, tighten(2), "Mit 2 Nm festziehen."))
  first = spread(
    hers,
    file(
      bolts(1, 2)
        + unit(2, "Tighten the bolts to  5 Nm.", "Bolzen auf 5 Nm drehen.")
        + unit(3, "Tighten the bolts\n  to 8 Nm.", "Bolzen auf 8 Nm drehen.")
        + unit(4, "Tighten the bolts to 3\u{a0}Nm.", "Bolzen auf 3 Nm drehen.")
        + unit(5, "Tighten the bolts to 6\u{202f}Nm.", "Bolzen auf 6\u{202f}Nm drehen.")
        + unit(6, "Tighten the bolts to 4 Nm.\u{a0}", "Bolzen auf 4 Nm drehen.\u{a0}")
        + unit(7, "Tighten the bolts to 7Nm.", "Bolzen auf 7 Nm drehen.")
        + unit(8, `Tighten the <x id="1"/> bolts to 9 Nm.`, `Bolzen <x id="1"/> auf 9 Nm drehen.`)
    ),
  )
  doubt = doubtful(5, :wording, "Mit 6 Nm festziehen.")
  expect first.report == [
    "1: corrected: Mit 2 Nm festziehen.",
    "2: corrected: Mit 5 Nm festziehen.",
    "3: corrected: Mit 8 Nm festziehen.",
    "4: corrected: Mit 3 Nm festziehen.",
    doubt,
    "6: corrected: Mit 4 Nm festziehen.",
    "5 corrected, 1 doubtful",
  ]
  expect first.text.contains(">Mit 4 Nm festziehen.\u{a0}</target>")
  expect spread(hers, first.text).report == [doubt, "5 already right, 1 doubtful"]
}

table Space       | markup: Str {
  plain           | " "
  tab             | "\t"
  line            | "\n"
  carriage_return | "&#13;"
  no_break        | "\u{a0}"
  narrow          | "\u{202f}"
  thin            | "\u{2009}"
  ideographic     | "\u{3000}"
  in_cdata        | "<![CDATA[ ]]>"
}

data Run { first: Space, rest: List<Space> }

fn Run.markup(self) -> Text { @first.markup + @rest.map(space => space.markup).join("") }

// Each original takes runs from here in turn, for its start, each ~ and its end.
data Spacing { start: Run?, first: Run, rest: List<Run>, end: Run? }

fn Spacing.apply(self, layout: Str) -> Text {
  runs: List<Run> = [@first] + @rest
  var text: Text = @start?.markup() else ""
  for at, word in layout.split('~').list() {
    if at > 0 { text.add(runs[at % runs.size].markup()) }
    text.add(word)
  }

  text + (@end?.markup() else "")
}

// The original, its translation and her correction of that, if there is one.
const rows: List<(Text, Text, Text)> = [
  ("Step~1~of~the~whole~job", "Schritt 1", ""),
  ("Open~it", "Auf", "Öffnen"),
  (`Turn~<g id="1">the~knob</g>~to~-2~Nm.`, `<g id="1">Knopf</g>: -2`, `-2 <g id="1">am Knauf</g>`),
  ("Step~2~of~the~whole~job", "Schritt 2", ""),
  ("Open~it", "Auf", ""),
  (`Turn~<g id="2">the~knob</g>~to~X7~Nm.`, `<g id="2">Knopf</g>: X7`, ""),
  ("Open~it", "Auf", ""),
  ("Take~4~more~of~them~out.", "4 heraus", "Vier heraus"),
  ("Take~4~more~of~them~out.", "4 heraus", ""),
]

// Her copy is spaced differently from the job, and so are the job's sentences from each other.
fn report_for(spacings: [Spacing]) -> List<Text> {
  var units = "", corrected = ""
  for id, (original, translation, correction) in rows {
    units.add(unit(id, spacings[id % spacings.size].apply(original), translation))
    if correction.is_empty() { continue }
    corrected.add(unit(id, spacings[(id + 1) % spacings.size].apply(original), correction, "final"))
  }

  outcome = spread(file(corrected), file(units))
  expect outcome.text != file(units)
  outcome.report
}

test "a job's outcome doesn't depend on how its originals are spaced" (
  first: Spacing,
  second: Spacing,
  rest: List<Spacing>,
) {
  single = Spacing { start: none, first: Run { first: :plain, rest: [] }, rest: [], end: none }
  expected = report_for([single])
  expect expected.last() == "4 corrected, 3 doubtful"
  expect report_for([first, second] + rest) == expected
}

test "a missing space, a run on both sides of a tag, and a space in a number still differ" {
  (one, other) = each(
    ("to 7 Nm", "to 7Nm"),
    ("the <x/> bolts", "the  bolts"),
    ("the <b> bolts</b>", "the <b>bolts</b>"),
    ("2 100 mm", "2  100 mm"),
  )
  expect content.shape(parse(one)) != content.shape(parse(other))
}

test "what an earlier version wrote with a no-break space at an end is still known as its own" {
  written = each("Neu.\u{a0}", "\u{202f}Neu.", "<g id=\"1\">\u{a0} Neu.\u{a0}</g>")
  fingerprint = fnv.hash_64(
    written
      .replace(`<g id="1">`, "\u{0}<g id=1\u{1}>\u{0}")
      .replace("</g>", "\u{0}<g id=1\u{1}></>\u{0}")
  ).hex(16)
  previous =
    "<alt-trans origin='spread' extradata='{fingerprint}'><target>Alt.</target></alt-trans>"
  text = file(unit(1, "Stop.", " {written} ").replace("</target>", "</target>{previous}"))
  expect xliff.read(text).sentences[0].predecessor() == predecessor("Alt.")
}

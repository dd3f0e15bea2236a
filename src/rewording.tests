// Whole jobs that are run with --any-wording: the report, and what the file then holds.
import ./runs { Form, comment, doubtful, spread, translations_in }
import ./samples { file, split_unit, unit }

fn tighten(code: Str, torque: Str) -> Text { "Tighten the {code} bolts to {torque} Nm." }

fn fixed(code: Str, torque: Str) -> Text { "Die Schrauben {code} mit {torque} Nm anziehen." }

test "she runs the job as usual, then with the option, and then as usual again" {
  (x200, ab7) = (`<g id="1">X200</g>`, `<g id="2">AB-7</g>`)
  fixes = file(unit(1, tighten(x200, "2.5"), fixed(x200, "2,5"), "signed-off"))
  locked = unit(5, tighten("M5", "3"), "Teile M5 mit 3 Nm sichern.")
    .replace("<trans-unit", `<trans-unit translate="no"`)
  text = file(
    unit(1, tighten(x200, "2.5"), "Die {x200} Bolzen auf 2,5 Nm drehen.")
      + unit(2, tighten("M8", "4"), "Die M8 Bolzen auf 4 Nm drehen.")
      + unit(3, tighten(ab7, "12.75"), "Mit 12,75 Nm die Teile {ab7} festziehen.")
      + unit(4, tighten("M6", "9"), "Die M6 Bolzen auf 9\u{a0}Nm drehen.")
      + locked
      + unit(6, tighten("M4", "2"), "Teile M4 mit 2 Nm sichern.", "final")
  )
  right = [fixed(x200, "2,5"), fixed("M8", "4"), fixed(ab7, "12,75"), fixed("M6", "9")]
  before = translations_in(text)

  first = spread(fixes, text)
  expect first.report == [
    "1: corrected: {right[0]}",
    "2: corrected: {right[1]}",
    doubtful(3, :wording, right[2]),
    doubtful(4, :wording, right[3]),
    "5: locked",
    "6: reviewed separately",
    "2 corrected, 1 locked, 1 reviewed separately, 2 doubtful",
  ]
  expect first.translations == right[..2] + before[2..]

  second = spread(fixes, first.text, any_wording: true)
  expect second.report == [
    "3: corrected: {right[2]}",
    "4: corrected: {right[3]}",
    "5: locked",
    "6: reviewed separately",
    "2 corrected, 2 already right, 1 locked, 1 reviewed separately",
  ]
  expect second.translations == right[..] + before[4..]
  expect second.text == spread(fixes, text, any_wording: true).text
    and not second.text.contains("<note")

  third = spread(fixes, second.text)
  expect third.report
    == ["5: locked", "6: reviewed separately", "4 already right, 1 locked, 1 reviewed separately"]
  expect third.text == second.text
}

test "another reason for doubt is the one that's given" {
  fixes = file(
    unit(1, "Copy 5 files to the disk.", "Skopiuj 5 plików na dysk.", "signed-off"),
    language: "pl",
  )
  text = file(
    unit(1, "Copy 5 files to the disk.", "Kopiuj 5 zbiorów na dysk.")
      + unit(2, "Copy 7 files to the disk.", "Przegraj 7 dokumentów na dysk.")
      + unit(3, "Copy 2 files to the disk.", "Przegraj 2 dokumenty na dysk.")
      + unit(
        4,
        `Copy 8 <g id="1">files</g> to the disk.`,
        `Przegraj 8 <g id="1">dokumentów</g> na dysk.`,
      ),
    language: "pl",
  )
  outcome = spread(fixes, text, any_wording: true)
  expect outcome.report == [
    "1: corrected: Skopiuj 5 plików na dysk.",
    "2: corrected: Skopiuj 7 plików na dysk.",
    doubtful(3, :word_form, "Skopiuj 2 plików na dysk."),
    doubtful(4, :tags),
    "2 corrected, 2 doubtful",
  ]
  expect outcome.translations[2..] == translations_in(text)[2..]
}

fn wait(minutes: Int) -> Text { "Wait {minutes} minutes before you restart." }

fn warten(minutes: Int) -> Text { "Vor dem Neustart {minutes} Minuten warten." }

fn entry(mid: Int, conf: Str) -> Text { "<sdl:seg id='{mid}' conf='{conf}'/>" }

test "a segment that she corrected in the job replaces wordings that tie" {
  hers = split_unit(
    1,
    "[1:{wait(5)}] [2:Then open the main valve.]",
    "<target>[1:{warten(5)}] [2:Dann das Hauptventil öffnen.]</target>"
      + entry(1, "ApprovedTranslation")
      + entry(2, "Translated"),
  )
  entries = entry(3, "Translated") + entry(4, each("Translated", "Draft"))
  repeat = split_unit(
    2,
    "[3:The pump is still hot.] [4:{wait(10)}]",
    "<target>[3:Die Pumpe ist noch heiß.] [4:Warte 10 Minuten bis zum Start.]</target>{entries}",
  )
  text = file(hers + repeat + unit(3, wait(20), "Erst nach 20 Minuten neu starten."))

  outcome = spread(text, text, any_wording: true)
  expect outcome.report == [
    "2/4: corrected: {warten(10)}",
    "3: corrected: {warten(20)}",
    "2 corrected, 1 already right",
  ]
  expect outcome.translations == translations_in(text)[..3] + [warten(10), warten(20)]
  expect outcome.text.contains(
    "<target>Warte 10 Minuten bis zum Start.</target></alt-trans>{entries}"
  )
  expect outcome.text.contains("<target>Erst nach 20 Minuten neu starten.</target></alt-trans>")
}

test "a group's review mark protects a repeat with the option too" {
  group = `<group approved="yes">`
  text = file(
    unit(1, wait(5), "Warte 5 Minuten.")
      + "{group}{unit(2, wait(6), "Erst nach 6 Minuten.")}</group>"
  )
  expect spread(
    file("{group}{unit(1, wait(5), warten(5))}</group>"),
    text,
    any_wording: true,
  ).report
    == ["1: corrected: {warten(5)}", "2: reviewed separately", "1 corrected, 1 reviewed separately"]
}

test "an approval does just the same with the option as without it" {
  fixes = file(unit(1, wait(5), warten(5), "signed-off"))
  text =
    file(unit(1, wait(5), warten(5)) + unit(2, wait(6), "Warte 6 Minuten.") + unit(3, wait(7), ""))
  outcome = spread(fixes, text, any_wording: true)
  expect outcome.translations == [warten(5), "Warte 6 Minuten.", warten(7)]
  expect outcome == spread(fixes, text)
}

const close = "Close the cover before you start."

fn footnote(text: Str) -> Text { "<ph id=\"1\"><sub>{text}</sub></ph>" }

fn link(language: Str, text: Str) -> Text {
  "<bpt id=\"1\">url=/{language}/help</bpt>{text}<ept id=\"1\">/url</ept>"
}

fn would_lose(id: Int, suggestion: Str) -> Text {
  reason = "this sentence's translation has a tag that would be lost"
  "{id}: doubtful: {comment("1", reason, suggestion)}"
}

test "the option doesn't turn a footnote or a link back into English" {
  (form, risk) = (each(Form.all), footnote("Risk of injury."))
  text = file(
    form.sentence(1, close, `Deckel <x id="9"/>zu.`)
      + form.sentence(2, close + risk, "Deckel zu.{footnote("Verletzungsgefahr.")}")
      + form.sentence(3, link("en", close), link("de", "Deckel zu."))
      + form.sentence(4, link("en", close), link("en", "Klappe zu."))
      + form.sentence(5, close, `Deckel <x id="9"/>zu.`)
      + form.sentence(6, close, `<mrk mtype="protected">Cover</mrk> zu.`)
  )
  outcome =
    spread(file(form.sentence(1, close, "Haube zu.", "signed-off")), text, any_wording: true)
  expect outcome.report == [
    "1: corrected: Haube zu.",
    would_lose(2, "Haube zu.{risk}"),
    would_lose(3, link("en", "Haube zu.")),
    "4: corrected: {link("en", "Haube zu.")}",
    "5: corrected: Haube zu.",
    doubtful(6, :protected, "Haube zu."),
    "3 corrected, 3 doubtful",
  ]
  expect [1, 2, 5].all(at => outcome.translations[at] == translations_in(text)[at])
}

// A tag as an original has it, and as a translator may have changed it.
table Extra | english: Str                      | german: Str {
  note      | `<ph id="1"><sub>Risk</sub></ph>` | `<ph id="1"><sub>Gefahr</sub></ph>`
  picture   | `<x id="2" equiv-text="Stop"/>`   | `<x id="2" equiv-text="Halt"/>`
  pair      | `<g id="3" ctype="bold"></g>`     | `<g id="3" ctype="italic"></g>`
  start     | `<bpt id="4">/en</bpt>`           | `<bpt id="4">/de</bpt>`
  end       | `<ept id="4">en</ept>`            | `<ept id="4">de</ept>`
}

type Extras = List<(Extra, Bool)> where it.size <= 3

test "the option replaces a wording just if each of its tags is one of the original's" (
  in_original: [Bool; 5],
  in_translation: Extras,
  form: Form,
) {
  tags = Extra.all.filter(extra => in_original[Int(extra)]).map(extra => extra.english)
  own = in_translation.map(((extra, is_changed)) => if is_changed {
    extra.german
  } else {
    extra.english
  })

  (present, adapted) = ("Klappe zu.{own.join("")}", "Haube zu.{tags.join("")}")
  text =
    file(form.sentence(1, close, "Deckel zu.") + form.sentence(2, close + tags.join(""), present))
  outcome = spread(file(form.sentence(1, close, "Haube zu.", "final")), text, any_wording: true)
  if own.all(tag => tags.has(tag)) {
    expect outcome.translations[1] == adapted
  } else {
    expect outcome.translations[1] == present and outcome.report[1] == would_lose(2, adapted)
  }
}

import ./samples { file, parse, unit }

fn screws(id: Int, count: Int) -> Text {
  unit(id, "Tighten all {count} screws firmly.", "Alle {count} Schrauben drehen.")
}

// A corrected unit, with the translation that `screws` gave it kept beside the new one.
fn corrected(id: Int, count: Int, state: Str) -> Text {
  translation = "{count} anziehen."
  previous = "<alt-trans alttranstype=\"previous-version\" origin=\"spread\""
    + " extradata=\"{xliff.fingerprint(parse(translation))}\">"
    + "<target>Alle {count} Schrauben drehen.</target></alt-trans>"
  unit(id, "Tighten all {count} screws firmly.", translation, state)
    .replace("</target>", "</target>{previous}")
}

test "each file gets its own edits, and only reviewed sentences are corrections" {
  fix = unit(1, "Tighten all 4 screws firmly.", "4 anziehen.", "final")
  texts = [
    file(screws(1, 4)),
    file("", "empty"),
    file(unit(1, "Stop", "Halt") + screws(2, 6), "guide"),
  ]
  results = run(File { name: "fixes", text: file(fix + unit(9, "Stop", "Stopp")) }, [
    File { name: "a", text: texts[0] },
    File { name: "b", text: texts[1] },
    File { name: "c", text: texts[2] },
  ])
  expect results.report
    == "a: 1: corrected: 4 anziehen.\nc: 2: corrected: 6 anziehen.\n2 corrected\n"
  expect results.new_texts == [
    file(corrected(1, 4, "signed-off")),
    none,
    file(unit(1, "Stop", "Halt") + corrected(2, 6, "translated"), "guide"),
  ]
}

test "a file without a reviewed sentence has no corrections" {
  text = file(screws(1, 4))
  expect run(File { name: "a", text }, [File { name: "a", text }]) fails NoCorrections {}
}

// A file that names its language only on its targets.
fn in_language(language: Str, body: Str) -> Text {
  file(body, document: language)
    .replace(` target-language="de"`, "")
    .replace("<target ", "<target xml:lang='{language}' ")
}

test "a German correction isn't written into a French file" {
  german = in_language("de", unit(1, "Take it out again.", "Herausnehmen.", "final"))
  french = in_language("fr", unit(1, "Take it out again.", "Retirez-le."))
  files = [File { name: "de", text: german }, File { name: "fr", text: french }]
  expect run(files[0], files).new_texts == [none, none]
}

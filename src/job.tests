import ./samples { file, unit }

fn screws(id: Int, count: Int) -> Text {
  unit(id, "Tighten all {count} screws firmly.", "Alle {count} Schrauben drehen.")
}

test "each file gets its own edits, and only reviewed sentences are corrections" {
  fix = unit(1, "Tighten all 4 screws firmly.", "4 anziehen.", "final")
  texts = [
    file(screws(1, 4)),
    file("", "empty"),
    file(unit(1, "Stop", "Halt") + screws(2, 6), "guide"),
  ]
  results = run(File { name: "fixes", text: file(fix + unit(9, "Stop", "Stopp")) }, [
    File { name: "a", text: texts[0] },
    File { name: "b", text: texts[1] },
    File { name: "c", text: texts[2] },
  ])
  expect results.report
    == "a: 1: corrected: 4 anziehen.\nc: 2: corrected: 6 anziehen.\n2 corrected\n"
  expect results.new_texts == [
    file(unit(1, "Tighten all 4 screws firmly.", "4 anziehen.", "signed-off")),
    none,
    file(unit(1, "Stop", "Halt") + unit(2, "Tighten all 6 screws firmly.", "6 anziehen."), "guide"),
  ]
}

test "a file without a reviewed sentence has no corrections" {
  text = file(screws(1, 4))
  expect run(File { name: "a", text }, [File { name: "a", text }]) fails NoCorrections {}
}

// A reviewer signs off a sentence without changing it, perhaps in a copy that she took before other
// runs.
import ./runs { Form, doubtful, spread }
import ./samples { bolts, file, signed_off, tighten, unit, with_attribute }
import ./xliff
import ./content

test "an approval fills an untranslated repeat, and leaves other wordings alone" {
  approval = file(signed_off(4, tighten(9), "Mit 9 Nm festziehen."))
  first = spread(
    approval,
    file(
      bolts(1, 2)
        + bolts(2, 3)
        + bolts(3, 4)
        + unit(4, tighten(9), "Mit 9 Nm festziehen.")
        + "<trans-unit id=\"5\"><source>{tighten(6)}</source></trans-unit>"
    ),
  )
  doubts: List<Text> = [
    doubtful(1, :wording, "Mit 2 Nm festziehen.", hers: 4),
    doubtful(2, :wording, "Mit 3 Nm festziehen.", hers: 4),
    doubtful(3, :wording, "Mit 4 Nm festziehen.", hers: 4),
  ]
  expect first.report
    == doubts + ["5: corrected: Mit 6 Nm festziehen.", "1 corrected, 1 already right, 3 doubtful"]
  expect first.translations == [
    "Bolzen auf 2 Nm drehen.",
    "Bolzen auf 3 Nm drehen.",
    "Bolzen auf 4 Nm drehen.",
    "Mit 9 Nm festziehen.",
    "Mit 6 Nm festziehen.",
  ]
  expect spread(approval, first.text).report == doubts + ["2 already right, 3 doubtful"]
}

test "approving what an earlier run wrote doesn't replace the wording that it replaced" {
  earlier =
    spread(file(signed_off(1, tighten(2), "Mit 2 Nm festziehen.")), file(bolts(1, 2) + bolts(2, 3)))
  grown = earlier.text.replace("</body>", "{bolts(3, 4)}</body>")
  expect spread(file(signed_off(2, tighten(3), "Mit 3 Nm festziehen.")), grown).report
    == [doubtful(3, :wording, "Mit 4 Nm festziehen.", hers: 2), "2 already right, 1 doubtful"]
}

test "a new copy that's approved in the job itself replaces no wording" {
  hers = with_attribute(unit(1, tighten(2), tighten(2), "new"), "trans-unit", `approved="yes"`)
  expect spread(file(hers), file(hers + bolts(2, 3))).report
    == [doubtful(2, :wording, tighten(3)), "1 already right, 1 doubtful"]
}

const close = "Close the cover before you start."
const deckel = "Vor dem Start den Deckel schließen."
const haube = "Vor dem Start die Haube schließen."

fn signing_off(form: Form, id: Int, original: Str, translation: Str) -> Text {
  file(form.sentence(id, original, translation, "signed-off"))
}

// The ids start at 1.
fn covers(form: Form, translations: [Str]) -> Text {
  file(
    List.filled_by(translations.size, at => form.sentence(at + 1, close, translations[at])).join("")
  )
}

fn with_sentence(text: Str, sentence: Str) -> Text { text.replace("</body>", "{sentence}</body>") }

test "a sign-off in an older copy fills in, but doesn't undo another reviewer's correction" {
  form = each(Form.all)
  first =
    spread(signing_off(form, 1, close, haube), covers(form, [deckel, deckel, deckel, "Klappe zu."]))
  text = with_sentence(first.text, form.sentence(5, close, ""))
  second = spread(signing_off(form, 2, close, deckel), text, any_wording: each(false, true))
  expect second.translations == [haube, haube, haube, "Klappe zu.", deckel]
  expect second.report == [
    "1: reviewed separately",
    doubtful(2, :wording, deckel, hers: 2),
    doubtful(3, :wording, deckel, hers: 2),
    doubtful(4, :wording, deckel, hers: 2),
    "5: corrected: {deckel}",
    "1 corrected, 1 reviewed separately, 3 doubtful",
  ]
}

fn torque(form: Form, id: Int, separator: Str, state: Str = "translated") -> Text {
  form.sentence(id, "Tighten the bolts to {id}.5 Nm.", "Mit {id}{separator}5 Nm anziehen.", state)
}

// Sentence 4 wasn't in the first run, so it still reads as her copy does.
test "a sign-off doesn't undo a number's spelling" {
  (form, hers) = (each(Form.all), each(2, 4))
  before = file([1, 2, 3].map(id => torque(form, id, ".")).join(""))
  first = spread(file(torque(form, 1, ",", "final")), before)
  text = with_sentence(first.text, torque(form, 4, "."))
  second = spread(file(torque(form, hers, ".", "final")), text, any_wording: each(false, true))
  expect second.translations == runs.translations_in(text)
  expect second.report[1..3]
    == [2, 3].map(id => doubtful(id, :wording, "Mit {id}.5 Nm anziehen.", hers))
}

test "she goes back on purpose by editing and signing off her sentence in the job too" {
  form = each(Form.all)
  first = spread(signing_off(form, 1, close, haube), covers(form, [deckel; 4]))
  var units = first.text.split_text("</trans-unit>").map(part => Text(part))
  units[1] = units[1].replace(haube, deckel).replace("translated", "signed-off")
  second = spread(signing_off(form, 2, close, deckel), units.join("</trans-unit>"))
  expect second.translations == [haube, deckel, deckel, deckel]
  expect second.report.last() == "2 corrected, 1 already right, 1 reviewed separately"
}

test "she can go back on purpose to what a run had filled in" {
  first = spread(signing_off(:unit, 1, close, deckel), covers(:unit, [""; 4]))
  second = spread(signing_off(:unit, 2, close, haube), first.text)
  var units = second.text.split_text("</trans-unit>").map(part => Text(part))
  units[2] = units[2].replace(haube, deckel).replace("translated", "signed-off")
  third =
    spread(signing_off(:unit, 3, close, deckel), units.join("</trans-unit>"), any_wording: true)
  expect third.translations == [deckel, haube, deckel, deckel]
}

test "an outdated approval fills in her own sentence, and still undoes nothing on a second run" {
  form = each(Form.all)
  first = spread(signing_off(form, 1, close, haube), covers(form, [deckel; 4]))
  var units = first.text.split_text("</trans-unit>").map(part => Text(part))
  units[1] = units[1].replace(haube, each("", close)).replace("translated", "new")
  second =
    spread(signing_off(form, 2, close, deckel), units.join("</trans-unit>"), each(false, true))
  expect second.translations == [haube, deckel, haube, haube]
}

test "an outdated approval competes, and lends no wording to a correction that agrees" {
  text =
    spread(signing_off(:unit, 1, close, haube), covers(:unit, [deckel, deckel, deckel, "Zu."])).text
  approval = unit(2, close, deckel, "final")
  rival = file(approval + unit(4, close, "Klappe zu.", "final"))
  expect spread(rival, text).report[2].starts_with("3: competing")

  agreeing = file(approval + unit(4, close, deckel, "final"))
  expect spread(agreeing, text).translations == [haube, haube, haube, deckel]
  expect spread(agreeing, text, any_wording: true).translations == [haube, haube, deckel, deckel]
}

fn delete(count: Int) -> Text { "Delete {count} file(s) right now." }

fn files(id: Int, count: Int, words: Str, state: Str = "translated") -> Text {
  unit(id, delete(count), "{count} {words}", state)
}

fn entfernen(count: Int) -> Text { "Jetzt {count} Files entfernen." }

fn loeschen(count: Int) -> Text { "Jetzt {count} Dateien löschen." }

test "an outdated approval doubts the plural in its sentence's wording, or with the option in any" {
  verwerfen = "Sofort 1 Datei verwerfen."
  text = file(
    unit(1, delete(5), entfernen(5))
      + unit(2, delete(6), entfernen(6))
      + unit(3, delete(7), entfernen(7))
      + unit(4, delete(1), loeschen(1))
      + unit(5, delete(1), verwerfen)
  )
  first = spread(file(signed_off(1, delete(5), loeschen(5))), text)
  expect first.report == [
    "1: corrected: {loeschen(5)}",
    "2: corrected: {loeschen(6)}",
    "3: corrected: {loeschen(7)}",
    doubtful(5, :wording, loeschen(1)),
    "3 corrected, 1 already right, 1 doubtful",
  ]
  expect first.translations == [loeschen(5), loeschen(6), loeschen(7), loeschen(1), verwerfen]

  var latest = copy first.text
  for any_wording in [false, true] {
    later = spread(file(signed_off(2, delete(6), entfernen(6))), latest, any_wording)
    expect later.report == [
      "1: reviewed separately",
      doubtful(2, :wording, entfernen(6), hers: 2),
      doubtful(3, :wording, entfernen(7), hers: 2),
      doubtful(4, :word_form, entfernen(1), hers: 2),
      doubtful(5, if any_wording { :word_form } else { :wording }, entfernen(1), hers: 2),
      "1 reviewed separately, 4 doubtful",
    ]
    expect later.translations == first.translations
    latest = later.text
  }
}

test "a doubt of the plural comes first, unless another outdated approval has that plural" {
  before = file(files(1, 5, "alt") + files(2, 6, "alt") + files(3, 1, "alt") + files(4, 1, "alt"))
  first = spread(file(files(1, 5, "neu", "final") + files(3, 1, "neu", "final")), before)
  text = with_sentence(first.text, files(5, 1, "neu") + files(6, 1, "anders"))
  many = files(2, 6, "alt", "final")
  expect spread(file(many), text).report[4..6]
    == [doubtful(5, :word_form, "1 alt", hers: 2), doubtful(6, :wording, "1 alt", hers: 2)]
  expect spread(file(many), text, any_wording: true).report[5]
    == doubtful(6, :word_form, "1 alt", hers: 2)
  expect spread(file(many + files(4, 1, "alt", "final")), text).report[4]
    == doubtful(5, :wording, "1 alt", hers: 4)
}

// `english` is a copy of the original, which the job starts with as a new one.
table Wording | text: Str {
  point       | "Mit #.5 Nm anziehen."
  comma       | "Mit #,5 Nm anziehen."
  other       | "Auf #,5 Nm drehen."
  english     | "Tighten the bolts to #.5 Nm."
}

fn Wording.sentence(self, form: Form, id: Int, state: Str) -> Text {
  original = Wording.english.text.replace("#", "{id}")
  form.sentence(id, original, @text.replace("#", "{id}"), state)
}

data Run { correction: Wording, any_wording: Bool }
type Runs = List<Run> where 1 <= it.size <= 3

// She signs off the sentence at `id` just as it stands in `her_copy`.
fn check_sign_off(form: Form, her_copy: Str, id: Size, text: Str, any_wording: Bool) {
  (hers, job) = (xliff.read(her_copy).sentences[id], xliff.read(text).sentences)
  fixes = signing_off(form, id, content.display(hers.original), content.display(hers.translation))
  after = spread(fixes, text, any_wording).translations
  is_outdated = hers.translation != job[id].translation
  for at, sentence in job {
    if sentence.is_new_copy { continue }
    if is_outdated or sentence.is_from_run() {
      expect after[at] == content.display(sentence.translation)
    }
  }
}

// Each run corrects another of the first three sentences, so the last two are never reviewed.
test "whenever her copy was taken, signing it off changes nothing that a run wrote" (
  form: Form,
  wordings: [Wording; 5],
  history: Runs,
  any_wording: Bool,
) {
  sentences = List.filled_by(5, id => {
    wordings[id].sentence(form, id, if wordings[id] == :english { "new" } else { "translated" })
  })

  var copies: List<Text> = [file(sentences.join(""))]
  for id, run in history {
    fixes = file(run.correction.sentence(form, id, "final"))
    copies.push(spread(fixes, copies[id], run.any_wording).text)
  }

  for her_copy in copies {
    for id in 3..5 {
      check_sign_off(form, her_copy, id, copies[history.size], any_wording)
    }
  }
}

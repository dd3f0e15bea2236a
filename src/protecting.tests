// Whole jobs whose sentences have protected words or locked tags.
import ./runs { Form, spread }
import ./samples { file }

fn bold(text: Str) -> Text { "<g id=\"1\">{text}</g>" }

fn protected(text: Str) -> Text { "<mrk mtype=\"protected\">{text}</mrk>" }

fn untranslatable(text: Str) -> Text { "<g id=\"1\" translate=\"no\">{text}</g>" }

fn click(button: Str) -> Text { "Click {button} to keep your work." }

fn klicken(button: Str) -> Text { "Zum Sichern auf {button} klicken." }

fn would_change(id: Int, suggestion: Str) -> Text {
  "{id}: doubtful: The correction of manual#1 wasn't applied, because the correction would change"
    + " protected words. Suggested: “{suggestion}”"
}

test "a repeat whose protected words would change is doubtful" {
  form = each(Form.all)
  (save, speichern) = (protected("Save"), protected("Speichern"))
  fixes = file(form.sentence(1, click(bold("Save")), klicken(bold("Speichern")), "signed-off"))
  text = file(
    form.sentence(1, click(bold("Save")), klicken(bold("Save")))
      + form.sentence(2, click(save), klicken(save))
      + form.sentence(3, click(untranslatable("Save")), klicken(untranslatable("Save")))
      + form.sentence(4, click(save), "")
      + form.sentence(5, click(save), klicken(speichern))
      + form.sentence(6, click(save), "Mit {save} sichern.")
  )
  outcome = spread(fixes, text)
  expect outcome.translations[1..] == runs.translations_in(text)[1..]
  expect outcome.report == [
    "1: corrected: {klicken(bold("Speichern"))}",
    would_change(2, klicken(speichern)),
    would_change(3, klicken(untranslatable("Speichern"))),
    would_change(4, klicken(speichern)),
    runs.doubtful(6, :wording, klicken(speichern)),
    "1 corrected, 1 already right, 4 doubtful",
  ]
}

fn pump(form: Form, id: Int, button: Str, verb: Str, state: Str = "translated") -> Text {
  form.sentence(id, "Press {button} to run the pump.", "Mit {button} {verb}.", state)
}

test "a correction that leaves the protected words alone is written" {
  form = each(Form.all)
  text =
    file(pump(form, 1, bold("Start"), "anwerfen") + pump(form, 2, protected("Start"), "anwerfen"))
  expect spread(file(pump(form, 1, bold("Start"), "einschalten", "final")), text).translations[1]
    == "Mit {protected("Start")} einschalten."
}

test "her own sentence gets what she wrote, even in protected words" {
  (form, save, speichern) = (each(Form.all), protected("Save"), protected("Speichern"))
  fixes = file(form.sentence(1, click(save), klicken(speichern), "final"))
  expect spread(fixes, file(form.sentence(1, click(save), klicken(save)))).translations
    == [klicken(speichern)]
}

test "a locked tag in a kept translation locks nothing" {
  (form, key) = (each(Form.all), `<ph id="1" locked="true">K</ph>`)
  var text = file([0, 1, 2, 3].map(id => pump(form, id, key, "starten")).join(""))
  for id, verb in ["einschalten", "anwerfen", "anfahren"] {
    outcome = spread(file(pump(form, id, key, verb, "final")), text)
    expect outcome.report[id..4].all(line => line.ends_with(": corrected: Mit {key} {verb}."))
    text = outcome.text
  }
}

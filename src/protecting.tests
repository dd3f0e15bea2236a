// Whole jobs whose sentences have protected words or locked tags.
import ./runs { Correction, Form, comment, spread }
import ./samples { file, screws, unit }
import ./xliff

test "a sentence that's marked as protected text is left alone" {
  hers = Correction { original: screws, earlier: "Alt.", corrected: "Neu." }
  start = each(`<mrk mtype="protected">`, `<mrk mtype="seg" mq:locked="true">`)
  expect hers.gives("{start}{screws}</mrk>", "{start}Alt.</mrk>") == "(locked)"
}

fn bold(text: Str) -> Text { "<g id=\"1\">{text}</g>" }

fn protected(text: Str) -> Text { "<mrk mtype=\"protected\">{text}</mrk>" }

fn untranslatable(text: Str) -> Text { "<g id=\"1\" translate=\"no\">{text}</g>" }

fn click(button: Str) -> Text { "Click {button} to keep your work." }

fn klicken(button: Str) -> Text { "Zum Sichern auf {button} klicken." }

fn would_change(id: Int, suggestion: Str) -> Text {
  "{id}: doubtful: {comment("1", "the correction would change protected words", suggestion)}"
}

test "a repeat whose protected words would change is doubtful" {
  form = each(Form.all)
  (save, speichern) = (protected("Save"), protected("Speichern"))
  fixes = file(form.sentence(1, click(bold("Save")), klicken(bold("Speichern")), "signed-off"))
  text = file(
    form.sentence(1, click(bold("Save")), klicken(bold("Save")))
      + form.sentence(2, click(save), klicken(save))
      + form.sentence(3, click(untranslatable("Save")), klicken(untranslatable("Save")))
      + form.sentence(4, click(save), "")
      + form.sentence(5, click(save), klicken(speichern))
      + form.sentence(6, click(save), "Mit {save} sichern.")
  )
  outcome = spread(fixes, text)
  expect outcome.translations[1..] == runs.translations_in(text)[1..]
  expect outcome.report == [
    "1: corrected: {klicken(bold("Speichern"))}",
    would_change(2, klicken(speichern)),
    would_change(3, klicken(untranslatable("Speichern"))),
    would_change(4, klicken(speichern)),
    runs.doubtful(6, :wording, klicken(speichern)),
    "1 corrected, 1 already right, 4 doubtful",
  ]
}

fn pump(form: Form, id: Int, button: Str, verb: Str, state: Str = "translated") -> Text {
  form.sentence(id, "Press {button} to run the pump.", "Mit {button} {verb}.", state)
}

test "a correction that leaves the protected words alone is written" {
  form = each(Form.all)
  text =
    file(pump(form, 1, bold("Start"), "anwerfen") + pump(form, 2, protected("Start"), "anwerfen"))
  expect spread(file(pump(form, 1, bold("Start"), "einschalten", "final")), text).translations[1]
    == "Mit {protected("Start")} einschalten."
}

test "her own sentence gets what she wrote, even in protected words" {
  (form, save, speichern) = (each(Form.all), protected("Save"), protected("Speichern"))
  fixes = file(form.sentence(1, click(save), klicken(speichern), "final"))
  expect spread(fixes, file(form.sentence(1, click(save), klicken(save)))).translations
    == [klicken(speichern)]
}

// Whether the repeat is doubtful for its protected words, where she made the same correction.
fn is_spared(original: Str, present: Str, corrected: Str) -> Bool {
  text = file(unit(1, original, "Alt.") + unit(2, original, present))
  outcome = spread(file(unit(1, original, corrected, "final")), text, any_wording: true)
  outcome.report[1] == would_change(2, corrected)
}

test "protected words that only the translation has aren't dropped" {
  expect is_spared(click("Save"), klicken(protected("Save")), klicken("Save"))
  expect not is_spared(click("Save"), klicken(protected("")), klicken("Save"))
}

test "a protected number keeps its spelling" {
  expect is_spared(click(protected("2.5")), klicken(protected("2.5")), klicken(protected("2,5")))
}

test "protected words may change places" {
  (save, open) = (protected("Save"), protected("Open"))
  expect not is_spared(
    click("{save}, {open}"),
    klicken("{save}, {open}"),
    klicken("{open}, {save}"),
  )
}

test "a lock without its partner protects the words on that side" {
  start = each(`<bx id="1" locked="true"/>`, `<it id="1" pos="open" translate="no"/>`)
  expect is_spared("Now go and click {start}Save", "Alt {start}Save", "Alt {start}Speichern")
  expect not is_spared("Now go and click {start}Save", "Alt {start}Save", "Neu {start}Save")

  end = each(`<ex id="1" locked="true"/>`, `<it id="1" pos="close" translate="no"/>`)
  expect is_spared("Save{end} is the button", "Save{end} alt", "Speichern{end} alt")
  expect not is_spared("Save{end} is the button", "Save{end} alt", "Save{end} neu")
}

test "a locked pair that overlaps another protects just what it encloses" {
  original = `Now <bx id="1" locked="true"/>Save<bx id="2"/> it<ex id="1"/> here<ex id="2"/> too`
  expect is_spared(original, "", original.replace("Save", "Speichern"))
  expect not is_spared(original, "", original.replace("here", "hier"))
}

test "protected words in a footnote stay" {
  note = each(
    "<ph id='1'><sub>{protected("#")}</sub></ph>",
    "<ph id='1' translate='no'><sub>#</sub></ph>",
    protected("<ph id='1'><sub>#</sub></ph>"),
  )
  (english, german) = (note.replace("#", "Risk"), note.replace("#", "Gefahr"))
  expect is_spared(click(english), "Mit {german}.", klicken(english))
  expect not is_spared(click(english), "Mit {english}.", klicken(english))
}

test "a locked tag in a kept translation locks nothing" {
  (form, key) = (each(Form.all), `<ph id="1" locked="true">K</ph>`)
  var text = file([0, 1, 2, 3].map(id => pump(form, id, key, "starten")).join(""))
  for id, verb in ["einschalten", "anwerfen", "anfahren"] {
    outcome = spread(file(pump(form, id, key, verb, "final")), text)
    expect outcome.report[id..4].all(line => line.ends_with(": corrected: Mit {key} {verb}."))
    text = outcome.text
  }
}

table Wrapper | before: Str                          | after: Str             | protects: Bool {
  plain       | `<g id="#">`                         | "</g>"                 | false
  unlocked    | `<g id="#" locked="false">`          | "</g>"                 | false
  mark        | `<mrk mtype="protected">`            | "</mrk>"               | true
  locked      | `<g id="#" sdl:locked="true">`       | "</g>"                 | true
  native      | `<bpt id="#" translate="no">b</bpt>` | `<ept id="#">/b</ept>` | true
}

type Word = save | speichern

// What a tag holds in the originals, in her correction, and in a repeat's translation that has it.
data Button { wrapper: Wrapper, original: Word, corrected: Word, present: Word? }

fn Wrapper.around(self, id: Int, word: Word) -> Text {
  "{@before}{word.name}{"s".repeat(id)}{@after}".replace("#", "{id}")
}

fn both(words: fn(Int) -> Text) -> Text { "Now {words(0)} and {words(1)} too." }

test "a repeat is written just if each of its protected words stays as it is" (
  buttons: [Button; 2],
  is_translated: Bool,
  form: Form,
) {
  her_original = both(id => Wrapper.plain.around(id, buttons[id].original))
  corrected = both(id => Wrapper.plain.around(id, buttons[id].corrected)).replace("Now", "Neu")
  original = both(id => buttons[id].wrapper.around(id, buttons[id].original))
  adapted = both(id => buttons[id].wrapper.around(id, buttons[id].corrected)).replace("Now", "Neu")
  translated = both(id => buttons[id].wrapper.around(id, buttons[id].present else return "ohne"))
  present: Text = if is_translated { translated } else { "" }

  fixes = file(form.sentence(1, her_original, corrected, "final"))
  text = file(form.sentence(1, her_original, "Alt.") + form.sentence(2, original, present))
  outcome = spread(fixes, text, any_wording: true)
  is_changed = buttons.any(button => {
    held = if is_translated { button.present else button.original } else { button.original }
    button.wrapper.protects and button.corrected != held
  })

  expect outcome.translations[1] == if is_changed { present } else { adapted }
  if is_changed { expect outcome.report[1] == would_change(2, adapted) }
}

test "whatever tags a sentence had, keeping its old translations never locks it" {
  tag = each(Wrapper.all).around(1, :save)
  held = each(tag, "<ph id='2'><sub>{tag}</sub></ph>", "<x id='2' locked='1'/>")
  version =
    "<alt-trans mid='{each("only", "gone")}' origin='spread'><target>{held}</target></alt-trans>"
  sentence = each(Form.all).sentence(1, "Stop", "Halt").replace("</target>", "</target>{version}")
  expect not xliff.read(file(sentence)).sentences[0].is_locked
}

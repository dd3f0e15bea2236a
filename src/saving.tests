// Generated files in every layout, compared byte for byte with what they should hold after a run.
import ./doubts { Doubt }
import ./runs { comment, run_twice }
import ./samples { parse }
import ./xliff

// A repeat is in the wording that she corrected, in another one or in hers, or is untranslated.
type Content = usual | different | right | unrelated | no_target | empty_target

table Mark     | on_group: Str     | on_unit: Str             | on_target: Str {
  locked_group | ` translate="no"` | ""                       | ""
  locked_unit  | ""                | ` mq:locked="locked"`    | ""
  locked_text  | ""                | ""                       | ` translate='no'`
  approved     | ""                | ` approved="yes"`        | ""
  done_group   | ` approved="yes"` | ""                       | ""
  proofread    | ""                | ""                       | ` phase-name="second"`
  in_editor    | ""                | ` mq:status="Proofread"` | ""
  own_state    | ""                | ""                       | ` state="x-approved"`
}

table Aside   | markup: Str {
  note        | "<@note from='ann'>Grüße &apos;&quot;</@note>"
  alternative | "<@alt-trans><@target state='final'>Ende</@target></@alt-trans>"
  comment     | "<!-- <@target>Nein</@target> -->"
  instruction | "<?editor </@trans-unit> ?>"
  extension   | "<mq:target locked='false'>5</mq:target>"
}

table Margin | markup: Str {
  space      | " "
  line       | "\n\t"
  escaped    | "&#13;"
}

type NotePlace = before_target | after_target | last

data Unit {
  content: Content,
  mark: Mark?,
  aside: Aside?,
  margin: Margin?,
  old_note: NotePlace?,
  is_in_cdata: Bool,
}

table Indent | text: Str {
  absent     | ""
  unix       | "\n  "
  windows    | "\r\n\t"
}

type Units = List<Unit> where it.size <= 5
data Sheet { units: Units, has_prefix: Bool, has_prolog: Bool, indent: Indent, lock: OuterLock? }
type OuterLock = root | document | body
type Sheets = List<Sheet> where it.size <= 3

type Effect = nothing | written | commented

fn Unit.effect(self, sheet: Sheet, any_wording: Bool) -> Effect {
  // A mark on the target isn't there if the target isn't.
  is_marked = @mark is some(mark) and (@content != :no_target or mark.on_target.is_empty())
  if is_marked or sheet.lock is not none { return :nothing }
  match @content {
    :usual | :no_target | :empty_target => :written
    :different => if any_wording { :written } else { :commented }
    :right | :unrelated => :nothing
  }
}

fn original(count: Int) -> Text { "Tighten all {count} screws firmly." }

fn corrected(count: Int) -> Text { "Schrauben & Muttern: {count}" }

fn escaped(text: Str) -> Text { text.replace("&", "&amp;") }

// What's in the <target> before the run.
fn Unit.present(self, count: Int) -> Text {
  text: Text = match @content {
    :usual | :unrelated => "Größe & Zahl: {count}"
    :different => "Anders: {count}"
    :right => corrected(count)
    :no_target | :empty_target => return ""
  }

  margin = @margin?.markup else ""
  "{margin}{if @is_in_cdata { "<![CDATA[{text}]]>" } else { escaped(text) }}{margin}"
}

// In this markup, @ stands for the file's prefix and ^ for its indent.
fn Unit.target(self, count: Int, effect: Effect) -> Text {
  start = "^<@target xml:lang='de'{@mark?.on_target else ""}"
  present = @present(count)
  if effect == :written {
    is_new = present.is_empty()
    margin = if is_new { "" } else { @margin?.markup else "" }
    return (if @content == :no_target { "^<@target" } else { start })
      + "{if is_new { ` state="translated"` } else { "" }}>"
      + "{margin}{escaped(corrected(count))}{margin}</@target>"
      + `^<@alt-trans alttranstype="previous-version" origin="spread"`
      + " extradata=\"{xliff.fingerprint(parse(corrected(count)))}\">"
      + "<@target>{present}</@target></@alt-trans>"
  }

  if @content == :no_target { return "" }
  if @content == :empty_target { return "{start}/>" }
  if effect == :nothing { return "{start}>{present}</@target>" }
  doubt = comment("0", Doubt.wording.reason(), escaped(corrected(count)))
  "{start}>{present}</@target>^<@note from=\"spread\">{doubt}</@note>"
}

fn Unit.markup(self, id: Int, count: Int, effect: Effect) -> Text {
  notes = NotePlace.all.map(place => {
    if @old_note == place and effect == :nothing { "^<@note from='spread'>Old</@note>" } else { "" }
  })

  source: Text = if @content == :unrelated {
    "Oil all {count} hinges well."
  } else {
    original(count)
  }

  "^<@group{@mark?.on_group else ""}><@trans-unit id='{id}'{@mark?.on_unit else ""}>"
    + "^<@source>{source}</@source>{notes[0]}{@target(count, effect)}{notes[1]}"
    + "^{@aside?.markup else ""}<!---->{notes[2]}^</@trans-unit></@group>"
}

fn Sheet.lock_on(self, element: OuterLock) -> Str {
  if @lock == element { ` translate="no"` } else { "" }
}

// Ids start again in each file, and no two sentences of the job have the same count.
fn Sheet.text(self, number: Int, is_after_run: Bool, any_wording: Bool = false) -> Text {
  var text: Text = if @has_prolog { "\u{feff}<?xml version='1.0' encoding='UTF-8'?>^" } else { "" }
  text.add("<@xliff version='1.2'{@lock_on(:root)}>^<@file original='{number}'")
  text.add(" source-language='en' target-language='de'{@lock_on(:document)}>^<@header>")
  text.add("<@phase phase-name='second' process-name='Proofreading'/></@header>")
  text.add("^<@body{@lock_on(:body)}>")
  for id, unit in @units {
    effect = if is_after_run { unit.effect(self, any_wording) } else { :nothing }
    text.add(unit.markup(id, 10 * (number + 1) + id, effect))
  }

  text.add("^</@body></@file></@xliff>^")
  text.replace("@", if @has_prefix { "x:" } else { "" }).replace("^", @indent.text)
}

// Her own sentence is in a file of its own, which comes last.
fn check_run(sheets: [Sheet], any_wording: Bool) {
  hers = samples.file(samples.unit(0, original(2), "Größe &amp; Zahl: 2"))
  fixes = samples.file(samples.unit(0, original(2), escaped(corrected(2)), "final"))
  before = List.filled_by(sheets.size, at => sheets[at].text(at, is_after_run: false))
  after = List.filled_by(sheets.size, at => sheets[at].text(at, is_after_run: true, any_wording))
  first = run_twice(fixes, before + [hers], any_wording).new_texts
  for at in 0..sheets.size {
    expect first[at] == if after[at] == before[at] { none } else { after[at] }
  }

  expect first[sheets.size] is not none
}

fn check(sheets: [Sheet]) {
  for any_wording in [false, true] { check_run(sheets, any_wording) }
}

test "each decision lands in its own unit and file, and no other byte changes" (sheets: Sheets) {
  check(sheets)
}

// Most of the units above are protected.
test "that holds where most units are edited" (sheets: Sheets) {
  check(sheets.map(sheet => {
    Sheet { ..sheet, lock: none, units: sheet.units.map(unit => Unit { ..unit, mark: none }) }
  }))
}

// Runs generated jobs twice over, once in split units and once with a unit for each sentence.
import ./corrections
import ./job { File }
import ./samples { file, marked }
import ./sentences { Sentence }
import ./xliff

table Phrase | english: Str {
  long       | "Now tighten every screw: #"
  bold       | `<g id="1">Now tighten every screw: # </g>`
  short      | "Open #"
  icon       | `<x id="2"/>`
}

type Wording = alt | anders | neu | english
type Status = no_entry | no_conf | draft | translated | approved | locked_entry | locked_mark

// Each run has its own corrections.
data Row { phrase: Phrase, wording: Wording?, status: Status, corrections: [Wording?; 3] }

type Rows = List<Row> where 1 <= it.size <= 3
type Target = plain | new | reversed | blank | missing
data Paragraph { rows: Rows, target: Target }
type Paragraphs = List<Paragraph> where it.size <= 4

fn Row.original(self, mid: Int) -> Text { @phrase.english.replace("#", "{mid + 2}") }

fn Row.translation(self, mid: Int, wording: Wording?) -> Text {
  word = wording else return ""
  if word == :english { return @original(mid) }
  @original(mid).replace("Now tighten every screw:", word.name).replace("Open", word.name)
}

fn Row.entry(self, mid: Int) -> Text {
  attributes = match @status {
    :no_entry | :locked_mark => return ""
    :no_conf => ""
    :draft => "conf='Draft'"
    :translated => "conf='Translated'"
    :approved => "conf='ApprovedSignOff'"
    :locked_entry => "conf='Draft' locked='true'"
  }

  "<sdl:seg id='{mid}' {attributes}/>"
}

fn Paragraph.present(self, mid: Int) -> Text {
  if @target is :blank | :missing { "" } else { @rows[mid].translation(mid, @rows[mid].wording) }
}

// Each mark is followed by text that would be a repeat, if it were anyone's.
fn Paragraph.marks(self, inside: fn(Int) -> Text, is_reversed: Bool = false) -> Text {
  var marks = List.filled_by(@rows.size, mid => {
    lock = if @rows[mid].status == :locked_mark { "protected" } else { "term" }
    marked("<mrk mtype='{lock}'>[{mid}:{inside(mid)}]</mrk> Open {mid}&#10;")
  })

  if is_reversed { marks.reverse() }
  "<g id='9'>{marks.join("")}</g>"
}

fn split_unit(id: Int, paragraph: Paragraph, target: Str, entries: Str) -> Text {
  originals = paragraph.marks(mid => paragraph.rows[mid].original(mid))
  "\n<trans-unit id='{id}'>\n <source/>\n <seg-source>{originals}</seg-source>{target}{entries}</trans-unit>"
}

fn Paragraph.split(self, id: Int) -> Text {
  marks = @marks(mid => @present(mid), is_reversed: @target == :reversed)
  target: Text = match @target {
    :plain | :reversed => "<target>{marks}</target>"
    :new => "<target state='new'>{marks}</target>"
    :blank => "<target> </target>"
    :missing => ""
  }

  split_unit(id, self, target, List.filled_by(@rows.size, mid => @rows[mid].entry(mid)).join(""))
}

fn unit(id: Str, original: Str, translation: Str, state: Str, lock: Str = "") -> Text {
  target = "<target state='{state}'>{translation}</target>"
  "<trans-unit id='{id}' {lock}><source>{original}</source>{target}</trans-unit>"
}

// The ids are what a report calls the segments.
fn Paragraph.unsplit(self, id: Int) -> Text {
  var units = ""
  for mid, row in @rows {
    is_new = @target == :new or row.status == :no_conf
    state = if is_new { "new" } else { "translated" }
    mark = match row.status {
      :approved => "approved='yes'"
      :locked_entry | :locked_mark => "translate='no'"
      else => ""
    }

    units.add(unit("{id}/{mid}", row.original(mid), @present(mid), state, mark))
  }

  units
}

// Returns a run's corrections, split and unsplit.
fn corrections_for(paragraphs: [Paragraph], run: Size) -> (Text, Text) {
  var split = "", unsplit = ""
  for id, paragraph in paragraphs {
    corrected = List.filled_by(paragraph.rows.size, mid => {
      paragraph.rows[mid].translation(mid, paragraph.rows[mid].corrections[run])
    })

    var entries = ""
    for mid, row in paragraph.rows {
      if corrected[mid].is_empty() { continue }
      entries.add("<sdl:seg id='{mid}' conf='ApprovedTranslation'/>")
      unsplit.add(unit("{id}/{mid}", row.original(mid), corrected[mid], "final"))
    }

    target = "<target>{paragraph.marks(mid => corrected[mid])}</target>"
    split.add(split_unit(id, paragraph, target, entries))
  }

  (file(split), file(unsplit))
}

// Returns the file's new text, and the report or why the run was refused.
fn try_run(fixes: Str, text: Str, any_wording: Bool) -> (Text, Text) {
  files = [File { name: "job", text }]
  results = job.run(File { name: "fixes", text: fixes }, files, any_wording) catch e {
    return (
      Text(text),
      match e {
        corrections.Rejected(rejected) => "{rejected}"
        job.NoCorrections(_) => "no corrections"
        job.Unreadable(bad) => panic("unreadable: {bad.error.message}")
      },
    )
  }

  (results.new_texts[0] else Text(text), results.report)
}

data Found { sentence: Sentence, comments: List<Text> }

fn found_in(text: Str) -> List<Found> {
  contents = xliff.read(text)
  List.filled_by(contents.sentences.size, at => {
    (sentence, layout) = (contents.sentences[at], contents.layouts[at])
    heading = layout.segment?.heading() else ""
    Found {
      sentence: Sentence { ..sentence, id: sentence.label(), mid: none },
      comments: layout.own_notes.map(note => text[note.from..note.to].replace(">{heading}", ">")),
    }
  })
}

// What each unit's target has outside its segments, or its <seg-source> until there's a target.
fn frames(text: Str) -> List<Text> {
  text.split_text("<trans-unit").list()[1..].map(unit => {
    has_target = unit.count("<g id='9'>") > 1
    inside = unit.split_text("<g id='9'>").list()[if has_target { 2 } else { 1 }]
    outside = inside.cut_text("&#10;</g>").0.split_text(`<mrk mtype="seg"`).map(part => {
      if part.starts_with(" mid") { part.cut_text("</mrk>").1 else "" } else { part }
    })

    outside.join("|")
  })
}

// `options` says which of the runs have --any-wording.
fn check_runs(paragraphs: [Paragraph], options: [Bool; 4]) {
  var split = file(List.filled_by(paragraphs.size, id => paragraphs[id].split(id)).join(""))
  var unsplit = file(List.filled_by(paragraphs.size, id => paragraphs[id].unsplit(id)).join(""))
  for run in 0..3 {
    (split_fixes, unsplit_fixes) = corrections_for(paragraphs, run)
    (new_split, split_report) = try_run(split_fixes, split, options[run])
    (new_unsplit, unsplit_report) = try_run(unsplit_fixes, unsplit, options[run])
    expect split_report == unsplit_report
    expect found_in(new_split) == found_in(new_unsplit)
    expect frames(new_split) == frames(split)
    expect try_run(split_fixes, new_split, options[run]).0 == new_split
    split = new_split
    unsplit = new_unsplit
  }

  // She may hand in the job itself.
  expect try_run(split, split, options[3]).1 == try_run(unsplit, unsplit, options[3]).1
}

fn check(paragraphs: [Paragraph], options: [Bool; 4]) {
  check_runs(paragraphs, [false; 4])
  check_runs(paragraphs, options)
}

test "segments get the same outcomes as units of their own, run after run" (
  paragraphs: Paragraphs,
  options: [Bool; 4],
) {
  check(paragraphs, options)
}

// Most of the jobs above are refused, since she corrects a sentence that's reviewed already.
test "that holds where each run has one correction" (
  paragraphs: Paragraphs,
  wordings: [Wording; 3],
  options: [Bool; 4],
) {
  var all = copy paragraphs, count = 0
  for edit paragraph in all {
    for edit row in paragraph.rows {
      row.corrections = [none; 3]
      if count < 3 and row.status != :approved {
        row.corrections[count] = wordings[count]
        count += 1
      }
    }
  }

  check(all, options)
}

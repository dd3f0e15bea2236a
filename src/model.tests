// Runs generated jobs from XLIFF to XLIFF, and compares them with a plain reading of the rules.
import ./content
import ./corrections
import ./inline
import ./job { File }
import ./samples
import ./xliff

table Phrase | english: Str               | is_short: Bool {
  long       | "Now tighten every screw:" | false
  short      | "Open"                     | true
}

table Value | text: Str {
  four      | "4"
  one       | "1"
  code      | "AB-7"
}

table Tags | before: Str                | after: Str {
  plain    | ""                         | ""
  bold     | `<g id="1">`               | "</g>"
  native   | `<bpt id="2">&lt;i></bpt>` | `<ept id="2">&lt;/i></ept>`
}

// `english` is a copy of the original, in a state that makes it a wording.
type Wording = alt | anders | neu | besser | english
type Status = open | locked | reviewed

data Row {
  phrase: Phrase,
  value: Value,
  tags: Tags,
  wording: Wording?,
  starts_as_copy: Bool,  // If it has no wording, its target is a new copy and not a blank.
  status: Status,
  correction: Wording?,
  is_in_second_file: Bool,
}

type Rows = List<Row> where it.size <= 12

fn Row.original(self) -> Text { "{@tags.before}{@phrase.english} {@value.text}{@tags.after}" }

fn Row.translation(self, wording: Wording?) -> Text {
  word = wording else return ""
  if word == :english { return @original() }
  "{@tags.before}{@value.text}: {word.name}{@tags.after}"
}

// A reviewed row has another state.
fn Row.is_new_copy(self) -> Bool {
  @starts_as_copy and @wording is none and @status != :reviewed
}

// What its target reads as, even if that doesn't count as a translation.
fn Row.text(self) -> Wording? {
  if @is_new_copy() { :english } else { @wording }
}

fn document(is_second: Bool) -> Str {
  if is_second { "second" } else { "first" }
}

fn job_file(rows: [Row], is_second: Bool) -> Text {
  var body = ""
  for id, row in rows {
    if row.is_in_second_file != is_second { continue }
    var state = if row.status == :reviewed { "final" } else { "translated" }
    if row.is_new_copy() {
      state = if id % 2 == 0 { "new" } else { "needs-translation" }
    }

    unit = samples.unit(id, row.original(), row.translation(row.text()), state)
    body.add(if row.status == :locked { "<group translate='no'>{unit}</group>" } else { unit })
  }

  samples.file(body, document(is_second))
}

fn corrections_file(rows: [Row]) -> Text {
  var documents = ""
  for id, row in rows {
    if row.correction is none { continue }
    unit = samples.unit(id, row.original(), row.translation(row.correction), "final")
    documents.add(samples.file(unit, document(row.is_in_second_file)))
  }

  documents.replace(`</xliff><xliff version="1.2">`, "")
}

fn run_on(rows: [Row], texts: [Text], any_wording: Bool) -> List<Text> {
  files = texts.map(text => File { name: "job", text })
  results = job.run(File { name: "corrections", text: corrections_file(rows) }, files, any_wording)
  [results.new_texts[0] else texts[0], results.new_texts[1] else texts[1]]
}

fn neighbor(rows: [Row], at: Int, step: Int) -> Phrase? {
  other = try rows.get(at + step)
  if other.is_in_second_file == rows[at].is_in_second_file { other.phrase } else { none }
}

fn reaches(rows: [Row], from: Int, to: Int) -> Bool {
  has_same_neighbors = [-1, 1].all(step => neighbor(rows, from, step) == neighbor(rows, to, step))
  rows[from].phrase == rows[to].phrase and (has_same_neighbors or not rows[to].phrase.is_short)
}

fn places(rows: [Row]) -> List<Int> { List.filled_by(rows.size, at => at) }

fn Row.is_approval(self) -> Bool { @status != :reviewed and @text() == @correction }

// The wording that the correction at `from` is meant to replace.
fn earlier_wording(rows: [Row], from: Int) -> Wording? {
  if rows[from].wording is some(wording) and wording != rows[from].correction { return wording }

  // She only approved it, and so replaced nothing.
  if rows[from].is_approval() { return none }

  voters = places(rows).filter(at => {
    row = rows[at]
    is_replaced_or_open = if row.correction is none {
      row.status != :reviewed
    } else {
      row.correction != row.wording
    }

    reaches(rows, from, at) and is_replaced_or_open
  })

  votes = voters.filter_map(at => rows[at].wording)
  try Wording.all.first_where(winner => Wording.all.all(other => {
    other == winner or votes.count(vote => vote == other) < votes.count(vote => vote == winner)
  }))
}

// Returns the wording that a sentence ends up with, and whether it gets a comment.
fn expected(rows: [Row], at: Int, any_wording: Bool) -> (Wording?, Bool) {
  row = rows[at]
  if row.status != :open { return (row.text(), false) }
  if row.correction is some(own) { return (own, false) }

  corrected = places(rows).filter(from => rows[from].correction is not none)
  reaching = corrected.filter(from => reaches(rows, from, at))
  if reaching.is_empty() {
    elsewhere = corrected.first_where(from => rows[from].phrase == row.phrase)
    return (row.text(), elsewhere is some(from) and rows[from].correction != row.text())
  }

  wanted = rows[reaching[0]].correction
  if reaching.any(from => rows[from].correction != wanted) { return (row.text(), true) }
  if row.wording is none or row.wording == wanted { return (wanted, false) }
  if any_wording and reaching.any(from => not rows[from].is_approval()) { return (wanted, false) }
  if reaching.any(from => earlier_wording(rows, from) == row.wording) { return (wanted, false) }
  (row.wording, true)
}

fn signed_off_where_written(text: Str) -> Text {
  text.split_text("<trans-unit")
    .map(unit => if unit.contains("<alt-trans") {
      unit.replace("translated", "final")
    } else {
      Text(unit)
    })
    .join("<trans-unit")
}

// Returns the files' new texts.
fn check_run(rows: [Row], before: [Text], any_wording: Bool) -> List<Text> {
  after = run_on(rows, before, any_wording)
  contents = after.map(text => xliff.read(text))
  sentences = contents[0].sentences + contents[1].sentences
  layouts = contents[0].layouts + contents[1].layouts
  earlier = before.flat_map(text => xliff.read(text).sentences)
  expect sentences.size == rows.size
  for at, row in rows {
    (wording, has_comment) = expected(rows, at, any_wording)
    expect inline.write(sentences[at].original) == row.original()
    expect inline.write(sentences[at].translation) == row.translation(wording)
    expect layouts[at].own_notes.size == if has_comment { 1 } else { 0 }
    if wording != row.text() {
      kept = sentences[at].predecessor() else panic("its old translation is kept")
      expect kept.identity == content.identity(earlier[at].translation)
      expect (kept.wording is none) == (row.wording is none)
      expect after[if row.is_in_second_file { 1 } else { 0 }].contains(
        ">{row.translation(row.text())}</target></alt-trans>"
      )
    }
  }

  // Whichever files an earlier run saved, the next one ends in the same place.
  expect run_on(rows, after, any_wording) == after
  expect run_on(rows, [after[0], before[1]], any_wording) == after
  expect run_on(rows, [before[0], after[1]], any_wording) == after

  // Signing off what the run wrote tells the next one nothing new, so it writes nothing.
  signed = after.map(text => signed_off_where_written(text))
  expect run_on(rows, signed, any_wording) == signed
  after
}

fn check(drawn: [Row]) {
  rows = drawn.sorted_by(row => row.is_in_second_file)
  before = [job_file(rows, false), job_file(rows, true)]
  if rows.all(row => row.correction is none) { return }
  if rows.any(
    row => row.status == :reviewed and row.correction is some(own) and own != row.wording
  ) {
    for any_wording in [false, true] {
      expect run_on(rows, before, any_wording) fails corrections.Rejected { .. }
    }

    return
  }

  usual = check_run(rows, before, any_wording: false)
  uniform = check_run(rows, before, any_wording: true)

  // A usual run makes no difference, before one with the option or after it.
  expect run_on(rows, usual, any_wording: true) == uniform
  expect run_on(rows, uniform, any_wording: false) == uniform
}

test "a job ends up as the model says" (rows: Rows) { check(rows) }

// Most of the rows above are protected or corrected, so these jobs have mostly open repeats.
test "a job with one or two corrections ends up as the model says" (
  rows: Rows,
  first: Row,
  second: Row?,
) {
  var all = rows.map(row => Row { ..row, status: :open, correction: none })
  all.insert(all.size / 2, Row { ..first, status: :open, correction: first.correction else :neu })
  if second is some(row) { all.push(row) }
  check(all)
}

fn long_row(wording: Wording?) -> Row {
  Row {
    phrase: :long,
    value: :four,
    tags: :plain,
    wording,
    starts_as_copy: false,
    status: :open,
    correction: none,
    is_in_second_file: false,
  }
}

// Drawn jobs seldom have enough repeats of a sentence that she corrected by hand.
test "every mix of wordings is guessed at as the model says" {
  by_hand = Row { ..long_row(:neu), status: :reviewed, correction: :neu }
  repeats = List.filled_by(3, _ => long_row(each(none, :alt, :anders, :neu)))
  last = Row { ..long_row(each(:alt, :anders, :neu)), correction: each(none, :neu) }
  check([by_hand] + repeats + [last])
}

test "a new copy has no say in the guess, before or after it's filled in" {
  new_copy = Row { ..long_row(none), starts_as_copy: true }
  by_hand = Row { ..long_row(:neu), status: :reviewed, correction: :neu }
  hers = each(by_hand, Row { ..new_copy, correction: each(:neu, :english) })
  repeats = List.filled_by(3, _ => each(new_copy, long_row(:alt), long_row(:english)))
  check([hers] + repeats)
}

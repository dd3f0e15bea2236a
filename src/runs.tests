// Helpers that run a whole job, whose sentences may be units or segments.
import ./content
import ./doubts { Doubt }
import ./job { File, Results }
import ./samples { file, unit }
import ./xliff

pub type Form = unit | segment

// A segment's mid is "only", which `spread` leaves out of the report, so both forms read alike.
pub fn Form.sentence(
  self,
  id: Int,
  original: Str,
  translation: Str,
  state: Str = "translated",
) -> Text {
  if self == :unit { return unit(id, original, translation, state) }
  target = "<target state=\"{state}\">[only:{translation}]</target>"
  samples.split_unit(id, "[only:{original}]", target)
}

// Returns the first run's results, and checks that a second run changes nothing.
pub fn run_twice(corrections: Str, texts: [Text], any_wording: Bool) -> Results {
  fixes = File { name: "fixes", text: corrections }
  first = job.run(fixes, texts.map(text => File { name: "job", text }), any_wording)
  saved = List.filled_by(texts.size, at => first.new_texts[at] else texts[at])
  second = job.run(fixes, saved.map(text => File { name: "job", text }), any_wording)
  expect second.new_texts.all(text => text is none)
  first
}

// What a job of one file holds after a run, and the report's lines without the file's name.
pub data Outcome { text: Text, report: List<Text>, translations: List<Text> }

pub fn translations_in(text: Str) -> List<Text> {
  xliff.read(text).sentences.map(found => content.display(found.translation))
}

pub fn spread(corrections: Str, text: Str, any_wording: Bool = false) -> Outcome {
  results = run_twice(corrections, [text], any_wording)
  after: Text = results.new_texts[0] else text
  lines = results.report.lines()
  expect results.report.ends_with("\n")
  expect lines[..lines.size - 1].all(line => line.starts_with("job: "))
  Outcome {
    text: after,
    report: lines.map(line => line.trim_prefix("job: ").replace("/only", "")),
    translations: translations_in(after),
  }
}

// The comment on a sentence that doubts the correction of the sentence with the label `hers`.
pub fn comment(hers: Str, reason: Str, suggestion: Str? = none) -> Text {
  because = "The correction of manual#{hers} wasn't applied, because {reason}."
  if suggestion is some(text) { "{because} Suggested: “{text}”" } else { because }
}

// The report's line for such a sentence.
pub fn doubtful(id: Int, doubt: Doubt, suggestion: Str? = none, hers: Int = 1) -> Text {
  "{id}: doubtful: {comment("{hers}", doubt.reason(), suggestion)}"
}

// She has replaced the `earlier` translation of `original`.
pub data Correction { original: Text, earlier: Text, corrected: Text, language: Text = "de" }

// Returns what's written into the repeat, or else in brackets why nothing is.
pub fn Correction.gives(self, original: Str, present: Str = "", state: Str = "translated") -> Text {
  outcome = spread(
    file(unit(1, @original, @corrected, "final"), language: @language),
    file(unit(1, @original, @earlier) + unit(2, original, present, state), language: @language),
  )
  line = outcome.report.first_where(line => line.starts_with("2: ")) else return "(unlisted)"
  if Doubt.all.first_where(doubt => line.contains(doubt.reason())) is some(doubt) {
    return "({doubt.name})"
  }

  if not line.starts_with("2: corrected") { return "({line.trim_prefix("2: ")})" }
  inside = xliff.read(outcome.text).layouts[1].target.inside
  outcome.text[inside.from..inside.to]
}

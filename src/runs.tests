// Helpers that run a job of one file, whose sentences may be units or segments.
import ./content
import ./doubts { Doubt }
import ./job { File }
import ./samples
import ./xliff

pub type Form = unit | segment

// A segment's mid is "only", which `spread` leaves out of the report, so both forms read alike.
pub fn Form.sentence(
  self,
  id: Int,
  original: Str,
  translation: Str,
  state: Str = "translated",
) -> Text {
  if self == :unit { return samples.unit(id, original, translation, state) }
  target = "<target state=\"{state}\">[only:{translation}]</target>"
  samples.split_unit(id, "[only:{original}]", target)
}

pub data Outcome { text: Text, report: List<Text>, translations: List<Text> }

pub fn translations_in(text: Str) -> List<Text> {
  xliff.read(text).sentences.map(found => content.display(found.translation))
}

// Also checks that a second run changes nothing.
pub fn spread(corrections: Str, text: Str, any_wording: Bool = false) -> Outcome {
  fixes = File { name: "fixes", text: corrections }
  results = job.run(fixes, [File { name: "job", text }], any_wording)
  after: Text = results.new_texts[0] else text
  expect job.run(fixes, [File { name: "job", text: after }], any_wording).new_texts[0] is none
  Outcome {
    text: after,
    report: results.report.lines().map(line => line.trim_prefix("job: ").replace("/only", "")),
    translations: translations_in(after),
  }
}

// The report's line for a sentence that doubts the correction of sentence `hers`.
pub fn doubtful(id: Int, doubt: Doubt, suggestion: Str? = none, hers: Int = 1) -> Text {
  comment = "The correction of manual#{hers} wasn't applied, because {doubt.reason}."
  line = "{id}: doubtful: {comment}"
  if suggestion is some(text) { "{line} Suggested: “{text}”" } else { line }
}

// One whole run, from the texts of the files to their new texts and the report.
import scan
import ./corrections
import ./messages { Report }
import ./planner { Step }
import ./rewriter { Change, Edit }
import ./sentences { Sentence }
import ./xliff { Contents, Layout }

pub data File { name: Str, text: Str }

pub data Unreadable { file: Text, error: scan.ParseError }
pub data NoCorrections {}

// `new_texts` has an item for each file, which is none if the file stays as it is.
pub data Results { new_texts: List<Text?>, report: Text }

fn File.read(self) -> Contents {
  xliff.read(@text) catch error { fail Unreadable { file: @name, error } }
}

// Only reviewed sentences count, so that she can hand in a whole file that she has worked in.
fn read_corrections(file: File) -> List<Sentence> {
  corrected = file.read().sentences.filter(sentence => sentence.is_reviewed)
  if corrected.is_empty() { fail NoCorrections {} }
  corrected
}

fn change_for(step: Step) -> Change? {
  if step.decision is :write(translation) { return :translate(translation, step.is_direct) }
  :comment(try messages.comment(step.decision))
}

pub fn run(corrections_file: File, files: [File]) -> Results {
  corrected = read_corrections(corrections_file)
  var job = List<Sentence>(), layouts = List<List<Layout>>()
  for file in files {
    contents = file.read()
    job.append(take contents.sentences)
    layouts.push(take contents.layouts)
  }

  plan = planner.plan(job, corrections.locate(corrected, job))
  var steps = plan[..]
  var new_texts = List<Text?>(), report = Report(), start = 0
  for index, file in files {
    end = start + layouts[index].size
    count = steps.partition_point(step => step.place < end)
    var edits = List<Edit>()
    for step in steps[..count] {
      report.add(file.name, job[step.place].id, step.decision)
      if change_for(step) is some(change) {
        edits.push(Edit { position: step.place - start, change })
      }
    }

    text = rewriter.rewrite(file.text, layouts[index], edits)
    new_texts.push(if text == file.text { none } else { text })
    steps = steps[count..]
    start = end
  }

  Results { new_texts, report: report.finish() }
}

// One whole run, from the texts of the files to their new texts and the report.
import scan
import ./corrections
import ./messages { Report }
import ./planner { Step }
import ./promises
import ./rewriter { Change, Edit }
import ./sentences { Sentence }
import ./xliff { Contents, Layout }

pub data File { name: Str, text: Str }

pub data Unreadable { file: Text, error: scan.ParseError }
pub data NoCorrections {}

// `new_texts` has an item for each file, which is none if the file stays as it is.
pub data Results { new_texts: List<Text?>, report: Text }

fn File.read(self) -> Contents {
  xliff.read(@text) catch error { fail Unreadable { file: @name, error } }
}

// Only reviewed sentences count, so that she can hand in a whole file that she has worked in.
fn read_corrections(file: File) -> List<Sentence> {
  claim if succeeds {
    xliff.read(file.text) returns contents
      and result == contents.sentences.filter(sentence => sentence.is_reviewed)
  }

  corrected = file.read().sentences.filter(sentence => sentence.is_reviewed)
  if corrected.is_empty() { fail NoCorrections {} }
  corrected
}

// The sentences of all the files in a row. Those of file `i` are from `starts[i]` to
// `starts[i + 1]`.
data Job { sentences: List<Sentence>, starts: List<Size>, layouts: List<List<Layout>> }

spec fn Job.holds(self, index: Int, contents: Contents) -> Bool {
  @starts[index] + contents.sentences.size == @starts[index + 1] <= @sentences.size
    and @sentences[@starts[index]..@starts[index + 1]] == contents.sentences
    and @layouts[index] == contents.layouts
    and contents.layouts.size == contents.sentences.size
}

fn Job.read(files: [File]) -> Job {
  claim if succeeds {
    result.layouts.size == files.size
      and result.starts.size == files.size + 1
      and result.starts[0] == 0
      and result.starts[files.size] == result.sentences.size
      and every index, file in files {
        xliff.read(file.text) returns contents and result.holds(index, contents)
      }
  }

  var job = Job { sentences: [], starts: [0], layouts: [] }
  for file in files {
    contents = file.read()
    job.sentences.append(take contents.sentences)
    job.starts.push(job.sentences.size)
    job.layouts.push(take contents.layouts)
  }

  job
}

spec fn is_in_order(steps: [Step]) -> Bool {
  every later in 0..steps.size {
    every earlier in 0..later { steps[earlier].place < steps[later].place }
  }
}

fn steps_between(steps: [Step], start: Size, end: Size) -> [Step] {
  proved require is_in_order(steps)

  claim is_in_order(result)
  claim every step in result { start <= step.place < end and steps.has(step) }
  claim every step in steps {
    if start <= step.place < end { result.has(step) }
  }

  earlier = steps[..steps.partition_point(step => step.place < end)]
  earlier[earlier.partition_point(step => step.place < start)..]
}

spec fn asks_for(step: Step, change: Change) -> Bool {
  match change {
    :translate(translation, signs_off) =>
      step.decision == :write(translation) and signs_off == step.is_direct
    :comment(text) => step.decision is :competing(_, _) | :doubtful(_, _, _)
      and messages.comment(step.decision) == text
  }
}

spec fn needs_edit(step: Step) -> Bool {
  step.decision is :write(_) | :competing(_, _) | :doubtful(_, _, _)
}

fn change_for(step: Step) -> Change? {
  claim if result is some(change) { asks_for(step, change) } else { not needs_edit(step) }

  if step.decision is :write(translation) { return :translate(translation, step.is_direct) }
  :comment(try messages.comment(step.decision))
}

// Returns the edits of the file whose sentences are from `start` to `end`.
fn edits_between(steps: [Step], start: Size, end: Size) -> List<Edit> {
  proved require is_in_order(steps)

  claim every step in steps {
    if start <= step.place < end and needs_edit(step) {
      any unit_edit in result {
        start + unit_edit.position == step.place and asks_for(step, unit_edit.change)
      }
    }
  }

  claim every unit_edit in result {
    start + unit_edit.position < end and any step in steps {
      start + unit_edit.position == step.place and asks_for(step, unit_edit.change)
    }
  }

  claim every later in 0..result.size {
    every earlier in 0..later { result[earlier].position < result[later].position }
  }

  var edits = List<Edit>()
  for step in steps_between(steps, start, end) {
    if change_for(step) is some(change) {
      edits.push(Edit { position: step.place - start, change })
    }
  }

  edits
}

// This is judged by what the file itself holds, and not by the plan or the job's numbering.
spec fn is_harmless(unit_edit: Edit, contents: Contents) -> Bool {
  contents.sentences.get(unit_edit.position) is some(sentence)
    and not sentence.is_locked
    and not sentence.is_reviewed
    and if unit_edit.change is :translate(written, signs_off) {
      not sentence.is_missplit and promises.is_fit_to_write(sentence, signs_off, written)
    }
}

pub fn run(corrections_file: File, files: [File], any_wording: Bool = false) -> Results {
  // No edit lands on a protected sentence, translates a missplit one or damages a sentence's
  // values, tags or protected words.
  claim before rewriter.rewrite(text, layouts, edits) {
    xliff.read(text) returns contents
      and layouts == contents.layouts
      and every unit_edit in edits { is_harmless(unit_edit, contents) }
  }

  // Each file's new text is its own old text, with the edits that the plan has for its sentences.
  claim if succeeds {
    result.new_texts.size == files.size
      and read_corrections(corrections_file) returns corrected
      and Job.read(files) returns job
      and corrections.locate(corrected, job.sentences, any_wording) returns located
      and every index, file in files {
        steps = planner.plan(job.sentences, located)
        edits = edits_between(steps, job.starts[index], job.starts[index + 1])
        (result.new_texts[index] else file.text)
          == rewriter.rewrite(file.text, job.layouts[index], edits)
      }
  }

  corrected = read_corrections(corrections_file)
  job = Job.read(files)
  steps = planner.plan(job.sentences, corrections.locate(corrected, job.sentences, any_wording))
  var new_texts = List<Text?>(), report = Report()
  for index, file in files {
    invariant new_texts.size == index and every done in 0..index {
      edits = edits_between(steps, job.starts[done], job.starts[done + 1])
      (new_texts[done] else files[done].text)
        == rewriter.rewrite(files[done].text, job.layouts[done], edits)
    }

    (start, end) = (job.starts[index], job.starts[index + 1])
    for step in steps_between(steps, start, end) {
      report.add(file.name, job.sentences[step.place].label(), step.decision)
    }

    text = rewriter.rewrite(file.text, job.layouts[index], edits_between(steps, start, end))
    new_texts.push(if text == file.text { none } else { text })
  }

  Results { new_texts, report: report.finish() }
}

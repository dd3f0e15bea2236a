// spread [--dry-run] [--any-wording] CORRECTIONS FILE...
//
// This is the only module that touches files. Everything is read and decided before the first save.
import cli
import io
import system
import ./corrections
import ./job

// Carries a reviewer's corrections to the repeats of each sentence, and updates the files in place.
// CORRECTIONS and each FILE are XLIFF 1.2. The corrections are the sentences in CORRECTIONS that
// are marked as reviewed, as by state="signed-off".
data Options {
  dry_run: Bool,      // print the report, but change no file
  any_wording: Bool,  // also correct the repeats that were translated or spaced differently
  corrections: cli.File,
  files: Files,
}

type Files = List<cli.File> where it.size > 0, "name at least one file"

Options is cli.Cli {
  dry_run as "-n --dry-run", corrections as "CORRECTIONS", files as "FILE"
}

const refused: u8 = 2
const unfinished: u8 = 3

data NamedTwice { file: Text }
data NotRegular { file: Text }
data Unfinished { error: io.Error }

// Its sentences would be counted twice, and it would be saved twice.
fn refuse_duplicates(files: [cli.File]) {
  var seen = Set<(Int, Int)>()
  for file in files {
    stat = io.stat(file.path()) else fail io.error(file.path(), :missing)
    if seen.has((stat.device, stat.inode)) { fail NamedTwice { file: file.text() } }
    seen.add((stat.device, stat.inode))
  }
}

// A pipe or a device can be read, but not replaced.
fn refuse_unsavable(files: [cli.File]) {
  claim if succeeds {
    every file in files {
      any io.stat(path) returned found { path == file.path() and found?.kind == :file }
    }
  }

  for file in files {
    stat = io.stat(file.path()) else fail io.error(file.path(), :missing)
    if stat.kind == :folder { fail io.error(file.path(), :is_folder) }
    if stat.kind != :file { fail NotRegular { file: file.text() } }
  }
}

fn save(file: cli.File, old_text: Str, new_text: Str?) {
  claim never uses files except [io.sync_parent, io.update]
  claim before io.update(path, _, _, _) { path == file.path() and new_text is not none }
  claim if succeeds and new_text is not none { io.update returned _ }

  // An interrupted run may have replaced the file without making that last.
  text = new_text else return io.sync_parent(file.path())

  io.update(file.path(), current => {
    claim if succeeds { current == old_text.bytes and result == text.bytes }

    // Someone may have locked or edited a sentence since the file was read.
    if current != old_text.bytes { fail io.error(file.path(), :changed) }
    copy text.bytes
  })
}

fn spread(options: Options) {
  claim if options.dry_run { save never called }
  claim never uses files except [files.read, save]

  // The corrections come from CORRECTIONS, no FILE is left out, and the option is passed on.
  claim before job.run(corrections_file, files, any_wording) {
    any_wording == options.any_wording
      and files.size == options.files.size
      and any io.read_text(path, _) returned text {
        path == options.corrections.path() and text == corrections_file.text
      }
  }

  // Nothing is saved until all is decided, and then each file gets the text that was made from it.
  claim before save(file, old_text, new_text) {
    any job.run(_, files, _) returned results {
      any index in 0..options.files.size {
        file == options.files[index]
          and files.get(index)?.text == old_text
          and results.new_texts.get(index) is some(text)
          and text == new_text
      }
    }
  }

  // Nothing is saved unless every FILE was found to be a regular file.
  claim before save(_, _, _) {
    every file in options.files {
      any io.stat(path) returned found { path == file.path() and found?.kind == :file }
    }
  }

  // A run that's complete has saved each file.
  claim if succeeds and not options.dry_run {
    every file in options.files {
      any save(saved, _, _) returned _ { saved == file }
    }
  }

  refuse_duplicates(options.files)
  if not options.dry_run { refuse_unsavable(options.files) }
  corrections_text = io.read_text(options.corrections.path())
  texts = options.files.map(file => io.read_text(file.path()))
  var files = List<job.File>()
  for index, file in options.files {
    invariant files.size == index and every done in 0..index { files[done].text == texts[done] }

    files.push(job.File { name: file.text(), text: texts[index] })
  }

  fixes = job.File { name: options.corrections.text(), text: corrections_text }
  results = job.run(fixes, files, options.any_wording)
  if not options.dry_run {
    for index, file in options.files {
      save(file, texts[index], results.new_texts[index]) catch error { fail Unfinished { error } }
    }
  }

  io.write_stdout(results.report) catch error { fail Unfinished { error } }
  if options.dry_run {
    Log.line("spread: this was a dry run, so no file was changed")
  }
}

fn report(exit_code: u8, message: Str) -> u8 {
  io.report(exit_code, "spread: {system.unquoted_line(message)}")
}

fn main() -> u8 {
  options = cli.read<Options>("spread") catch e { return cli.report(e) }
  spread(options) catch e {
    return match e {
      io.Error(error) => report(refused, error.unquoted())
      NamedTwice(twice) => report(refused, "{twice.file} is named twice")
      NotRegular(other) =>
        report(refused, "{other.file} isn't a regular file, so it can't be updated in place")
      job.Unreadable(bad) =>
        report(refused, "{bad.file}:{bad.error.line}:{bad.error.column}: {bad.error.message}")
      job.NoCorrections(_) => report(
        refused,
        "{options.corrections.text()} has no sentence that's marked as reviewed, as by state=\"signed-off\"",
      )
      corrections.Rejected(rejected) => {
        for rejection in rejected.rejections {
          _ = report(refused, "correction {rejection.correction}: {rejection.problem.reason}")
        }

        report(refused, "no file was changed")
      }
      Unfinished(stop) =>
        report(unfinished, "{stop.error.unquoted()}. Run the command again to finish.")
    }
  }

  0
}

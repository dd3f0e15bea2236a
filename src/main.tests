// These tests run the real main on a simulated machine.
import sim
import server/scenarios {
  CommandResult, check_all_or_nothing, check_concurrent, main_host, power_loss, read_file,
  run_command, write_file,
}
import ./runs { translations_in }
import ./samples { bolts, file, signed_off, tighten, unit, with_attribute }

fn screws(id: Int, count: Int, state: Str = "translated") -> Text {
  unit(id, "Tighten all {count} screws firmly.", "Alle {count} Schrauben drehen.", state)
}

fn fix(id: Int, count: Int) -> Text {
  unit(id, "Tighten all {count} screws firmly.", "Alle {count} Schrauben anziehen.", "signed-off")
}

fn manual() -> Text {
  file(screws(1, 4) + screws(2, 5, "final") + unit(3, "Oil the two hinges.", "Öl."))
}

fn guide() -> Text { file(screws(1, 6), "guide") }

fn with_job(scene: fn()) {
  fixes = file(fix(1, 4))
  scenarios.run(
    main,
    autostart: false,
    files: [("fixes", fixes), ("a", manual()), ("b", guide())],
    scene,
  )
}

fn translations(name: Str) -> List<Text> {
  translations_in(read_file(name) else panic("a file is gone"))
}

const full_report = """
  a: 1: corrected: Alle 4 Schrauben anziehen.
  a: 2: reviewed separately
  b: 1: corrected: Alle 6 Schrauben anziehen.
  2 corrected, 1 reviewed separately

  """

test "spreads a correction over two files" with scenarios {
  with_job(() => {
    expect run_command("fixes a b") == CommandResult { stdout: full_report }
    expect translations("a") == ["Alle 4 Schrauben anziehen.", "Alle 5 Schrauben drehen.", "Öl."]
    expect translations("b") == ["Alle 6 Schrauben anziehen."]
    expect run_command("fixes a b").stdout
      == "a: 2: reviewed separately\n2 already right, 1 reviewed separately\n"
  })
}

test "a dry run changes nothing" with scenarios {
  with_job(() => {
    expect run_command("--dry-run fixes a b") == CommandResult {
      stdout: full_report,
      stderr: "spread: this was a dry run, so no file was changed\n",
    }

    expect read_file("a") == manual() and read_file("b") == guide()
  })
}

test "--any-wording is in the help, and works in a dry run and a real one" with scenarios {
  with_job(() => {
    expect run_command("--help").stdout.contains("--any-wording")

    reworded = guide().replace("drehen", "festziehen")
    write_file("b", reworded)
    expect run_command("--dry-run fixes a b").stdout.ends_with("1 doubtful\n")
    expect run_command("--dry-run --any-wording fixes a b").stdout == full_report
    expect read_file("a") == manual() and read_file("b") == reworded

    expect run_command("--any-wording fixes a b") == CommandResult { stdout: full_report }
    expect translations("b") == ["Alle 6 Schrauben anziehen."]
  })
}

test "the corrections can be in a file of the job" with scenarios {
  with_job(() => {
    write_file("a", file(fix(1, 4) + screws(2, 5)))
    expect run_command("a a b").stdout.ends_with("2 corrected, 1 already right\n")
    expect translations("a") == ["Alle 4 Schrauben anziehen.", "Alle 5 Schrauben anziehen."]
  })
}

// One file that has the documents of both.
fn joined(first: Str, second: Str) -> Text {
  first.trim_suffix("</xliff>") + second.trim_prefix(`<xliff version="1.2">`)
}

fn competing(torque: Int) -> Text {
  "competing: Two corrections compete, so neither was applied: manual#1 gives"
    + " “Mit {torque} Nm anziehen.”, but guide#1 gives “Mit {torque} Nm festziehen.”."
}

test "corrections in two documents compete across files, in their own language" with scenarios {
  with_job(() => {
    in_manual = file(signed_off(1, tighten(2), "Mit 2 Nm anziehen."))
    in_guide = file(signed_off(1, tighten(5), "Mit 5 Nm festziehen."), "guide")
    locked = with_attribute(bolts(3, 4), "trans-unit", `translate="no"`)
    guide_units = bolts(1, 5)
      + "<trans-unit id=\"2\"><source>{tighten(6)}</source></trans-unit>"
      + unit(3, tighten(7), "Mit 7 Nm anziehen.")
    write_file("fixes", joined(in_manual, in_guide))
    write_file("a", file(bolts(1, 2) + bolts(2, 3) + locked))
    write_file("b", joined(file(guide_units, "guide"), file(bolts(1, 8), "swiss", "de-CH")))

    report = """
      a: 1: corrected: Mit 2 Nm anziehen.
      a: 2: {competing(3)}
      a: 3: locked
      b: 1: corrected: Mit 5 Nm festziehen.
      b: 2: {competing(6)}
      b: 3: {competing(7)}
      2 corrected, 1 locked, 3 competing

      """
    expect run_command("fixes a b") == CommandResult { stdout: report }
    expect translations("a")
      == ["Mit 2 Nm anziehen.", "Bolzen auf 3 Nm drehen.", "Bolzen auf 4 Nm drehen."]
    expect translations("b")
      == ["Mit 5 Nm festziehen.", "", "Mit 7 Nm anziehen.", "Bolzen auf 8 Nm drehen."]
  })
}

fn expect_refusal(arguments: Str, message: Str) {
  expect run_command(arguments) == CommandResult { exit_code: 2, stderr: "spread: {message}\n" }
  expect read_file("a") == manual() and read_file("b") == guide()
}

test "bad input changes no file" with scenarios {
  with_job(() => {
    write_file("cut", "<xliff version='1.2'>\n<file>")
    write_file("latin", [0xe9])
    write_file("stray", file(fix(1, 4) + fix(7, 4)))
    expect_refusal("fixes a b gone", "gone: no such file or folder")
    expect_refusal("gone a b", "gone: no such file or folder")
    expect_refusal("fixes a b ./a", "./a is named twice")
    expect_refusal("fixes a b cut", "cut:2:7: the file ends before </file>")
    expect_refusal("fixes a b latin", "latin: it isn't UTF-8 text")
    expect_refusal(
      "b a b",
      "b has no sentence that's marked as reviewed, as by state=\"signed-off\"",
    )
    expect_refusal(
      "stray a b",
      "correction manual#7: {corrections.Problem.not_found.reason}\nspread: no file was changed",
    )
    expect run_command("fixes").exit_code == 2
  })
}

test "one stray correction stops the others, until she takes it out" with scenarios {
  with_job(() => {
    hers = signed_off(1, tighten(2), "Mit 2 Nm anziehen.")
    text = file(bolts(1, 2) + bolts(2, 3))
    write_file("stray", file(hers + signed_off(9, tighten(3), "Mit 3 Nm anziehen.")))
    write_file("fixes", file(hers))
    write_file("a", text)

    stopped = run_command("stray a")
    expect stopped.exit_code == 2 and stopped.stdout == "" and stopped.stderr.contains("manual#9")
    expect read_file("a") == text

    expect run_command("fixes a") == CommandResult {
      stdout: "a: 1: corrected: Mit 2 Nm anziehen.\na: 2: corrected: Mit 3 Nm anziehen.\n2 corrected\n",
    }

    expect translations("a") == ["Mit 2 Nm anziehen.", "Mit 3 Nm anziehen."]
  })
}

test "whatever fails, a file is the old one or the new one" with scenarios {
  with_job(() => check_all_or_nothing("fixes a"))
}

fn read_job() -> List<Text?> { [read_file("a"), read_file("b")] }

test "wherever a run over two files stops, each is whole and the next run finishes" with scenarios {
  with_job(() => {
    before = read_job()
    write_file("whole_a", manual())
    write_file("whole_b", guide())
    expect run_command("fixes whole_a whole_b").exit_code == 0
    complete = [read_file("whole_a"), read_file("whole_b")]

    result = simulate(() => run_command("fixes a b"))
    stopped = read_job()
    for at in 0..2 {
      expect stopped[at] == before[at] or stopped[at] == complete[at]
    }

    if result.exit_code == 0 { expect stopped == complete }
    if result.exit_code == 2 { expect stopped == before }

    expect run_command("fixes a b").exit_code == 0
    power_loss()
    expect read_job() == complete
  })
}

test "a run that can't save says so, and the next one finishes" with scenarios {
  with_job(() => {
    main_host().edit_disk(disk => { disk.free_bytes = 0 })
    expect run_command("fixes a b") == CommandResult {
      exit_code: 3,
      stderr: "spread: a: the disk is full. Run the command again to finish.\n",
    }

    expect read_file("a") == manual() and read_file("b") == guide()

    main_host().edit_disk(disk => { disk.free_bytes = 1_000_000 })
    expect run_command("fixes a b") == CommandResult { stdout: full_report }
  })
}

test "two reviewers' runs at once lose neither's corrections" with scenarios {
  with_job(() => {
    write_file("other", file(unit(3, "Oil the two hinges.", "Beide Scharniere ölen.", "final")))
    check_concurrent("fixes a", "other a", busy: ["Run the command again"])
  })
}

// Plays an editor that saves b. Returns whether b's replacement was already written beside it.
fn save_in_editor(text: Str) -> Bool {
  var is_staged = false
  main_host().edit_disk(disk => {
    is_staged = disk.files.any((name, bytes) => name.starts_with(".b.") and not bytes.is_empty())
  })

  write_file("b", text)
  is_staged
}

// An editor takes no lock, so nothing can close the gap between the last check and the rename.
test "an editor's save during a run is kept, except just before the rename" with scenarios {
  with_job(() => {
    edited = file(screws(1, 6, "final"), "guide")
    var is_checked_after_staging = false, operation = 1
    loop {
      write_file("a", manual())
      write_file("b", guide())
      (result, pause) = sim.pause_at_file_operation(
        operation,
        1m,
        () => run_command("fixes a b"),
        _ => save_in_editor(edited),
      )
      was_staged = pause else break
      if read_file("b") != edited { expect was_staged and is_checked_after_staging }
      if was_staged and result.exit_code == 3 { is_checked_after_staging = true }
      operation += 1
    }

    expect is_checked_after_staging
  })
}

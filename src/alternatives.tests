// The old translations that runs have kept beside a sentence.
import ./samples { file, parse, unit, with_attribute }
import ./sentences { Sentence }
import ./xliff

// A run replaced `earlier` with `later`.
fn kept(earlier: Str, later: Str) -> Text {
  "<alt-trans origin='spread' extradata='{xliff.fingerprint(parse(later))}'>"
    + "<target>{earlier}</target></alt-trans>"
}

// The newest of the `alternatives` comes first.
fn stop(translation: Str, alternatives: Str) -> Sentence {
  body = unit(1, "Stop", translation).replace("</target>", "</target>{alternatives}")
  xliff.read(file(body)).sentences[0]
}

test "a lock on a kept translation counts, unless that's the one which the present one replaced" {
  plain = kept("Halt", "Stopp")
  locked = with_attribute(plain, each("alt-trans", "target"), "locked='true'")
  expect not stop("Stopp", locked).is_locked
  expect stop("Ende", locked).is_locked and stop("Stopp", plain + locked).is_locked
}

test "a sentence was filled in only if a run filled in what it has, and so did the last run" {
  filled = kept("", "Halt")
  expect stop("Halt", filled).was_filled_in() and not stop("Ende", filled).was_filled_in()
  expect stop("Halt", kept("", "Stopp") + filled).was_filled_in()
  expect not stop("Halt", kept("Halt", "Stopp") + filled).was_filled_in()
  expect not stop("Halt", kept("", "Stopp") + kept("Ende", "Halt")).was_filled_in()
}

import ./samples { parse, predecessor, sentence }
import ./sentences { Version }

fn wording(original: Str, translation: Str) -> Text { of(parse(translation), parse(original)) }

test "a sentence's own values aren't part of its wording, but others are" {
  expect wording("<b>2.5</b> in<br/>", "<b>2,5</b> Zoll <br/>") == wording("X7 in", "X7 Zoll")
  expect wording("5 in", "12,7 cm") != wording("10 in", "25,4 cm")
  expect wording("5 in", "<i>5</i> Zoll") != wording("5 in", "5 Zoll")
}

fn written_over(earlier: Version) -> Sentence {
  Sentence { ..sentence("Stop", "Stopp"), kept: [earlier] }
}

test "the wording before a correction is the same once it's written" {
  expect before(sentence("Stop", "Halt"), parse("Stopp")) == "Halt"
  expect before(written_over(predecessor("Halt")), parse("Stopp")) == "Halt"
  expect before(sentence("Stop", ""), parse("Stopp")) is none
  expect before(written_over(Version { ..predecessor(""), wording: none }), parse("Stopp")) is none
}

test "a tie has no commonest wording" {
  expect commonest(["a", "b", "b"]) == "b"
  expect commonest(["a", "b"]) is none and commonest([]) is none
}

import ./samples { parse, sentence }

fn wording(original: Str, translation: Str) -> Text { of(parse(translation), parse(original)) }

test "a sentence's own values aren't part of its wording, but others are" {
  expect wording("<b>2.5</b> in<br/>", "<b>2,5</b> Zoll <br/>") == wording("X7 in", "X7 Zoll")
  expect wording("5 in", "12,7 cm") != wording("10 in", "25,4 cm")
  expect wording("5 in", "<i>5</i> Zoll") != wording("5 in", "5 Zoll")
}

test "the wording before a correction is the same once it's written" {
  expect before(sentence("Stop", "Halt"), parse("Stopp")) == "Halt"
  expect before(Sentence { ..sentence("Stop", "Stopp"), replaced: parse("Halt") }, parse("Stopp"))
    == "Halt"
  expect before(sentence("Stop", ""), parse("Stopp")) is none
  expect before(Sentence { ..sentence("Stop", "Stopp"), replaced: parse("") }, parse("Stopp"))
    is none
}

test "a tie has no commonest wording" {
  expect commonest(["a", "b", "b"]) == "b"
  expect commonest(["a", "b"]) is none and commonest([]) is none
}

import ./samples { parse, sentence }

fn fix() -> Sentence { sentence("Stop", "Stopp") }

fn problems(corrected: [Sentence], job: [Sentence]) -> List<Problem> {
  _ = locate(corrected, job) catch rejected {
    return rejected.rejections.map(rejection => rejection.problem)
  }

  []
}

test "a correction belongs to the sentence with its document, id, languages and original" {
  stop = sentence("Stop", "Halt")
  others = [
    Sentence { ..stop, document: "guide" },
    Sentence { ..stop, id: "2" },
    Sentence { ..stop, languages: Languages { source: "en", target: "nl" } },
    sentence("<b>Stop</b>", "Halt"),
  ]
  expect locate([fix()], others + [stop]) == [Correction { place: 4, translation: parse("Stopp") }]
  expect problems([fix()], others) == [:not_found]
  expect problems([fix()], [stop, stop]) == [:found_twice]
}

test "a segment's correction is tied by both its unit's id and its mid" {
  stop = sentence("Stop", "Halt")
  others = [stop, Sentence { ..stop, id: "1/2" }, Sentence { ..stop, mid: "3" }]
  corrected = [Sentence { ..fix(), mid: "2" }]
  expect locate(corrected, others + [Sentence { ..stop, mid: "2" }])[0].place == 3
  expect problems(corrected, others) == [:not_found]
}

test "a correction can't contradict the reviewed sentence that it was made on" {
  expect problems([fix()], [Sentence { ..sentence("Stop", "Ende"), is_reviewed: true }])
    == [:overruled]
  expect problems([fix()], [Sentence { ..fix(), is_reviewed: true }]) == []
}

test "every bad correction is listed" {
  expect problems([sentence("Stop", " "), fix(), sentence("Go", "Los")], [fix()])
    == [:empty, :not_found]
}

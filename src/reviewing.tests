// Whole jobs with review marks, which make a correction in her copy and protect a repeat.
import ./runs { spread }
import ./samples { bolts, file, signed_off, tighten, unit, with_attribute }

test "a sentence that has an editor's own review mark is left alone" {
  outcome = spread(
    file(signed_off(1, tighten(2), "Mit 2 Nm festziehen.")),
    file(
      bolts(1, 2)
        + with_attribute(bolts(2, 3), "trans-unit", `mq:status="Proofread"`)
        + with_attribute(bolts(3, 4), "trans-unit", `mq:status="Reviewer1Confirmed"`)
        + bolts(4, 5).replace("translated", "x-approved")
        + bolts(5, 6).replace("translated", "x-proofread")
        + with_attribute(bolts(6, 7), "trans-unit", `mq:status="ManuallyConfirmed"`)
    ),
  )
  expect outcome.report
    == ["1: corrected: Mit 2 Nm festziehen."]
      + [2, 3, 4, 5].map(id => "{id}: reviewed separately")
      + ["6: corrected: Mit 7 Nm festziehen.", "2 corrected, 4 reviewed separately"]
  expect outcome.translations[1..5] == [3, 4, 5, 6].map(torque => "Bolzen auf {torque} Nm drehen.")
}

test "a proofread sentence is a correction, and a previewed one is only a repeat" {
  phases: Text = `<phase phase-name="p" process-name="Preview"/>`
    + `<phase phase-name="r" process-name="preview and review"/>`
  hers = with_attribute(
    unit(1, tighten(2), "Mit 2 Nm festziehen."),
    "trans-unit",
    `mq:status="Proofread"`,
  )
  previewed = with_attribute(bolts(2, 3), "trans-unit", `phase-name="p"`)
  reviewed = with_attribute(bolts(3, 4), "trans-unit", `phase-name="r"`)
  outcome =
    spread(file(phases + hers + previewed), file(phases + bolts(1, 2) + previewed + reviewed))
  expect outcome.report == [
    "1: corrected: Mit 2 Nm festziehen.",
    "2: corrected: Mit 3 Nm festziehen.",
    "3: reviewed separately",
    "2 corrected, 1 reviewed separately",
  ]
}

test "a group's review mark makes a correction in her copy, and protects a repeat in the job" {
  hers = unit(1, tighten(4), "Mit 4 Nm anziehen.")
  outcome = spread(
    file("<group approved=\"yes\">{hers}</group>"),
    file(bolts(1, 4) + "<group approved=\"yes\">{bolts(2, 9)}</group>" + bolts(3, 3)),
  )
  expect outcome.report == [
    "1: corrected: Mit 4 Nm anziehen.",
    "2: reviewed separately",
    "3: corrected: Mit 3 Nm anziehen.",
    "2 corrected, 1 reviewed separately",
  ]
  expect outcome.translations
    == ["Mit 4 Nm anziehen.", "Bolzen auf 9 Nm drehen.", "Mit 3 Nm anziehen."]
}

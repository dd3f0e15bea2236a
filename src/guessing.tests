// Where nothing shows which wording she replaced, it's taken to be the commonest among the repeats.
import ./runs { spread }
import ./samples { bolts, file, signed_off, tighten, unit }

test "a sentence that's signed off in the job itself replaces the commonest wording" {
  units = [bolts(1, 2), bolts(2, 3), bolts(3, 4), signed_off(4, tighten(9), "Mit 9 Nm festziehen.")]
  text = file(units.join(""))
  outcome = spread(text, text)
  expect outcome.report == [
    "1: corrected: Mit 2 Nm festziehen.",
    "2: corrected: Mit 3 Nm festziehen.",
    "3: corrected: Mit 4 Nm festziehen.",
    "3 corrected, 1 already right",
  ]
  expect outcome.translations == [2, 3, 4, 9].map(torque => "Mit {torque} Nm festziehen.")
}

fn take_out(id: Int, translation: Str, state: Str = "translated") -> Text {
  unit(id, "Take it out again.", translation, state)
}

test "signing off the repeats that a run corrected doesn't expose the one that it doubted" {
  hers = take_out(1, "neu", "final")
  first =
    spread(file(hers), file(hers + take_out(2, "ihn") + take_out(3, "ihn") + take_out(4, "sie")))
  expect first.translations == ["neu", "neu", "neu", "sie"]

  signed = first.text.replace(`"translated">neu`, `"final">neu`)
  all_three = [hers, take_out(2, "neu", "final"), take_out(3, "neu", "final")]
  expect spread(file(all_three[..each(1, 3)].join("")), signed).translations == first.translations
  expect spread(file(all_three.join("")), first.text).translations == first.translations
}

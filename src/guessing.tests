// Where nothing shows which wording she replaced, it's taken to be the commonest among the repeats.
import ./runs { doubtful, spread, translations_in }
import ./samples { bolts, file, see_section, signed_off, tighten, unit }

test "a sentence that's signed off in the job itself replaces the commonest wording" {
  units = [bolts(1, 2), bolts(2, 3), bolts(3, 4), signed_off(4, tighten(9), "Mit 9 Nm festziehen.")]
  text = file(units.join(""))
  outcome = spread(text, text)
  expect outcome.report == [
    "1: corrected: Mit 2 Nm festziehen.",
    "2: corrected: Mit 3 Nm festziehen.",
    "3: corrected: Mit 4 Nm festziehen.",
    "3 corrected, 1 already right",
  ]
  expect outcome.translations == [2, 3, 4, 9].map(torque => "Mit {torque} Nm festziehen.")
}

fn take_out(id: Int, translation: Str, state: Str = "translated") -> Text {
  unit(id, "Take it out again.", translation, state)
}

test "signing off the repeats that a run corrected doesn't expose the one that it doubted" {
  hers = take_out(1, "neu", "final")
  first =
    spread(file(hers), file(hers + take_out(2, "ihn") + take_out(3, "ihn") + take_out(4, "sie")))
  expect first.translations == ["neu", "neu", "neu", "sie"]

  signed = first.text.replace(`"translated">neu`, `"final">neu`)
  all_three = [hers, take_out(2, "neu", "final"), take_out(3, "neu", "final")]
  expect spread(file(all_three[..each(1, 3)].join("")), signed).translations == first.translations
  expect spread(file(all_three.join("")), first.text).translations == first.translations
}

fn deleted(name: Str) -> Text { "{name} has deleted this file." }

fn von(name: Str, verb: Str) -> Text { "Diese Datei wurde von {name} {verb}." }

// Sentences 2 and 5 make a tie with the ones after them, and sentence 8 doesn't.
test "of the repeats that can't be adapted, just the near misses count" {
  (bold, haube) = (`<g id="5"><x id="2"/></g>`, "Vor dem Start die Haube schließen.")
  text = file(
    signed_off(1, deleted(`<x id="1"/>`), von(`<x id="1"/>`, "gelöscht"))
      + unit(2, deleted(bold), von(bold, "entfernt"))
      + unit(3, deleted(`<x id="3"/>`), von(`<x id="3"/>`, "verworfen"))
      + signed_off(4, see_section("1.5", "3"), "Mit 1,5 Nm anziehen, siehe Abschnitt 3.")
      + unit(5, see_section("2.5", "2.5"), "Auf 2,5 Nm drehen, siehe Abschnitt 2.5.")
      + unit(6, see_section("4.5", "6"), "Bis 4,5 Nm schrauben, siehe Abschnitt 6.")
      + signed_off(7, "Close the cover before you start.", haube)
      + unit(
        8,
        `Close the <g id="5">cover</g> before you start.`,
        `Den <g id="5">Deckel</g> zumachen.`,
      )
      + unit(9, "Close the cover before you start.", "Die Klappe zumachen.")
  )
  outcome = spread(text, text)
  expect outcome.report == [
    doubtful(2, :tags),
    doubtful(3, :wording, von(`<x id="3"/>`, "gelöscht")),
    doubtful(5, :separators, hers: 4),
    doubtful(6, :wording, "Mit 4,5 Nm anziehen, siehe Abschnitt 6.", hers: 4),
    doubtful(8, :tags, hers: 7),
    "9: corrected: {haube}",
    "1 corrected, 3 already right, 5 doubtful",
  ]
  expect outcome.translations == translations_in(text)[..8] + [haube]
}

// Whole jobs in which a correction could move a placeholder into or out of a pair of tags.
import ./runs { Form, doubtful, spread }
import ./samples { file, unit }

fn deleted(name: Str) -> Text { "{name} has deleted this file." }

fn von(name: Str, verb: Str) -> Text { "Diese Datei wurde von {name} {verb}." }

fn icon(id: Int) -> Text { "<x id=\"{id}\"/>" }

fn bold(text: Str) -> Text { "<g id=\"5\">{text}</g>" }

test "a name keeps its bold" {
  form = each(Form.all)
  text = file(
    form.sentence(1, deleted(icon(1)), von(icon(1), "entfernt"))
      + form.sentence(2, deleted(bold(icon(2))), von(bold(icon(2)), "entfernt"))
      + form.sentence(3, bold(deleted(icon(3))), bold(von(icon(3), "entfernt")))
      + form.sentence(4, deleted(icon(4)), von(icon(4), "entfernt"))
  )
  fixes = file(form.sentence(1, deleted(icon(1)), von(icon(1), "gelöscht"), "signed-off"))
  outcome = spread(fixes, text)
  expect outcome.translations[1] == von(bold(icon(2)), "entfernt")
  expect outcome.report == [
    "1: corrected: {von(icon(1), "gelöscht")}",
    doubtful(2, :tags),
    "3: corrected: {bold(von(icon(3), "gelöscht"))}",
    "4: corrected: {von(icon(4), "gelöscht")}",
    "3 corrected, 1 doubtful",
  ]
}

test "a pair in mid-sentence isn't given its neighbor's placeholder" {
  (hers, own) = (bold(icon(2)) + icon(3), icon(2) + bold(icon(3)))
  text = file(
    unit(1, "Pay {hers} by the end of the month.", "Bis Ultimo {hers} zahlen.")
      + unit(2, "Pay {own} by the end of the month.", "Bis Ultimo {own} zahlen.")
  )
  fixes = file(unit(1, "Pay {hers} by the end of the month.", "Bald {hers} zahlen.", "final"))
  expect spread(fixes, text).report[1] == doubtful(2, :tags)
}

import ./content
import ./samples { parse, sentence }
import ./sentences { Languages }

fn describe(decision: Decision) -> Text {
  match decision {
    :write(translation) => content.display(translation)
    :already_right => "(right)"
    :locked => "(locked)"
    :reviewed => "(reviewed)"
    :competing(_, _) => "(competing)"
    :doubtful(_, doubt, _) => "({doubt.name})"
  }
}

// Returns what happens to each sentence, with a dash for one that no correction reaches.
fn outcomes(job: [Sentence], corrected: [(Size, Str)], any_wording: Bool = false) -> List<Text> {
  corrections =
    corrected.map(((place, text)) => Correction { place, translation: parse(text), any_wording })
  var described: List<Text> = job.map(_ => "-")
  for step in plan(job, corrections) { described[step.place] = describe(step.decision) }
  described
}

fn screws(count: Str) -> Sentence {
  sentence("Tighten all {count} screws firmly.", "Alle {count} Schrauben drehen.")
}

fn lines(originals: Str) -> List<Sentence> {
  originals.split('|').map(original => sentence(original, "alt"))
}

test "a correction reaches each repeat in the same languages" {
  job = [
    screws("4"),
    sentence("Loosen all 4 screws firmly.", "Alle 4 Schrauben drehen."),
    screws("<b>6</b>"),
    screws("12"),
    Sentence { ..screws("5"), languages: Languages { source: "en", target: "nl" } },
    Sentence { ..screws("7"), is_locked: true },
    Sentence { ..screws("8"), is_reviewed: true },
  ]
  expect outcomes(job, [(0, "4 anziehen.")])
    == ["4 anziehen.", "-", "(tags)", "12 anziehen.", "-", "(locked)", "(reviewed)"]
}

test "corrections that differ compete for all but their own sentences" {
  job = [screws("4"), screws("5"), screws("6")]
  expect outcomes(job, [(0, "4 fest"), (1, "5 zu")]) == ["4 fest", "5 zu", "(competing)"]
  expect outcomes(job, [(0, "4 fest"), (1, "5 fest")]) == ["4 fest", "5 fest", "6 fest"]
  expect outcomes(job, [(0, "4 fest"), (0, "4 zu")]).all(outcome => outcome == "(competing)")
}

test "a correction that changes a value is written nowhere" {
  job = [
    screws("4"),
    screws("4"),
    screws("5"),
    Sentence { ..screws("4"), translation: parse("vier") },
  ]
  expect outcomes(job, [(0, "vier")])
    == ["(changes_values)", "(changes_values)", "(changes_values)", "(right)"]
}

test "corrections that change a value still compete with each other" {
  has_one = Sentence { ..screws("4"), translation: parse(each("vier", "alle")) }
  job = [screws("4"), screws("4"), has_one, screws("5")]
  expect outcomes(job, [(0, "vier"), (1, "alle")])[2..] == ["(competing)", "(changes_values)"]
  expect outcomes(job, [(0, "vier"), (3, "fünf")])[1..3] == ["(competing)", "(competing)"]
}

test "a very short sentence needs both of its neighbors to match" {
  job = lines("Door 1|Open|End|Door 2|Open|End|Door 3|Open|Shop|Open|End")
  expect outcomes(job, [(1, "Öffnen")])
    == ["-", "Öffnen", "-", "-", "Öffnen", "-", "-", "(neighbors)", "-", "(neighbors)", "-"]
}

test "other neighbors are the reason given, even where the correction can't be adapted" {
  expect outcomes(lines("Open it|End|Open <b>it</b>"), [(0, "Öffnen")])[2] == "(neighbors)"
}

test "corrections of a very short sentence in different contexts don't compete" {
  job = lines("Door|Open|Shop|Open|Door|Open|Shop|Open|Door")
  expect outcomes(job, [(1, "Öffnen"), (3, "Offen")])
    == ["-", "Öffnen", "-", "Offen", "-", "Öffnen", "-", "Offen", "-"]
}

test "neighbors don't reach into another document" {
  var job = lines("Open|End|Open|End|Open|End")
  job[2].starts_document = true
  expect outcomes(job, [(0, "Öffnen")]) == ["Öffnen", "-", "Öffnen", "-", "(neighbors)", "-"]
}

test "a sentence that has only tags or white space is nobody's neighbor" {
  gap = each("<br/>", "", " \u{a0}", "<br/> <b> </b>|<br/>")
  rows = ["Door", "Open", "End", "Shop", "Open", "End"].join("|{gap}|") + "|Door|Open|End"
  expect outcomes(lines(rows), [(lines("Door|{gap}").size, "Öffnen")]).filter(found => found != "-")
    == ["Öffnen", "(neighbors)", "Öffnen"]
}

test "a number on its own is a neighbor" {
  expect outcomes(lines("Door|Open|Door|5|Open|Door"), [(1, "Öffnen")])[4] == "(neighbors)"
}

test "looking past tags stops at the end of a document" {
  var job = lines("Open|End|<br/>|<br/>|Open|End|Open|<br/>|End")
  job[3].starts_document = true
  job[6].starts_document = true
  job[8].starts_document = true
  expect outcomes(job, [(0, "Öffnen")]).filter(found => found != "-")
    == ["Öffnen", "Öffnen", "(neighbors)"]
}

fn remove_it(translations: Str) -> List<Sentence> {
  translations.split('|').map(translation => sentence("Take it out again.", translation))
}

test "a repeat that was translated differently is doubtful, even if most were" {
  expect outcomes(remove_it("ihn|ihn|sie|sie|sie|"), [(0, "neu")])
    == ["neu", "neu", "(wording)", "(wording)", "(wording)", "neu"]
}

test "each of two corrections that agree replaces its own earlier wording" {
  expect outcomes(remove_it("ihn|sie|ihn|sie|es"), [(0, "neu"), (1, "neu")])
    == ["neu", "neu", "neu", "neu", "(wording)"]
}

fn with_first_reviewed(take job: List<Sentence>) -> List<Sentence> {
  job[0].is_reviewed = true
  job
}

test "if she corrected the job by hand, the commonest wording is replaced" {
  expect outcomes(with_first_reviewed(remove_it("neu|ihn|sie|ihn")), [(0, "neu")])
    == ["(right)", "neu", "(wording)", "neu"]
  expect outcomes(with_first_reviewed(remove_it("neu|ihn|sie")), [(0, "neu")])
    == ["(right)", "(wording)", "(wording)"]
}

test "an approval replaces no wording, but it fills in and it competes" {
  job = remove_it("neu|ihn|sie|ihn|")
  expect outcomes(job, [(0, "neu")]) == ["(right)", "(wording)", "(wording)", "(wording)", "neu"]
  expect outcomes(job, [(0, "neu"), (1, "es")])
    == ["(right)", "es", "(competing)", "(competing)", "(competing)"]
  expect outcomes(job, [(0, "neu"), (1, "neu")]) == ["(right)", "neu", "(wording)", "neu", "neu"]
}

test "approving the usual translation doesn't overwrite the one exception" {
  expect outcomes(remove_it("ihn|ihn|ihn|sie"), [(0, "ihn")])
    == ["(right)", "(right)", "(right)", "(wording)"]
}

test "a singular isn't carried to a plural" {
  job = ["1", "5", "1"].map(
    count => sentence("Delete {count} file(s) right now.", "{count} Dateien")
  )
  expect outcomes(job, [(0, "1 Datei")]) == ["1 Datei", "(word_form)", "1 Datei"]
}

test "corrections that are alike but for their counts each vouch for their own plural" {
  job = ["1", "5", "1", "7"].map(count => sentence("Add {count} more right now.", "{count} alt"))
  expect outcomes(job, [(0, "1 Stück"), (1, "5 Stück")])[2..] == ["1 Stück", "7 Stück"]
}

test "no corrections change nothing" { expect plan([screws("4")], []) == [] and plan([], []) == [] }

test "a repeat that spells a number in two ways still counts towards the commonest wording" {
  job = [
    sentence("Go from 1.5 to 3 right now.", "neu 1,5; 3"),
    sentence("Go from 2.5 to 2.5 right now.", "ihn 2,5; 2.5"),
    sentence("Go from 4.5 to 6 right now.", "sie 4,5; 6"),
  ]
  expect outcomes(with_first_reviewed(job), [(0, "neu 1,5; 3")])[2] == "(wording)"
}

test "corrections that are alike but for their values each vouch for their own ending" {
  job = ["5", "3", "5", "3", "6"].map(hour => Sentence {
    ..sentence("The shop opens at {hour}.", "saat {hour}"),
    languages: Languages { source: "en", target: "tr" },
  })

  expect outcomes(job, [(0, "5'te"), (1, "3'te")])[2..] == ["5'te", "3'te", "(word_form)"]
}

test "with the option, a correction replaces any wording or spacing" {
  expect outcomes(remove_it("ihn da|sie|ihn  da|neu\u{a0}da|"), [(0, "neu da")], any_wording: true)
    .all(outcome => outcome == "neu da")
}

test "with the option, nothing has to show which wording she replaced" {
  expect outcomes(with_first_reviewed(remove_it("neu|ihn|sie")), [(0, "neu")], any_wording: true)
    == ["(right)", "neu", "neu"]
  expect outcomes(remove_it("|ihn|sie"), [(0, "neu")], any_wording: true) == ["neu", "neu", "neu"]
}

test "with the option, an approval still replaces no wording" {
  var job = remove_it("neu|ihn|sie|")
  if each(false, true) {
    job[0] = Sentence { ..job[0], is_new_copy: true, is_reviewed: true }
  }

  expect outcomes(job, [(0, "neu")], any_wording: true)
    == ["(right)", "(wording)", "(wording)", "neu"]
}

test "with the option, an approval neither stops a correction that agrees nor yields to a rival" {
  job = remove_it("neu|ihn|sie")
  expect outcomes(job, [(0, "neu"), (1, "neu")], any_wording: true) == ["(right)", "neu", "neu"]
  expect outcomes(job, [(1, "neu"), (0, "neu")], any_wording: true) == ["(right)", "neu", "neu"]
  expect outcomes(job, [(0, "neu"), (1, "es")], any_wording: true)
    == ["(right)", "es", "(competing)"]
}

test "with the option, every other doubt stands" {
  job = [
    screws("2,500"),
    sentence("Tighten all 1 screws firmly.", "1 anders"),
    sentence("Tighten all 2,750 screws firmly.", "2.750 anders"),
    sentence("Tighten all 2.5 screws firmly.", "anders"),
    sentence("Tighten all <b>6</b> screws firmly.", "<b>6</b> anders"),
    Sentence { ..screws("7"), translation: [], is_missplit: true },
  ]
  expect outcomes(job, [(0, "2,500 Stück")], any_wording: true)[1..]
    == ["(word_form)", "(reverts_number)", "(separators)", "(tags)", "(missplit)"]
  expect outcomes(lines("Open|End|Open"), [(0, "Öffnen")], any_wording: true)[2] == "(neighbors)"
  expect outcomes([screws("4"), screws("4")], [(0, "vier")], any_wording: true)[1]
    == "(changes_values)"
}

test "with the option, a correction's reason comes before an approval's doubt of the wording" {
  job = [("1", "Stück"), ("5", "alt"), ("1", "anders")].map(
    ((count, word)) => sentence("Add {count} more right now.", "{count} {word}")
  )
  corrected: List<(Size, Str)> = [(0, "1 Stück"), (1, "5 Stück")]
  expect outcomes(job, corrected)[2] == "(wording)"
  expect outcomes(job, corrected, any_wording: true)[2] == "(word_form)"
}

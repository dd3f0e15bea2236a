// Jobs with units that are split into segments: the report, and what the file then holds.
import ./corrections { Problem, Rejected, Rejection }
import ./doubts { Doubt }
import ./job { File }
import ./runs { Outcome, comment, spread }
import ./samples { file, marked, parse, split_unit, unit, with_attribute }
import ./xliff

fn tighten(torque: Int) -> Text { "Tighten the M8 bolts to {torque} Nm." }

fn usual(torque: Int) -> Text { "Die Bolzen M8 auf {torque} Nm drehen." }

fn fixed(torque: Int) -> Text { "Die Schrauben M8 mit {torque} Nm anziehen." }

const switch_off = "Switch the machine off first."
const ausmachen = "Zuerst die Maschine ausmachen."

fn Outcome.body(self) -> Text {
  (start, end) = file("|").cut('|')
  @text.trim_prefix(start).trim_suffix(end else "")
}

// She corrects unit 0, and `body` has the repeats. The outcome leaves out her unit and the totals.
fn spread_to(body: Str) -> Outcome {
  hers = unit(0, tighten(3), fixed(3), "final")
  outcome = spread(file(hers), file(unit(0, tighten(3), usual(3)) + body))
  Outcome {
    text: file(outcome.body().cut_text("</trans-unit>").1 else ""),
    report: outcome.report[1..outcome.report.size - 1],
    translations: outcome.translations[1..],
  }
}

fn corrected(label: Str, torque: Int) -> Text { "{label}: corrected: {fixed(torque)}" }

fn note(mid: Str, text: Str) -> Text { "<note from=\"spread\">Segment {mid}: {text}</note>" }

fn version(mid: Str, torque: Int, previous: Str, suffix: Str = "") -> Text {
  "<alt-trans mid=\"{mid}\" alttranstype=\"previous-version\" origin=\"spread\""
    + " extradata=\"{xliff.fingerprint(parse(fixed(torque)))}{suffix}\">"
    + "<target>{previous}</target></alt-trans>"
}

test "each segment is written or commented on by itself, in whatever order they stand" {
  originals =
    "<g id='1'>[a:{tighten(4)}] [b:{switch_off}]</g> 7 [c:{tighten(5)}]<x/>[d:{tighten(6)}]"
  target = "<target state='new'>[d: {usual(6)}]<x/>[c:Anders.] 7 <g id='1'>[b:Aus.]\n[a:{usual(4)}]</g></target>"
  doubt = comment("0", Doubt.wording.reason(), fixed(5))
  outcome = spread_to(split_unit(1, originals, target))
  expect outcome.report == [corrected("1/a", 4), "1/c: doubtful: {doubt}", corrected("1/d", 6)]
  expect outcome.body() == split_unit(
    1,
    originals,
    target.replace(usual(4), fixed(4)).replace(usual(6), fixed(6))
      + note("c", doubt)
      + version("a", 4, usual(4))
      + version("d", 6, " {usual(6)}"),
  )
}

test "a segment's comment replaces only its own" {
  mid = each("10", "1: 0")
  body = split_unit(
    1,
    "[1:{tighten(4)}][2:{tighten(5)}][?:Stop]",
    "<target>[1:{usual(4)}][2:Anders.][?:Halt]</target>",
  )
    .replace("?", mid)
    .replace("</target>", "</target>{note(mid, "Kept")}{note("2", "Old")}{note("1", "Old")}")
  expect spread_to(body)
    .body()
    .ends_with(
      "</target>{note("2", comment("0", Doubt.wording.reason(), fixed(5)))}{version("1", 4, usual(4))}{note(mid, "Kept")}</trans-unit>"
    )
}

test "a mid is escaped where it's written" {
  body = split_unit(1, "[&quot;&lt;:{tighten(4)}]", "<target>[&quot;&lt;:{usual(4)}]</target>")
  expect spread_to(body).body().contains(version("&quot;&lt;", 4, usual(4)))
}

test "a target with one segment changes its state as an unsplit one does" {
  before = split_unit(1, "[1:{tighten(3)}]", "<target state='new'>[1:{usual(3)}]</target>")
  hers = split_unit(1, "[1:{tighten(3)}]", "<target state='final'>[1:{fixed(3)}]</target>")
  target = "<target state=\"?\">[1:{fixed(3)}]</target>{version("1", 3, usual(3))}"
  after = split_unit(1, "[1:{tighten(3)}]", target)
  expect spread(file(hers), file(before)).body() == after.replace("?", "signed-off")
  expect spread_to(before).body() == after.replace("?", "translated")
}

fn paragraph(id: Int, torque: Int, state: Str, first: Str, second: Str = ausmachen) -> Text {
  originals = "[1:{tighten(torque)}] [2:{switch_off}]"
  split_unit(id, originals, "<target state=\"{state}\">[1:{first}] [2:{second}]</target>")
}

test "a segment that she corrected stays reviewed, and the one beside it doesn't" {
  third = "<target state=\"translated\">[1:Erst das Gerät abstellen.] [2:{usual(5)}]</target>"
  first = spread(
    file(paragraph(1, 3, "signed-off", fixed(3))),
    file(
      paragraph(1, 3, "translated", usual(3))
        + paragraph(2, 4, "translated", usual(4))
        + split_unit(3, "[1:{switch_off}] [2:{tighten(5)}]", third)
    ),
  )
  expect first.report == [
    corrected("1/1", 3),
    corrected("2/1", 4),
    "3/1: doubtful: {comment("1/2", Doubt.wording.reason(), ausmachen)}",
    corrected("3/2", 5),
    "3 corrected, 2 already right, 1 doubtful",
  ]
  expect first.body().contains(version("1", 3, usual(3), " signed-off"))
  expect not first.body().contains(`state="signed-off"`)

  // As a state would, that outlasts an edit.
  body = first.body().replace(fixed(3), each(fixed(3), "M8: 3 Nm."))
  ausschalten = "Zuerst die Maschine ausschalten."
  second = paragraph(2, 4, "signed-off", "Die Schrauben M8 mit 4 Nm festziehen.", ausschalten)
  expect spread(file(second), file(body)).report == [
    "1/1: reviewed separately",
    "1/2: corrected: {ausschalten}",
    "2/1: corrected: Die Schrauben M8 mit 4 Nm festziehen.",
    "2/2: corrected: {ausschalten}",
    "3/1: doubtful: {comment("2/2", Doubt.wording.reason(), ausschalten)}",
    "3/2: corrected: Die Schrauben M8 mit 5 Nm festziehen.",
    "4 corrected, 1 reviewed separately, 1 doubtful",
  ]
}

fn pair(rest: Str = "") -> Text {
  target = "<target>[1:{usual(4)}] [2:{usual(5)}]</target>"
  split_unit(1, "[1:{tighten(4)}] [2:{tighten(5)}]", target + rest)
}

test "a lock or a review mark on or around the unit goes for all its segments" {
  body = "<group>{pair("<ed:info/>")}</group>"
  element = each("group", "trans-unit", "target")
  expect spread_to(with_attribute(body, element, "approved='yes'")).report
    == ["1/1: reviewed separately", "1/2: reviewed separately"]

  locked = with_attribute(body, each(element, "source", "seg-source", "ed:info"), "locked='true'")
  expect spread_to(locked).report == ["1/1: locked", "1/2: locked"]
}

test "a lock in the original or the translation goes for the segment that it encloses" {
  mark = marked("[1:{each(tighten(4), usual(4))}]")
  locked = each("<mrk mtype='protected'>{mark}</mrk>", with_attribute(mark, "mrk", "locked='true'"))
  expect spread_to(pair().replace(mark, locked)).report == ["1/1: locked", corrected("1/2", 5)]
}

test "a lock in an alternative goes for the segment that it names, or else for all" {
  alternative = "<alt-trans mid='1'><target><x locked='true'/></target></alt-trans>"
  expect spread_to(pair(alternative)).report == ["1/1: locked", corrected("1/2", 5)]
  expect spread_to(pair(alternative.replace("mid", "id"))).report == ["1/1: locked", "1/2: locked"]
}

test "the originals may come after the target" {
  originals = "<seg-source>{marked("[1:{tighten(4)}] [2:{tighten(5)}]")}</seg-source>"
  body = pair().replace(originals, "").replace("</target>", "</target>{originals}")
  expect spread_to(body).report == [corrected("1/1", 4), corrected("1/2", 5)]
}

test "a <seg-source> without marks splits nothing, and a new target follows it" {
  start = "<trans-unit id='1'><source>{tighten(4)}</source><seg-source>{tighten(4)}</seg-source>"
  outcome = spread_to("{start}</trans-unit>")
  expect outcome.report == [corrected("1", 4)]
  expect outcome.body().starts_with("{start}<target state=\"translated\">{fixed(4)}</target>")
}

// Tries `body` in the job and in the corrections.
fn expect_refusal(body: Str, message: Str) {
  hers = unit(0, tighten(3), fixed(3), "final")
  name = each("fixes", "job")
  files = ["fixes", "job"].map(other => file(if other == name { hers + body } else { hers }))
  _ = job.run(File { name: "fixes", text: files[0] }, [
    File { name: "job", text: files[1] },
  ]) catch job.Unreadable(bad) {
    expect bad.file == name and bad.error.message == message
    return
  }

  panic("it wasn't refused")
}

test "marks that are nested, lack a mid or share one are refused" {
  (originals, message) = each(
    ("[1:A [2:B]]", "this segment is nested in another, or in a tag's code"),
    ("<ph><sub>[1:A]</sub></ph>", "this segment is nested in another, or in a tag's code"),
    ("[1:A]<mrk mtype='seg'>B</mrk>", "this segment has no mid"),
    ("[:A]", "this segment has no mid"),
    ("[1:A][2:B][1:C]", "another segment has this mid"),
    ("[1 a:A][1_x0020_a:B]", "another segment has this mid"),
  )
  expect_refusal(split_unit(1, originals, ""), message)
}

// Each item is an entry's attributes.
fn entries(attributes: [Str]) -> Text {
  "<sdl:seg-defs>{attributes.map(own => "<sdl:seg {own}/>").join("")}</sdl:seg-defs>"
}

test "an entry speaks for its segment alone" {
  (entry, outcome) = each(
    (entries(["id='1' conf='Translated' locked='true'"]), "1/1: locked"),
    ("<seg id='1'><value locked='true'/></seg>", "1/1: locked"),
    (entries(["id='1'", "id='1' translate='no'"]), "1/1: locked"),
    (entries(["id='1' conf='ApprovedTranslation'"]), "1/1: reviewed separately"),
    (entries(["id='1' conf='ApprovedSignOff'"]), "1/1: reviewed separately"),
    (entries(["id='1' conf='RejectedSignOff' locked='false'"]), corrected("1/1", 4)),
  )
  found = spread_to(pair(entry))
  expect found.report == [outcome, corrected("1/2", 5)]
  expect found.body().ends_with("{entry}</trans-unit>")
}

test "in a mid, _x0020_ stands for a space" {
  body = pair(entries(["id='{each("5 b", "5_x0020_b")}' locked='true'"]))
  expect spread_to(body.replace(`mid="2"`, `mid="5_x0020_b"`)).report
    == [corrected("1/1", 4), "1/5_x0020_b: locked"]
}

test "an entry that names no segment is refused only if it's locked or reviewed" {
  id = each("id='9'", "")
  expect spread_to(pair(entries(["{id} conf='Draft'"]))).report
    == [corrected("1/1", 4), corrected("1/2", 5)]
  stray = entries(["id='1'", "{id} {each("locked='true'", "conf='ApprovedSignOff'")}"])
  expect_refusal(pair(stray), "this locked or reviewed entry names no segment")
}

test "the segment that she corrected is approved in its entry, and the state stays" {
  (originals, target) = ("[1:{tighten(3)}]", "<target state='new'>[1:{usual(3)}]</target>")
  new_target = target.replace(usual(3), fixed(3))
  hers = split_unit(1, originals, new_target + entries(["id='1' conf='ApprovedSignOff'"]))
  before = split_unit(1, originals, target + entries([each("id='1' ", "id='1' conf = 'Draft' ")]))
  approved = entries([`id='1' conf="ApprovedTranslation" `])
  expect spread(file(hers), file(before)).body()
    == split_unit(1, originals, new_target + version("1", 3, usual(3)) + approved)
}

test "a blank segment, or a copy whose entry has no conf, is filled in and marked as translated" {
  originals = "[1:{tighten(4)}] [2:{tighten(5)}] [3:{tighten(6)}] [4:{tighten(7)}] [5:{tighten(8)}]"
  target = `<target><mrk mtype="seg" mid="1"/> `
    + "[2:{tighten(5)}] [3:{tighten(6)}] [4:{usual(7)}] [5:{tighten(8)}]</target>"
  before = entries(["id='1' conf='Draft'", "id='2'", "id='3' conf='Draft'", "id='4'"])
  expect spread_to(split_unit(1, originals, target + before)).body() == split_unit(
    1,
    originals,
    "<target>[1:{fixed(4)}] [2:{fixed(5)}] [3:{tighten(6)}] [4:{fixed(7)}] [5:{tighten(8)}]</target>"
      + note("3", comment("0", Doubt.wording.reason(), fixed(6)))
      + note("5", comment("0", Doubt.wording.reason(), fixed(8)))
      + version("1", 4, "")
      + version("2", 5, tighten(5)).replace("<target>", `<target state="new">`)
      + version("4", 7, usual(7))
      + entries([
        `id='1' conf="Translated"`,
        `id='2' conf="Translated"`,
        "id='3' conf='Draft'",
        "id='4'",
      ]),
  )
}

test "a copy that a run wrote is a wording, though its target is still new" {
  target = "<target state='new'>[1:] [2:]</target>"
  body = unit(0, tighten(3), usual(3))
    + unit(1, tighten(4), "Anders.")
    + split_unit(2, "[1:{tighten(5)}] [2:{switch_off}]", target)
  first = spread(file(unit(0, tighten(3), tighten(3), "final")), file(body))
  expect spread(file(unit(1, tighten(4), fixed(4), "final")), first.text).report
    .has("2/1: doubtful: {comment("1", Doubt.wording.reason(), fixed(5))}")
}

test "a missing or blank target is made from all that's outside the marks" {
  originals = "<g id='1'>[1:{switch_off}] [2:{tighten(4)} ]</g> &amp; [3:{tighten(5)}][4:Stop]<x/>"
  made = "<g id='1'>[1:] [2:{fixed(4)} ]</g> &amp; [3:{fixed(5)}][4:]<x/></target>"
  versions = version("2", 4, "") + version("3", 5, "")
  expect spread_to(split_unit(1, originals, each("", "<target/>", "<target>\n </target>"))).body()
    == split_unit(1, originals, "<target>{made}{versions}")
  expect spread_to(split_unit(1, originals, `<target xml:lang='de' state="new"/>`)).body()
    == split_unit(1, originals, "<target xml:lang='de' state=\"new\">{made}{versions}")
}

test "a target that's made for a lone segment gets a state, unless there's an entry" {
  (originals, blank) = ("<g>[1:{tighten(4)}]</g>", each("", "<target/>"))
  made = "<g>[1:{fixed(4)}]</g></target>{version("1", 4, "")}"
  expect spread_to(split_unit(1, originals, blank)).body()
    == split_unit(1, originals, "<target state=\"translated\">{made}")
  expect spread_to(split_unit(1, originals, blank + entries(["id='1'"]))).body()
    == split_unit(1, originals, "<target>{made}{entries([`id='1' conf="Translated"`])}")
}

test "a comment alone makes no target, and follows one that's made" {
  doubtful = "[1:Tighten the <g>M8</g> bolts to 4 Nm.]"
  doubt = note("1", comment("0", Doubt.tags.reason()))
  expect spread_to(split_unit(1, doubtful + "[2:Stop]", "")).body()
    == split_unit(1, doubtful + "[2:Stop]", doubt)

  originals = "{doubtful}[2:{tighten(5)}]"
  expect spread_to(split_unit(1, originals, "")).body()
    == split_unit(1, originals, "<target>[1:][2:{fixed(5)}]</target>{doubt}{version("2", 5, "")}")
}

fn missplit_target() -> Text {
  (first, second) = ("[1:{fixed(4)}]", "[2:{usual(5)}]")
  inside = each(
    "{usual(4)} {usual(5)}",
    "<g id='1'> </g>",
    "[1:]",
    first,
    first + first,
    first + second + second,
    first + second + "[3:]",
    first + second + "<mrk mtype='seg'/>",
    first + "[3:{usual(5)}]",
    "[1:{fixed(4)} {second}]",
  )
  "<target>{inside}</target>"
}

fn two_torques(rest: Str) -> Text { split_unit(1, "[1:{tighten(4)}] [2:{tighten(5)}]", rest) }

test "each unprotected repeat is doubtful where a target doesn't have each mark once" {
  (target, doubt) = (missplit_target(), comment("0", Doubt.missplit.reason()))
  outcome = spread_to(two_torques(target))
  expect outcome.report == ["1/1: doubtful: {doubt}", "1/2: doubtful: {doubt}"]
  expect outcome.body() == two_torques(target + note("1", doubt) + note("2", doubt))

  protected = two_torques(target + entries(["id='1' locked='1'", "id='2' conf='ApprovedSignOff'"]))
  left = spread_to(protected)
  expect left.body() == protected and left.report == ["1/1: locked", "1/2: reviewed separately"]
}

test "a lock counts in a missplit target too" {
  whole = two_torques("<target><mrk mtype='protected'>{usual(4)} {usual(5)}</mrk></target>")
  expect spread_to(whole).report == ["1/1: locked", "1/2: locked"]
  expect spread_to(
    two_torques("<target><g locked='1'>[1:{usual(4)}]</g>{usual(5)}</target>")
  ).report == ["1/1: locked", "1/2: doubtful: {comment("0", Doubt.missplit.reason())}"]
}

test "a correction that's made in or on a missplit unit refuses the run" {
  approved = entries(["id='2' conf='ApprovedTranslation'"])
  target = missplit_target()
  (hers, body, problem) = each(
    (two_torques(target + approved), pair(), Problem.missplit),
    (pair(approved), two_torques(target), Problem.missplit_in_job),
  )
  expect spread(file(hers), file(body)) fails Rejected {
    rejections: [Rejection { correction: "manual#1/2", problem }],
  }
}

test "a missplit unit in CORRECTIONS does no harm if it isn't reviewed" {
  hers = unit(0, tighten(3), fixed(3), "final") + two_torques(missplit_target())
  expect spread(file(hers), file(unit(0, tighten(3), usual(3)))).report
    == [corrected("0", 3), "1 corrected"]
}

test "segments and unsplit units are repeats of each other" {
  (x200, ab7) = (`<g id="6">X200</g>`, `<g id="7">AB-7</g>`)
  originals = "<g id='5'>[1:{switch_off}] [2:Tighten the {x200} bolts to 2.5 Nm.]</g>"
  hers = split_unit(
    1,
    originals,
    "<target><g id='5'>[1:Zuerst die Maschine ausschalten.] [2:Die Schrauben {x200} mit 2,5 Nm anziehen.]</g></target>"
      + entries(["id='1' conf='Translated'", "id='2' conf='ApprovedTranslation'"]),
  )
  body = split_unit(
    1,
    originals,
    "<target><g id='5'>[1:{ausmachen}] [2:Die Bolzen {x200} auf 2,5 Nm drehen.]</g></target>"
      + entries(["id='1' conf='Translated'", "id='2' conf='Translated'"]),
  )
    + split_unit(
      2,
      "[3:Tighten the {ab7} bolts to 12.75 Nm.] <x id='8'/>[4:{switch_off}] [5:{tighten(4)}]",
      "<target>[5:{usual(4)}] <x id='8'/>[4:{ausmachen}] [3:Die Bolzen {ab7} auf 12,75 Nm drehen.]</target>",
    )
    + unit(3, tighten(9), usual(9))
    + unit(4, tighten(30), usual(30))
      .replace("<target", "<seg-source>{tighten(30)}</seg-source><target")
  first = spread(file(hers), file(body))
  expect first.report == [
    "1/2: corrected: Die Schrauben {x200} mit 2,5 Nm anziehen.",
    "2/3: corrected: Die Schrauben {ab7} mit 12,75 Nm anziehen.",
    corrected("2/5", 4),
    corrected("3", 9),
    corrected("4", 30),
    "5 corrected",
  ]
  expect spread(file(hers), first.text).report == ["5 already right"]
}

test "neighbors run on across units, and past those between paragraphs" {
  (choose, appears) = ("Choose a file from the list.", "The file appears in a window.")
  gap = "<trans-unit id='gap' translate='no'><source><x id='2'/></source></trans-unit>"
  units = [
    split_unit(1, "[1:{choose}]", ""),
    split_unit(3, "[2:Open]", "<target>[2:Offen]</target>"),
    split_unit(5, "[3:{appears}] [4:The valve has two positions.]", ""),
    split_unit(7, "[5:Open]", "<target>[5:Offen]</target>"),
    split_unit(
      9,
      "[6:{choose}] [7:Open] [x:<x/>] [8:{appears}] [9:Open] [10:{choose}]",
      "<target>[6:] [7:Offen] [x:] [8:] [9:Offen] [10:]</target>",
    ),
    gap + unit(12, "Open", "Offen") + split_unit(13, "[11:{appears}]", ""),
  ]
  approved = "<target>[2:Öffnen]</target>{entries(["id='2' conf='ApprovedSignOff'"])}"
  doubt = comment("3/2", Doubt.neighbors.reason(), "Öffnen")
  expect spread(file(split_unit(3, "[2:Open]", approved)), file(units.join(gap))).report == [
    "3/2: corrected: Öffnen",
    "7/5: doubtful: {doubt}",
    "9/7: corrected: Öffnen",
    "9/9: doubtful: {doubt}",
    "12: corrected: Öffnen",
    "3 corrected, 2 doubtful",
  ]
}

test "copies in a new target are filled in, and the others stay untranslated for a later run" {
  originals = "[1:{tighten(7)}] [2:{switch_off}] [3:{tighten(8)}]"
  first = spread_to(split_unit(1, originals, "<target state='new'>{originals}</target>"))
  expect first.report == [corrected("1/1", 7), corrected("1/3", 8)]
  second = spread(
    file(unit(2, switch_off, ausmachen, "final")),
    file(first.body() + unit(2, switch_off, "Aus.")),
  )
  expect second.report[0] == "1/2: corrected: {ausmachen}"
}

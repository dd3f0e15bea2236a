import ./samples { parse }

test "whole pairs and placeholders may move" {
  expect is_kept(parse("<i>B<br/><b>A</b></i>"), parse("<b>A</b><br/><i>B</i>"))
}

test "pairs may not cross, close early or stay open" {
  translation = each("<b><i>A</b></i>", "</b>A<b><i></i>", "<b><i>A</i>")
  expect not is_kept(parse(translation), parse("<b>A</b><i>B</i>"))
}

test "unpaired tags keep their order, and the pairs that they're in" {
  original = parse("<end?>A <b>B<start?></b> <i>C</i>")
  expect is_kept(parse("<i>C</i><end?> <b><start?>B</b> A"), original)

  moved = each(
    "<b>B<start?></b> <end?>A <i>C</i>",
    "<end?>A <b>B</b><start?> <i>C</i>",
    "<i><end?>C</i> <b>B<start?></b> A",
    "<end?>A <i><b>B<start?></b> C</i>",
  )
  expect not is_kept(parse(moved), original)
}

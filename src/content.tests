import ./samples { parse }

test "repeats may differ in numbers, codes and tags" {
  other = each(
    "Fit 12 screws to the B-7.",
    "Fit <b>2.5</b> screws to the 300.",
    " <i>Fit 4 screws to the X200.</i><br/>\n",
  )
  expect shape(parse(other)) == shape(parse("Fit 4 screws to the X200."))
}

test "repeats differ in nothing else" {
  other = each("Fit 4 screws to the X200", "fit 4 screws to the X200.", "Fit screws to the X200.")
  expect shape(parse(other)) != shape(parse("Fit 4 screws to the X200."))
}

test "values may be reordered and respelled" {
  expect keeps_values(parse("<b>X2</b>: 1.250,5 <br/>"), parse("<br/>1,250.5 for <b>X2</b>"))
}

test "values may not be changed, dropped, added or repeated" {
  other = each("<b>X2</b> 25", "<b>X3</b> 2.5", "X2 2.5", "<i>X2</i> 2.5", "<b>X2</b> 2.5, 2.5", "")
  expect not keeps_values(parse(other), parse("<b>X2</b> 2.5"))
}

test "values that end up side by side are read as one" {
  joined = assemble_original([pieces.words("X"), pieces.number("1"), pieces.number("2")])
  expect values(joined) == ["X12"]
}

test "three words are very short, and four aren't" {
  expect is_very_short(parse(""))
  expect is_very_short(parse("Turn <b>it</b> off – 5 X200 !"))
  expect not is_very_short(parse("Turn it off now."))
  expect is_very_short(parse("关闭电源。"))
  expect not is_very_short(parse("清洁之前请关闭电源。"))
}

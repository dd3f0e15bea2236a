import ./samples { parse }

test "repeats may differ in numbers, codes and tags" {
  other = each(
    "Fit 12 screws to the B-7.",
    "Fit <b>2.5</b> screws to the 300.",
    " <i>Fit 4 screws to the X200.</i><br/>\n",
  )
  expect shape(parse(other)) == shape(parse("Fit 4 screws to the X200."))
}

test "repeats differ in nothing else" {
  other = each("Fit 4 screws to the X200", "fit 4 screws to the X200.", "Fit screws to the X200.")
  expect shape(parse(other)) != shape(parse("Fit 4 screws to the X200."))
}

test "values may be reordered and respelled" {
  expect keeps_values(parse("<b>X2</b>: 1.250,5 <br/>"), parse("<br/>1,250.5 for <b>X2</b>"))
}

test "values may not be changed, dropped, added or repeated" {
  other = each("<b>X2</b> 25", "<b>X3</b> 2.5", "X2 2.5", "<i>X2</i> 2.5", "<b>X2</b> 2.5, 2.5", "")
  expect not keeps_values(parse(other), parse("<b>X2</b> 2.5"))
}

test "values that end up side by side are read as one" {
  joined = assemble_original([pieces.words("X"), pieces.number("1"), pieces.number("2")])
  expect values(joined) == ["X12"]
}

test "three words are very short, and four aren't" {
  expect is_very_short(parse(""))
  expect is_very_short(parse("Turn <b>it</b> off – 5 X200 !"))
  expect not is_very_short(parse("Turn it off now."))
  expect is_very_short(parse("关闭电源。"))
  expect not is_very_short(parse("清洁之前请关闭电源。"))
}

fn translation_keeps_values(translation: Str, original: Str) -> Bool {
  keeps_values(samples.parse_translation(translation, original), parse(original))
}

test "a translation keeps a negative number after any punctuation or unspaced letter" {
  before = each("为", "は", "คือ", "：", "（", "„", "\"", "=", "≥", "~", "/")
  minus = each("-", "\u{2212}", "\u{2013}")
  expect translation_keeps_values("{before}{minus}2,5", "at -2.5")
  expect translation_keeps_values("{before}{minus}5℃-5℃", "from -5 to 5")
  expect translation_keeps_values("5{before}{minus}5", "from 5 to -5")
  expect not translation_keeps_values("{before}2,5", "at -2.5")
}

test "a dash that joins a word or a number to the next isn't a minus sign" {
  expect not translation_keeps_values("{each("Stufe", "ב", "-")}-5", "at -5")
  expect not translation_keeps_values("2-5", "2 to -5")
  expect translation_keeps_values("5月-10月", "5 to 10")
}

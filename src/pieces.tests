// Shows numbers in round brackets and codes in square ones.
fn marked(text: Str) -> Text {
  split(text)
    .map(piece => match piece.kind {
      :number => "({piece.text})"
      :code => "[{piece.text}]"
      else => piece.text
    })
    .join("")
}

test "finds numbers" {
  expect marked("Use 2 of the 1,250.5 ml.") == "Use (2) of the (1,250.5) ml."
  expect marked("From -5 to 5-10 °C") == "From (-5) to (5)-(10) °C"
  expect marked("5mm, 12V and a 12-V-Batterie") == "(5)mm, (12)V and a (12)-V-Batterie"
  expect marked("am 12.03.2026, Version 3.2.1") == "am (12).(03).(2026), Version (3.2.1)"
}

test "finds codes" {
  expect marked("Fit AB-1200/X, M8 or v2.1.") == "Fit [AB-1200/X], [M8] or [v2.1]."
  expect marked("X200-Drucker, X200-Räder") == "[X200]-Drucker, [X200]-Räder"
  expect marked("4X200 und АБ-12") == "[4X200] und [АБ-12]"
  expect marked("将X200拧紧5次") == "将[X200]拧紧(5)次"
  expect marked("USB-C and ISO 9001") == "USB-C and ISO (9001)"
}

test "splitting loses nothing" (picks: List<u8>, other: Text) {
  alphabet = "019.,- _/AaÄ'−٣将".char_list()
  text = Text.from_chars(picks.map(pick => alphabet[Int(pick) % alphabet.size])) + other
  expect split(text).map(piece => piece.text).join("") == text
}

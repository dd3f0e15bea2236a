fn first_number(text: Str) -> Text {
  chars = text.char_list()
  Text.from_chars(chars[..end(chars, 0)])
}

test "a number takes in its separators, but not the punctuation after it" {
  expect first_number("1,250.5.") == "1,250.5"
  expect first_number("3, 4") == "3"
  expect first_number("1 250,5 kg") == "1 250,5"
  expect first_number("2 10 mm screws") == "2"
  expect first_number("2026 100") == "2026"
  expect first_number("2.5 100") == "2.5"
}

test "all spellings of a number have one identity" {
  spelling = each("1,250.5", "1.250,5", "1\u{202f}250,5", "1'250.5", "1250,5", "١٢٥٠٫٥")
  expect identity(spelling) == "1250.5"
}

test "different numbers have different identities" {
  spellings = ["25", "2.5", "2.50", "-25", "025", "0.025", "2,500", "10.100.5", "10,100.5"]
  expect Set.of(spellings.map(spelling => identity(spelling))).size == spellings.size
}

expect identity("\u{2212}5") == identity("-5")

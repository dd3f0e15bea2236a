fn first_number(text: Str) -> Text {
  chars = text.char_list()
  Text.from_chars(chars[..end(chars, 0)])
}

test "a number takes in its separators, but not the punctuation after it" {
  expect first_number("1,250.5.") == "1,250.5"
  expect first_number("3, 4") == "3"
  expect first_number("1 250,5 kg") == "1 250,5"
  expect first_number("2 10 mm screws") == "2"
  expect first_number("2026 100") == "2026"
  expect first_number("2.5 100") == "2.5"
}

test "all spellings of a number have one identity" {
  spelling = each("1,250.5", "1.250,5", "1\u{202f}250,5", "1'250.5", "1250,5", "١٢٥٠٫٥")
  expect identity(spelling) == "1250.5"
}

test "different numbers have different identities" {
  spellings = ["25", "2.5", "2.50", "-25", "025", "0.025", "2,500", "10.100.5", "10,100.5"]
  expect Set.of(spellings.map(spelling => identity(spelling))).size == spellings.size
}

expect identity("\u{2212}5") == identity("-5")

test "a number gets the separators that the reviewer used" {
  expect Style("2.5", "2,5").spell("10.75", "10.75") == "10,75"
  expect Style("1,000.5", "1 000,5").spell("12,500,000", none) == "12 500 000"
  expect Style("1,000", "1000").spell("2,500", none) == "2500"
  expect Style("-5", "\u{2212}5").spell("-20", none) == "\u{2212}20"
  expect Style("3.2", "3.2").spell("4.1.7", none) == "4.1.7"
  expect Style("1000", "1.000").spell("1000", "1000") == "1.000"
}

test "where she shows nothing, a number keeps its own spelling" {
  expect Style("5", "5").spell("2.5", "2,5") == "2,5"
  expect Style("5", "5").spell("2000", "2.000") == "2.000"
  expect Style("5", "5").spell("2000", none) == "2000"
  expect Style("2.5", "٢٫٥").spell("3.5", "٣٫٥") == "٣٫٥"
}

test "separators are never guessed" {
  expect Style("5", "5").spell("2.5", none) is none
  expect Style("2.5", "2,5").spell("1,250", none) is none
  expect Style("1.000", "1000").spell("2.5", none) is none
}

expect Style("1,500", "1.500") == Style("27,500", "27.500")

// What the points of a number may stand for.
table Sample | text: Str     | may_be_decimal: Bool | may_be_thousands: Bool {
  decimal    | "2.5"         | true                 | false
  small      | "0.125"       | true                 | false
  precise    | "1250.125"    | true                 | false
  either     | "1.250"       | true                 | true
  millions   | "1.250.000"   | false                | true
  version    | "4.1.7"       | false                | false
  address    | "192.168.0.1" | false                | false
}

test "a separator is changed only where it can mean what hers did" {
  (hers, own) = (each(Sample.all), each(Sample.all))
  means_the_same = (hers.may_be_decimal and own.may_be_decimal)
    or (hers.may_be_thousands and own.may_be_thousands)
    or [hers, own].all(sample => not sample.may_be_decimal and not sample.may_be_thousands)
  expect Style(hers.text, hers.text.replace(".", ",")).show(own.text)
    == if means_the_same { own.text.replace(".", ",") } else { none }
  expect Style(hers.text, hers.text).show(own.text) == own.text
}

type FiveDigits = Int where 10_000 <= it <= 99_999
type Habit = plain | points | gaps | arabic_digits

fn Habit.write(self, number: FiveDigits) -> Text {
  match self {
    :plain => "{number}"
    :points => number.with_commas().replace(",", ".")
    :gaps => number.with_commas().replace(",", "\u{202f}")
    :arabic_digits =>
      Text.from_chars("{number}".char_list().map(c => "٠١٢٣٤٥٦٧٨٩".char_list()[Int(c) - Int('0')]))
  }
}

// Otherwise her corrections of a table's rows aren't merged, and each is adapted to every row.
test "a style depends on how she writes a number, and not on which number it is" (
  one: FiveDigits,
  other: FiveDigits,
  habit: Habit,
) {
  (fraction, written) = each(("", ""), (".5", ",5"))
  style = Style("{one}{fraction}", habit.write(one) + written)
  expect style == Style("{other}{fraction}", habit.write(other) + written)
  expect style.spell("{other}{fraction}", none) == habit.write(other) + written
}

test "her grouping isn't put on a number of another length, or on one that it would change" {
  expect Style("10000", "10.000").show(each("2026", "100000", "01234")) is none
}

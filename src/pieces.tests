// Shows numbers in round brackets and codes in square ones.
fn marked(text: Str, original: Str? = none) -> Text {
  split(text, original.map(source => Vocabulary.of(split(source))))
    .map(piece => match piece.kind {
      :number => "({piece.text})"
      :code => "[{piece.text}]"
      else => piece.text
    })
    .join("")
}

test "finds numbers" {
  expect marked("Use 2 of the 1,250.5 ml.") == "Use (2) of the (1,250.5) ml."
  expect marked("From -5 to 5-10 °C") == "From (-5) to (5)-(10) °C"
  expect marked("5mm, 12V and a 12-V-Batterie") == "(5)mm, (12)V and a (12)-V-Batterie"
  expect marked("am 12.03.2026, Version 3.2.1") == "am (12).(03).(2026), Version (3.2.1)"
}

test "finds codes" {
  expect marked("Fit AB-1200/X, M8 or v2.1.") == "Fit [AB-1200/X], [M8] or [v2.1]."
  expect marked("X200-Drucker, X200-Räder") == "[X200]-Drucker, [X200]-Räder"
  expect marked("4X200 und АБ-12") == "[4X200] und [АБ-12]"
  expect marked("将X200拧紧5次") == "将[X200]拧紧(5)次"
  expect marked("USB-C and ISO 9001") == "USB-C and ISO (9001)"
}

test "finds codes that end in small letters, or start with digits" {
  expect marked("HX-200b, RX-7a, i7-9700k, v2.1a") == "[HX-200b], [RX-7a], [i7-9700k], [v2.1a]"
  expect marked("4711-AB, 1756-ENBT/A, 2/4711-AB") == "[4711-AB], [1756-ENBT/A], (2)/[4711-AB]"
  expect marked("650-VA, 4711-A, 1500-Watt, 1500-VAs, 0.1234-AB")
    == "(650)-VA, (4711)-A, (1500)-Watt, (1500)-VAs, (0.1234)-AB"
  expect marked("-4711-AB, -1500-VAs") == "-[4711-AB], (-1500)-VAs"
  expect marked("5-10mm/X2, X200-50Hz") == "(5)-(10)mm/[X2], [X200]-(50)Hz"
}

test "what might or might not be a code isn't one" {
  expect marked("200X, 750-352, iX-500, Gen-2") == "(200)X, (750)-(352), iX-(500), Gen-(2)"
}

test "splitting loses nothing" (picks: List<u8>, other: Text) {
  alphabet = "019.,- _/AaÄ'−٣将".char_list()
  text = Text.from_chars(picks.map(pick => alphabet[Int(pick) % alphabet.size])) + other
  expect split(text).map(piece => piece.text).join("") == text

  // With this original, many of the text's compounds can be cut.
  vocabulary = Vocabulary.of(split(text.replace("-", " ; ")))
  expect split(text, vocabulary).map(piece => piece.text).join("") == text
}

test "a compound counts as the pieces that its original has" {
  expect marked("ISO-9001-Zertifikat", "ISO 9001") == "ISO-(9001)-Zertifikat"
  expect marked("LED\u{2011}AB\u{2011}7", "AB-7 LED-lit") == "LED\u{2011}[AB\u{2011}7]"
  expect marked("USB-C-X200", "X200 USB-C") == "USB-C-[X200]"
  expect marked("将X200-LED拧紧", "将X200的LED拧紧") == "将[X200]-LED拧紧"
  expect marked("X200-5mm, 1500-VA", "X200 5mm, 1500VA") == "[X200]-(5)mm, (1500)-VA"
  expect split("die ISO-9001-Norm", Vocabulary.of(split("ISO 9001")))
    == [words("die ISO-"), number("9001"), words("-Norm")]
}

test "a number in a compound may be spelled for the translation" {
  expect marked("DIN-1.250,5-Norm", "DIN 1,250.5") == "DIN-(1.250,5)-Norm"
  expect marked("M8-2,5mm-LED", "M8 LED, 2.5mm or 2") == "[M8]-(2,5)mm-LED"
  expect marked("das -1500-VDC-Teil", "-1,500 VDC") == "das (-1500)-VDC-Teil"
  expect marked("M8-2,5-B", "M8 2.5") == "[M8-2],(5)-B"
  expect marked("LED-AB-7 100 Stück", "100 AB-7 LED") == "LED-[AB-7] (100) Stück"
}

test "a compound keeps its original's codes whole" {
  expect marked("AB-7, AB-7-LED", "AB-7, AB 7 LED") == "[AB-7], [AB-7]-LED"
  expect marked("X1-A-2", "X1-A, X1, A-2") == "[X1]-[A-2]"
  expect marked("HX-200-LED", "HX-200b LED") == "[HX-200-LED]"
}

test "anything else is another code" {
  original =
    each("X200", "X200 b", "X200 Box", "X200 USB", "X200 B52", "X200 5B", "X200 USB-B", "X20 B")
  expect marked("X200-B", original) == "[X200-B]"
  expect marked("X200/B, X200_B", "X200 B") == "[X200/B], [X200_B]"
  expect marked("RX-7a", "a RX 7") == "[RX-7a]"
  expect marked("ISO-900", "ISO 9001") == "[ISO-900]"
}

type Digits = Int where 0 <= it <= 99_999
type LongDigits = Int where 1000 <= it <= 999_999

table Capitals | text: Str {
  two          | "AB"
  four         | "ENBT"
  cyrillic     | "АБ"
}

table Small | text: Str {
  one       | "b"
  two       | "mm"
  accented  | "é"
}

table Hyphen   | text: Str {
  plain        | "-"
  non_breaking | "\u{2011}"
}

type CodePart =
  | digits(Digits)
  | capitals(Capitals)
  | suffixed(Digits, Small)
  | prefixed(Small, Digits)

fn CodePart.text(self) -> Text {
  match self {
    :digits(digits) => "{digits}"
    :capitals(capitals) => capitals.text
    :suffixed(digits, small) => "{digits}{small.text}"
    :prefixed(small, digits) => "{small.text}{digits}"
  }
}

// The shortest code of each form, such as X200, HX-200, HX-200b and 4711-AB.
type Stem =
  | joined(Capitals, Digits)
  | hyphenated(Capitals, Digits, Small?)
  | small_first(Small, Digits)
  | digits_first(LongDigits, Capitals)

data Code { stem: Stem, later_parts: List<CodePart>, hyphen: Hyphen }

fn Code.text(self) -> Text {
  stem: Text = match @stem {
    :joined(capitals, digits) => "{capitals.text}{digits}"
    :hyphenated(capitals, digits, small) => "{capitals.text}-{digits}{small?.text else ""}"
    :small_first(small, digits) => "{small.text}{digits}"
    :digits_first(digits, capitals) => "{digits}-{capitals.text}"
  }

  (stem + @later_parts.map(part => "-{part.text()}").join("")).replace("-", @hyphen.text)
}

table Setting | before: Str | after: Str {
  alone       | ""          | ""
  sentence    | "Fit the "  | "."
  compound    | "Ersatz-"   | "-Filter"
  brackets    | "("         | "), too"
  chinese     | "将"        | "拧紧"
  bullet      | "-"         | " filter"
}

// A letter that was left among the words could be mistyped unnoticed, and would hide a repeat.
test "a code of any form is read whole" (code: Code, setting: Setting) {
  expect marked("{setting.before}{code.text()}{setting.after}")
    == "{setting.before}[{code.text()}]{setting.after}"
}

test "a measure or a range of them is never a code" (low: Digits, high: Digits, unit: Small) {
  expect marked("{low}{unit.text}") == "({low}){unit.text}"
  expect marked("{low}V, {low}-V") == "({low})V, ({low})-V"
  expect marked("{low}-{high}{unit.text}") == "({low})-({high}){unit.text}"
  expect marked("{low}{unit.text}-{high}{unit.text}") == "({low}){unit.text}-({high}){unit.text}"
  expect marked("1.{low}{unit.text}/2.{high}{unit.text}")
    == "(1.{low}){unit.text}/(2.{high}){unit.text}"
}

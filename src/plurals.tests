import ./samples { parse }

fn is_doubtful(language: Str, corrected: Str, adapted: Str, present: Str = "") -> Bool {
  may_disagree(forms(parse(corrected), language), parse(adapted), parse(present), language)
}

test "a word that she chose for one number may not suit another" {
  expect is_doubtful("de", "1 Datei", "5 Datei", "5 Dateien")
  expect is_doubtful("de-ch", "<b>5</b> Dateien", "<b>1</b> Dateien")
  expect not is_doubtful("de", "2 Dateien", "21 Dateien", "21 Files")
}

test "a word that was there already is safe, and so is no word" {
  expect not is_doubtful("de", "Mit 1 Nm anziehen", "Mit 5 Nm anziehen", "Mit 5 Nm drehen")
  expect not is_doubtful("de", "Schritt 1: Los", "Schritt 2: Los")
}

test "each language has its own forms" {
  expect not is_doubtful("tr", "1 dosya", "5 dosya")
  expect is_doubtful("sl", "2 datoteki", "{each("3", "22")} datoteki")
  expect is_doubtful("ru", "5 файлов", "{each("1", "2", "4", "21", "103", "2,5")} файлов")
  expect not is_doubtful("ru", "5 файлов", "{each("0", "10", "11", "14", "112", "1 000")} файлов")
}

const english = "1st 2nd 3rd 4th 10th 11th 12th 13th 21st 22nd 23rd 101st 111th 1,002nd"
const french = "1er 2e 3e 11e 21e 101e"

// Returns the number and its ending.
fn each_ordinal(ordinals: Str) -> (Text, Text) {
  [number, ending] = parse(each(ordinals.words().list())) else panic("expected an ordinal")
  (number.text, ending.text)
}

test "an ordinal's ending is carried just to the numbers that take it" {
  (language, ordinals) = each(("en-gb", english), ("fr", french))
  (her_number, her_ending) = each_ordinal(ordinals)
  (number, ending) = each_ordinal(ordinals)
  raised = each(her_ending, "<b>{her_ending}</b>")
  expect is_doubtful(language, "{her_number}{raised} x", "{number}{raised} x")
    == (ending != her_ending)
}

test "a unit isn't an ordinal's ending, and nor is what the translation had already" {
  expect not is_doubtful("en", "1mm or 1stop", "2mm or 2stop")
  expect not is_doubtful("de", "1st", "2st")
  expect not is_doubtful("en", "Weighs 21st", "Weighs 12st", "Is 12st")
}

import ./samples { parse }

fn is_doubtful(language: Str, corrected: Str, adapted: Str, present: Str = "") -> Bool {
  may_disagree(forms(parse(corrected), language), parse(adapted), parse(present), language)
}

test "a word that she chose for one number may not suit another" {
  expect is_doubtful("de", "1 Datei", "5 Datei", "5 Dateien")
  expect is_doubtful("de-ch", "<b>5</b> Dateien", "<b>1</b> Dateien")
  expect not is_doubtful("de", "2 Dateien", "21 Dateien", "21 Files")
}

test "a word that was there already is safe, and so is no word" {
  expect not is_doubtful("de", "Mit 1 Nm anziehen", "Mit 5 Nm anziehen", "Mit 5 Nm drehen")
  expect not is_doubtful("de", "Schritt 1: Los", "Schritt 2: Los")
}

test "each language has its own forms" {
  expect not is_doubtful("tr", "1 dosya", "5 dosya")
  expect is_doubtful("sl", "2 datoteki", "{each("3", "22")} datoteki")
  expect is_doubtful("ru", "5 файлов", "{each("1", "2", "4", "21", "103", "2,5")} файлов")
  expect not is_doubtful("ru", "5 файлов", "{each("0", "10", "11", "14", "112", "1 000")} файлов")
}

// "5'te" doesn't make "6'te". In Turkish, Hungarian and Finnish, the ending of a number or a code
// depends on how that's said, so it's only known to suit a value that someone has put it on.
import unicode
import ./content
import ./pieces { Piece }

table joins_ending(language: Str, c: Char) -> Bool {
  "tr" | '\'' or '\u{2019}' => true
  "hu" | '-' or '\u{2011}'  => true
  "fi" | ':'                => true
  _    | _                  => false
}

// `position` is the value's among the numbers and codes of its translation, and `value` is its
// identity.
pub data Ending { position: Int, value: Text, letters: Text }

// The endings in a translation, whose language is a tag such as tr-cy.
pub fn of(translation: [Piece], language: Str) -> List<Ending> {
  var endings = List<Ending>()
  for position, (value, text) in content.following_texts(translation) {
    (joiner, size) = text.decode_char(0) else continue
    if not joins_ending(language.cut('-').0, joiner) { continue }
    letters: Text = unicode.split_prefix_where(unicode.nfc(text[size..]), unicode.is_letter).0
    if not letters.is_empty() { endings.push(Ending { position, value, letters }) }
  }

  endings
}

// The endings of `adapted`, but for those that the `present` translation has on the same value.
pub fn added(adapted: [Piece], present: [Piece], language: Str) -> List<Ending> {
  of(adapted, language).filter(ending => {
    not of(present, language)
      .any(had => had.value == ending.value and had.letters == ending.letters)
  })
}

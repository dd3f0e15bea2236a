// "1 Datei" doesn't make "5 Datei". This module spots where a word that the reviewer chose for one
// number would follow a number that may need another form of it.
import unicode
import ./content
import ./numbers
import ./ordinals
import ./pieces { Piece }

// Two numbers of one form take the same form of a noun.
pub type Form = one | two | three_or_four | ends_in_one | ends_in_two_to_four | fraction | other

type Grammar = no_plural | singular_and_plural | slavic

table grammar_of(language: Str) -> Grammar {
  "fa" or "hu" or "id" or "ja" or "ko" or "ms" or "th" or "tr" or "vi" or "zh" => :no_plural
  "be" or "bs" or "cs" or "hr" or "pl" or "ru" or "sk" or "sl" or "sr" or "uk" => :slavic
  else => :singular_and_plural
}

// This makes every distinction that one of the Slavic languages does.
fn slavic_form(digits: Str) -> Form {
  if digits.has('.') { return :fraction }
  if digits == "1" { return :one }
  if digits == "2" { return :two }
  if digits is "3" | "4" { return :three_or_four }
  if digits.last_bytes(2).starts_with("1") { return :other }
  match digits.last_bytes(1) {
    "1" => :ends_in_one
    "2" | "3" | "4" => :ends_in_two_to_four
    else => :other
  }
}

fn form_of(value: Piece, grammar: Grammar) -> Form {
  if value.kind != :number { return :other }
  if grammar != :no_plural and value.text.chars.all(numbers.is_fraction) { return :fraction }
  digits = value.identity.trim_prefix("-")
  match grammar {
    :no_plural => :other
    :singular_and_plural => if digits == "1" { :one } else { :other }
    :slavic => slavic_form(digits)
  }
}

// The form of each number and code in a translation, whose language is a tag such as pt-br.
pub fn forms(translation: [Piece], language: Str) -> List<Form> {
  grammar = grammar_of(language.cut('-').0)
  translation.filter(piece => piece.is_number_or_code()).map(value => form_of(value, grammar))
}

// Each number and code, with the word that follows it after a space. That may be empty.
fn counted_words(translation: [Piece]) -> List<(Text, Text)> {
  content.following_texts(translation).map(((value, text)) => (value, leading_word(text)))
}

// Each number that has the ending of another ordinal, with that ending.
fn wrong_ordinals(translation: [Piece], language: Str) -> List<Text> {
  content.following_texts(translation).filter_map(((value, text)) => {
    ending = unicode.split_prefix_where(text, unicode.is_letter).0
    if ordinals.is_wrong_ending(language.cut('-').0, value, ending) { value + ending } else { none }
  })
}

fn leading_word(text: Str) -> Text {
  (space, rest) = unicode.split_prefix_where(text, c => c.is_space())
  if space.is_empty() { "" } else { unicode.split_prefix_where(rest, unicode.is_letter).0 }
}

// `adapted` is a correction whose own values had `corrected_forms`. A word is safe after a number
// of the same form, or if the `present` translation already has it after that number.
pub fn may_disagree(
  corrected_forms: [Form],
  adapted: [Piece],
  present: [Piece],
  language: Str,
) -> Bool {
  present_words = counted_words(present)
  adapted_forms = forms(adapted, language)
  for index, counted in counted_words(adapted) {
    is_new_word = not counted.1.is_empty() and not present_words.has(counted)
    if is_new_word and adapted_forms[index] != corrected_forms[index] { return true }
  }

  wrong_ordinals(adapted, language)
    .any(ordinal => not wrong_ordinals(present, language).has(ordinal))
}

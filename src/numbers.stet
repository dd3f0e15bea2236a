// Numbers as people write them. One number is 1,250.5 in English and 1.250,5 in German, so this
// module tells what a number is apart from how it's spelled, without knowing the language.
import unicode

pub fn is_minus(c: Char) -> Bool { c is '-' | '\u{2212}' | '\u{2013}' }

// These may mark either decimals or thousands. The last two are Arabic.
fn is_point(c: Char) -> Bool { c is '.' | ',' | '\u{66b}' | '\u{66c}' }

// These only ever mark thousands.
fn is_gap(c: Char) -> Bool {
  c is ' ' | '\u{a0}' | '\u{2009}' | '\u{202f}' | '\'' | '\u{2019}'
}

// One such as ½ is a number of its own, so 1½ is two, and it has no other spelling.
pub fn is_fraction(c: Char) -> Bool { c is '¼'..='¾' | '⅐'..='⅞' | '↉' }

// What numbers are made of, apart from their signs and separators.
fn is_figure(c: Char) -> Bool { unicode.is_digit(c) or is_fraction(c) }

pub fn digits_end(chars: [Char], from: Size) -> Size {
  var end = from
  while end < chars.size and unicode.is_digit(chars[end]) { end += 1 }
  end
}

// Returns the end of the number whose first digit, or whose fraction, is at `from`.
pub fn end(chars: [Char], from: Size) -> Size {
  if is_fraction(chars[from]) { return from + 1 }

  var at = digits_end(chars, from)
  var allows_gap = at - from <= 3
  while at < chars.size {
    next = digits_end(chars, at + 1)
    digit_count = next - at - 1
    if is_point(chars[at]) and digit_count > 0 {
      allows_gap = false
    } else if not (is_gap(chars[at]) and allows_gap and digit_count == 3) {
      break
    }

    at = next
  }

  at
}

// A run of digits, in ASCII, and the sign or separator before it.
data Group { mark: Char?, digits: Text }

fn groups_of(number: Str) -> List<Group> {
  var groups = List<Group>()
  for c in number.chars {
    if unicode.digit_value(c) is some(digit) {
      if groups.is_empty() { groups.push(Group { mark: none, digits: "" }) }
      groups[groups.size - 1].digits.add_int(digit)
    } else {
      groups.push(Group { mark: c, digits: "" })
    }
  }

  groups
}

// Counts the groups at the start that make up a whole number, such as the two of 1,250.5.
fn whole_group_count(groups: [Group]) -> Size {
  if groups[0].digits.size > 3 or groups[0].digits.starts_with("0") { return 1 }

  var count = 1
  while count < groups.size
      and groups[count].digits.size == 3
      and groups[count].mark == groups[1].mark {
    count += 1
  }

  // A mark that's also used for something else, as in 10.100.5, doesn't mark thousands.
  if count < groups.size and groups[count].mark == groups[1].mark { 1 } else { count }
}

// Returns a text that's the same for all spellings of a number.
pub fn identity(number: Str) -> Text {
  require not number.is_empty()

  if number.chars.all(is_fraction) { return number }

  groups = groups_of(number)
  whole_count = whole_group_count(groups)
  var plain: Text = if groups[0].mark is none { "" } else { "-" }
  for index, group in groups {
    if index >= whole_count { plain.push('.') }
    plain.add(group.digits)
  }

  plain
}

pub fn without_sign(number: Str) -> Text { unicode.split_prefix_where(number, is_minus).1 }

// True if it has just one point or comma, and three digits after that.
pub fn reads_two_ways(number: Str) -> Bool {
  groups_of(number).filter(group => group.mark is some(mark) and is_point(mark)) is [only]
    and only.digits.size == 3
}

// What a mark may stand for. The point of 1.250 is either, and a sign or those of 4.1.7 are other.
type Meaning = thousands | decimals | either | other

table may_be_alike(one: Meaning, another: Meaning) -> Bool {
  :thousands or :either | :thousands or :either => true
  :decimals or :either  | :decimals or :either  => true
  :other                | :other                => true
  _                     | _                     => false
}

// What `mark` stands for in a number that has it.
fn meaning_of(mark: Char, number: Str) -> Meaning {
  groups = groups_of(number)
  whole_count = whole_group_count(groups)
  at = groups.find_where(group => group.mark == mark) else panic("the number has the mark")
  if at == 0 { return :other }
  if at < whole_count {
    return if groups.size == 2 { :either } else { :thousands }
  }

  if at == whole_count == groups.size - 1 { :decimals } else { :other }
}

// What she wrote for a sign or a separator of the original, which may be nothing.
data Respelling { mark: Char, meaning: Meaning, written: Text }

// A mark that she kept is kept in any number.
fn Respelling.covers(self, mark: Char, number: Str) -> Bool {
  @mark == mark and (@written == "{mark}" or may_be_alike(@meaning, meaning_of(mark, number)))
}

// How a reviewer spelled one number in translation, as far as that says how to spell others.
// If the marks don't say it all, `layouts` has the original's and hers, such as 00000 and 00.000.
// It never has the number itself, so that corrections in one style compare equal.
pub type Style { layouts: (Text, Text)?, marks: List<Respelling> }

// The digits of each script are in a row, from its zero.
fn raised(digit: Char, by_count: Int) -> Char {
  Char.of(u32(Int(digit) + by_count)) else panic("it's another digit of the script")
}

fn layout_of(number: Str) -> Text {
  Text.from_chars(number.char_list().map(c => raised(c, -(unicode.digit_value(c) else 0))))
}

// `layout` has to have as many digits as the number.
fn in_layout(number: Str, layout: Str) -> Text {
  var values = number.char_list().filter_map(unicode.digit_value).reversed()
  Text.from_chars(layout.char_list().map(c => {
    if unicode.is_digit(c) { raised(c, values.pop() else panic("too few digits")) } else { c }
  }))
}

fn digits_of(number: Str) -> List<Char> { number.char_list().filter(is_figure) }

// Each sign or separator, by the count of digits before it.
fn marks_of(number: Str) -> Map<Int, Char> {
  var marks = Map<Int, Char>(), digit_count = 0
  for c in number.chars {
    if is_figure(c) { digit_count += 1 } else { marks[digit_count] = c }
  }

  marks
}

// For a code, whose place a number may take in a repeat.
pub fn Style.unknown() -> Style { Style { layouts: none, marks: [] } }

pub fn Style.new(original: Str, translated: Str) -> Style {
  var marks = List<Respelling>()
  if digits_of(original) == digits_of(translated) {
    translated_marks = marks_of(translated)
    for position, mark in marks_of(original) {
      written: Text = if translated_marks.get(position) is some(c) { "{c}" } else { "" }
      marks.push(Respelling { mark, meaning: meaning_of(mark, original), written })
    }
  }

  var style = Style { layouts: none, marks }
  if style.replace_marks(original) != translated {
    style.layouts = (layout_of(original), layout_of(translated))
  }

  style
}

// Returns none if the number has a mark that the style doesn't cover.
fn Style.replace_marks(self, number: Str) -> Text? {
  var text = ""
  for c in number.chars {
    if is_figure(c) {
      text.push_char(c)
    } else {
      text.add((try @marks.first_where(respelling => respelling.covers(c, number))).written)
    }
  }

  // She may have dropped the point of 1.000, but that of 2.5 has to stay.
  if identity(text) == identity(number) { text } else { none }
}

// Spells an original's number for its translation, if the style shows how.
pub fn Style.show(self, number: Str) -> Text? {
  if @layouts is some((original, translated)) and layout_of(number) == original {
    text = in_layout(number, translated)
    if identity(text) == identity(number) { return text }
  }

  if number.chars.all(is_figure) { none } else { @replace_marks(number) }
}

// `known_spelling` is how the translation has the number elsewhere. Returns none if neither that
// nor the style shows which separators to use.
pub fn Style.spell(self, number: Str, known_spelling: Str?) -> Text? {
  if @show(number) is some(text) { return text }
  if number.chars.all(is_figure) { known_spelling else number } else { try known_spelling }
}

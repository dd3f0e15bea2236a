// Numbers as people write them. One number is 1,250.5 in English and 1.250,5 in German, so this
// module tells what a number is apart from how it's spelled, without knowing the language.
import unicode

pub fn is_minus(c: Char) -> Bool { c is '-' | '\u{2212}' | '\u{2013}' }

// These may mark either decimals or thousands. The last two are Arabic.
fn is_point(c: Char) -> Bool { c is '.' | ',' | '\u{66b}' | '\u{66c}' }

// These only ever mark thousands.
fn is_gap(c: Char) -> Bool {
  c is ' ' | '\u{a0}' | '\u{2009}' | '\u{202f}' | '\'' | '\u{2019}'
}

fn digits_end(chars: [Char], from: Size) -> Size {
  var end = from
  while end < chars.size and unicode.is_digit(chars[end]) { end += 1 }
  end
}

// Returns the end of the number whose first digit is at `from`.
pub fn end(chars: [Char], from: Size) -> Size {
  var at = digits_end(chars, from)
  var allows_gap = at - from <= 3
  while at < chars.size {
    next = digits_end(chars, at + 1)
    digit_count = next - at - 1
    if is_point(chars[at]) and digit_count > 0 {
      allows_gap = false
    } else if not (is_gap(chars[at]) and allows_gap and digit_count == 3) {
      break
    }

    at = next
  }

  at
}

// A run of digits, in ASCII, and the sign or separator before it.
data Group { mark: Char?, digits: Text }

fn groups_of(number: Str) -> List<Group> {
  var groups = List<Group>()
  for c in number.chars {
    if unicode.digit_value(c) is some(digit) {
      if groups.is_empty() { groups.push(Group { mark: none, digits: "" }) }
      groups[groups.size - 1].digits.add_int(digit)
    } else {
      groups.push(Group { mark: c, digits: "" })
    }
  }

  groups
}

// Counts the groups at the start that make up a whole number, such as the two of 1,250.5.
fn whole_group_count(groups: [Group]) -> Size {
  if groups[0].digits.size > 3 or groups[0].digits.starts_with("0") { return 1 }

  var count = 1
  while count < groups.size
      and groups[count].digits.size == 3
      and groups[count].mark == groups[1].mark {
    count += 1
  }

  // A mark that's also used for something else, as in 10.100.5, doesn't mark thousands.
  if count < groups.size and groups[count].mark == groups[1].mark { 1 } else { count }
}

// Returns a text that's the same for all spellings of a number.
pub fn identity(number: Str) -> Text {
  require not number.is_empty()

  groups = groups_of(number)
  whole_count = whole_group_count(groups)
  var plain: Text = if groups[0].mark is none { "" } else { "-" }
  for index, group in groups {
    if index >= whole_count { plain.push('.') }
    plain.add(group.digits)
  }

  plain
}

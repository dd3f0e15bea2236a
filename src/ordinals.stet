// "1st" doesn't make "2st". This module knows the endings of English and French ordinals.

fn english_ending(digits: Str) -> Str {
  if digits.size > 1 and digits.last_bytes(2).starts_with("1") { return "th" }
  match digits.last_bytes(1) {
    "1" => "st"
    "2" => "nd"
    "3" => "rd"
    else => "th"
  }
}

// True if `ending` is an ordinal's in the language, but not that of this number.
pub fn is_wrong_ending(language: Str, digits: Str, ending: Str) -> Bool {
  match (language, ending) {
    ("en", "st" | "nd" | "rd" | "th") => ending != english_ending(digits)
    ("fr", "er" | "re" | "ère" | "ᵉʳ" | "ʳᵉ") => digits != "1"
    ("fr", "nd" | "nde") => digits != "2"
    ("fr", "e" | "ème" | "ᵉ") => digits == "1"
    else => false
  }
}

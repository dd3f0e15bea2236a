// A plain model of how a correction is adapted: two values in either order, their separators, tags
// among the words and plurals. model.tests has locks, neighbors and several files.
import ./doubts { Doubt }
import ./runs { spread }
import ./samples { file, unit }

type Separator = point | comma

table Value  | english: Str | localized: Str | separator: Separator? | polish_form: Str {
  one        | "1"          | "1"            | none                  | "plik"
  five       | "5"          | "5"            | none                  | "plików"
  twelve     | "12"         | "12"           | none                  | "plików"
  twenty_two | "22"         | "22"           | none                  | "pliki"
  decimal    | "2.5"        | "2,5"          | :point                | "pliku"
  fraction   | "0.75"       | "0,75"         | :point                | "pliku"
  thousands  | "1,500"      | "1.500"        | :comma                | "plików"
  code       | "AB-7"       | "AB-7"         | none                  | "plików"
}

fn Value.spelled(self, is_localized: Bool) -> Str {
  if is_localized { @localized } else { @english }
}

type Language = de | pl | ja

fn Language.has_one_form_for(self, one: Value, other: Value) -> Bool {
  match self {
    :de => (one == :one) == (other == :one)
    :pl => one.polish_form == other.polish_form
    :ja => true
  }
}

table WordTag | before: Str                | after: Str {
  bold        | `<g id="1">`               | "</g>"
  native      | `<bpt id="2">&lt;i></bpt>` | `<ept id="2">&lt;/i></ept>`
  line_break  | `<x id="3"/>`              | ""
}

table ValueTag | before: Str    | after: Str {
  italic       | `<g id="4">`   | "</g>"
  link         | `<bx id="5"/>` | `<ex id="5"/>`
}

// `noun` follows the first value. No word follows the second.
table Wording | noun: Str   | layout: Str {
  usual       | "Bolzen"    | "FIRST Bolzen, [stark], SECOND: gut"
  plain       | "Schrauben" | "FIRST Schrauben, [fest], SECOND: gut"
  reversed    | "Bolzen"    | "SECOND: [fest] mit FIRST Bolzen"
  nested      | "Schrauben" | "[fest an SECOND]: FIRST Schrauben"
}

data Original {
  values: (Value, Value),
  word_tag: WordTag?,
  value_tag: ValueTag?,
  has_outer_pair: Bool,
  has_final_tag: Bool,
}

data Translation { wording: Wording, is_localized: Bool }
data Repeat { original: Original, translation: Translation? }

// The job has her sentence in the usual wording.
data Corrected { original: Original, correction: Translation } where correction.wording != :usual

fn Original.markup(self, layout: Str, values: (Str, Str)) -> Text {
  inner = layout
    .replace("FIRST", values.0)
    .replace("SECOND", "{@value_tag?.before else ""}{values.1}{@value_tag?.after else ""}")
    .replace("[", @word_tag?.before else "")
    .replace("]", @word_tag?.after else "")
  final = if @has_final_tag { `<x id="7"/>` } else { "" }
  if @has_outer_pair { "<g id=\"6\">{inner}</g>{final}" } else { inner + final }
}

fn Original.source(self) -> Text {
  @markup("Fit FIRST screws [firmly] to SECOND now.", (@values.0.english, @values.1.english))
}

fn Original.target(self, translation: Translation?) -> Text {
  Translation { wording, is_localized } = translation else return ""
  @markup(wording.layout, (@values.0.spelled(is_localized), @values.1.spelled(is_localized)))
}

// She shows how to write a value if it stands, at least once, where hers had the same separator.
fn spelling(value: Value, hers: Corrected, repeat: Repeat) -> Str? {
  if value.separator is none { return value.english }
  (own, her_values) = (repeat.original.values, hers.original.values)
  is_shown = (own.0 == value and her_values.0.separator == value.separator)
    or (own.1 == value and her_values.1.separator == value.separator)
  example = if is_shown { hers.correction } else { try repeat.translation }
  value.spelled(example.is_localized)
}

fn tags_line_up(hers: Original, own: Original) -> Bool {
  (hers.word_tag == :line_break) == (own.word_tag == :line_break)
    and (own.word_tag is none or hers.word_tag is not none)
    and (own.value_tag is none or hers.value_tag is not none)
}

// What a correction gives a repeat, if it can be adapted, and every reason to doubt it.
data Adapted { markup: Text?, doubts: List<Doubt> }

fn adapt(hers: Corrected, repeat: Repeat, language: Language, any_wording: Bool) -> Adapted {
  own = repeat.original
  spellings = (spelling(own.values.0, hers, repeat), spelling(own.values.1, hers, repeat))
  var doubts = List<Doubt>()
  if not tags_line_up(hers.original, own) { doubts.push(:tags) }
  if hers.original.values.0 == hers.original.values.1 and own.values.0 != own.values.1 {
    doubts.push(:ambiguous)
  }

  (some(first), some(second)) = spellings
    else return Adapted { markup: none, doubts: doubts + [:separators] }
  if not doubts.is_empty() { return Adapted { markup: none, doubts } }

  wording = hers.correction.wording
  if not any_wording
      and repeat.translation is some(present)
      and present.wording != :usual
      and present.wording != wording {
    doubts.push(:wording)
  }

  if repeat.translation?.wording.noun != wording.noun
      and not language.has_one_form_for(hers.original.values.0, own.values.0) {
    doubts.push(:word_form)
  }

  // Of these values, only 1,500 can be read two ways. Any other reason comes first.
  is_english_again = repeat.translation?.is_localized == true and [first, second].has("1,500")
  if is_english_again and doubts.is_empty() { doubts.push(:reverts_number) }

  Adapted { markup: own.markup(wording.layout, (first, second)), doubts }
}

// The repeat comes first in the job, so the report starts with it unless it's right already.
fn check_run(corrected: [Corrected], repeat: Repeat, language: Language, any_wording: Bool) {
  present = repeat.original.target(repeat.translation)
  var units: List<Text> = [unit(0, repeat.original.source(), present)]
  var signed_off = List<Text>()
  for index, hers in corrected {
    usual = Translation { ..hers.correction, wording: :usual }
    source = hers.original.source()
    units.push(unit(index + 1, source, hers.original.target(usual)))
    signed_off.push(unit(index + 1, source, hers.original.target(hers.correction), "final"))
  }

  text = file(units.join(""), language: language.name)
  outcome = spread(file(signed_off.join(""), language: language.name), text, any_wording)
  written = outcome.translations
  expect outcome.text != text
  expect written[1..] == corrected.map(hers => hers.original.target(hers.correction))

  offers = corrected.map(hers => adapt(hers, repeat, language, any_wording))
  line = outcome.report[0]
  if offers.any(offer => offer.markup != offers[0].markup) {
    expect written[0] == present and line.starts_with("0: competing")
  } else if offers[0].markup == present {
    expect written[0] == present and line.starts_with("1: ")
  } else if offers.any(offer => offer.doubts.is_empty()) {
    expect written[0] == offers[0].markup and line.starts_with("0: corrected")
  } else {
    expect written[0] == present and line.starts_with("0: doubtful")
    expect offers[0].doubts.any(doubt => line.contains(doubt.reason()))
  }
}

fn check(corrected: [Corrected], repeat: Repeat, language: Language) {
  for any_wording in [false, true] { check_run(corrected, repeat, language, any_wording) }
}

test "a repeat gets what the model says" (hers: Corrected, repeat: Repeat, language: Language) {
  check([hers], repeat, language)
}

test "two corrections compete for a repeat just where the model says" (
  hers: Corrected,
  other: Corrected,
  repeat: Repeat,
  language: Language,
) {
  set_time_limit(120s)
  check([hers, other], repeat, language)
  check([hers, Corrected { ..other, correction: hers.correction }], repeat, language)
}

fn untagged(first: Value, second: Value) -> Original {
  Original {
    values: (first, second),
    word_tag: none,
    value_tag: none,
    has_outer_pair: false,
    has_final_tag: false,
  }
}

const present_translations: List<Translation?> = [
  none,
  Translation { wording: :usual, is_localized: false },
  Translation { wording: :usual, is_localized: true },
  Translation { wording: :nested, is_localized: true },
]

// Drawn sentences seldom line up in everything, so these three try each part in full.
test "every arrangement of separators gets what the model says" {
  values = [Value.five, :decimal, :fraction, :thousands]
  correction = Translation { wording: :reversed, is_localized: each(true, false) }
  hers = Corrected { original: untagged(each(values), each(values)), correction }
  original = untagged(each(values), each(values))
  check([hers], Repeat { original, translation: each(present_translations) }, :ja)
}

test "every pair of counts gets what the model says" {
  correction = Translation { wording: each(:plain, :reversed), is_localized: true }
  hers = Corrected { original: untagged(each(Value.all), :code), correction }
  repeat = Repeat {
    original: untagged(each(Value.all), :code),
    translation: present_translations[2],
  }

  check([hers], repeat, each(Language.all))
}

fn each_tagging(first: Value, second: Value) -> Original {
  Original {
    values: (first, second),
    word_tag: each(none, :bold, :native, :line_break),
    value_tag: each(none, :link),
    has_outer_pair: each(false, true),
    has_final_tag: each(false, true),
  }
}

test "every arrangement of tags gets what the model says" {
  correction = Translation { wording: :nested, is_localized: true }
  hers = Corrected { original: each_tagging(:five, :code), correction }
  check([hers], Repeat { original: each_tagging(:twelve, :one), translation: none }, :de)
}

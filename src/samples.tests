// Helpers that let a test write its sentences as text.
import ./content
import ./pieces { Kind, Piece }
import ./sentences { Languages, Sentence, Version }

// Reads a text whose tags are written as <b>, </b> and <br/>, or as <b?> for an unpaired one.
pub fn parse(text: Str) -> List<Piece> {
  var parts = List<Piece>()
  for index, part in text.split('<').list() {
    if index == 0 {
      parts.push(pieces.words(part))
      continue
    }

    (name, after) = part.cut('>')
    kind: Kind = if name.starts_with("/") {
      :closing
    } else if name.ends_with("/") {
      :placeholder
    } else if name.ends_with("?") {
      :unpaired
    } else {
      :opening
    }

    opening: Text = if kind == :closing { "<{name[1..]}>" } else { "" }
    parts.push(Piece { kind, text: "<{name}>", identity: "{opening}<{name}>" })
    parts.push(pieces.words(after else panic("a tag has no end")))
  }

  content.assemble_original(parts)
}

pub fn parse_translation(text: Str, original: Str) -> List<Piece> {
  content.assemble_translation(parse(text), parse(original))
}

pub fn sentence(original: Str, translation: Str) -> Sentence {
  Sentence {
    document: "manual",
    id: "1",
    languages: Languages { source: "en", target: "de" },
    original: parse(original),
    translation: parse_translation(translation, original),
  }
}

// An old translation that has only words, and that the present one replaced.
pub fn predecessor(words: Str) -> Version {
  Version { identity: words, wording: words, is_predecessor: true }
}

// An XLIFF file with one document, which is translated from English.
pub fn file(body: Str, document: Str = "manual", language: Str = "de") -> Text {
  languages = "source-language=\"en\" target-language=\"{language}\""
  "<xliff version=\"1.2\"><file original=\"{document}\" {languages}><body>{body}</body></file></xliff>"
}

pub fn unit(id: Int, original: Str, translation: Str, state: Str = "translated") -> Text {
  target = "<target state=\"{state}\">{translation}</target>"
  "<trans-unit id=\"{id}\"><source>{original}</source>{target}</trans-unit>"
}

// Makes a mark of each part in brackets, such as [2:Stop.], whose mid comes before the colon.
pub fn marked(text: Str) -> Text {
  var markup = ""
  for index, part in text.split('[').list() {
    (mid, rest) = part.cut(':')
    markup.add(
      if index > 0 and rest is some(words) {
        "<mrk mtype=\"seg\" mid=\"{mid}\">{words.replace("]", "</mrk>")}"
      } else {
        Text(part)
      }
    )
  }

  markup
}

// `originals` and `rest` have their segments in brackets, and `rest` is the target and what
// follows.
pub fn split_unit(id: Int, originals: Str, rest: Str) -> Text {
  source = "<source>The whole paragraph.</source><seg-source>{marked(originals)}</seg-source>"
  "<trans-unit id=\"{id}\">{source}{marked(rest)}</trans-unit>"
}

pub fn signed_off(id: Int, original: Str, translation: Str) -> Text {
  unit(id, original, translation, "signed-off")
}

pub fn with_attribute(markup: Str, element: Str, attribute: Str) -> Text {
  markup.replace("<{element}", "<{element} {attribute}")
}

// Sentences that the tests of several subjects use.
pub fn tighten(torque: Int) -> Text { "Tighten the bolts to {torque} Nm." }

pub fn bolts(id: Int, torque: Int) -> Text {
  unit(id, tighten(torque), "Bolzen auf {torque} Nm drehen.")
}

pub const screws = "Tighten all the screws."

pub fn limit(load: Str) -> Text { "The load limit is {load} kg." }

pub fn set_to(value: Str) -> Text { "Set the value to {value} now." }

pub fn see_section(value: Str, section: Str) -> Text {
  "Tighten to {value} Nm, see section {section}."
}

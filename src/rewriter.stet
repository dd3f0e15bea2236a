// Makes changes to the units of an XLIFF file, and copies every other byte.
import ./inline
import ./pieces { Piece }
import ./xliff { Layout, author }
import ./xml_reader { Span }

pub type Change = translate(List<Piece>, signs_off: Bool) | comment(Text)

// `position` is the unit's among those of its file.
pub data Edit { position: Size, change: Change }

data Splice { span: Span, text: Text }

// The white space that leads up to `offset`.
fn indent_before(text: Str, offset: Size) -> Str { text[text[..offset].trim_end().size..offset] }

fn new_state(state: Str?, was_empty: Bool, signs_off: Bool) -> Str? {
  if signs_off { return "signed-off" }
  is_untranslated = if state is some(name) {
    name is "new" | "needs-translation"
  } else {
    was_empty
  }

  if is_untranslated { "translated" } else { state }
}

fn target_element(layout: Layout, state: Str?, translation: [Piece]) -> Text {
  state_attribute: Text = if state is some(name) {
    " state=\"{xml_reader.escape(name).replace("\"", "&quot;")}\""
  } else {
    ""
  }

  prefix = layout.prefix
  (before, after) = layout.margins
  inside = xml_reader.escape(before) + inline.write(translation) + xml_reader.escape(after)
  "<{prefix}target{layout.target.other_attributes}{state_attribute}>{inside}</{prefix}target>"
}

// XLIFF's own way to keep what a translation replaced. Even an empty one is kept, so that a later
// run doesn't take the new translation for the translator's.
fn previous_version(text: Str, layout: Layout, translation: [Piece]) -> Text {
  prefix = layout.prefix
  previous = text[layout.target.inside.from..layout.target.inside.to]
  "<{prefix}alt-trans alttranstype=\"previous-version\" origin=\"{author}\""
    + " extradata=\"{xliff.fingerprint(translation)}\">"
    + "<{prefix}target>{previous}</{prefix}target></{prefix}alt-trans>"
}

fn splices_for(text: Str, layout: Layout, change: Change) -> List<Splice> {
  prefix = layout.prefix
  span = layout.target.span
  indent = indent_before(text, layout.source_start)

  var splices = List<Splice>()
  match change {
    :translate(translation, signs_off) => {
      state = new_state(layout.target.state, layout.is_untranslated, signs_off)
      var markup = target_element(layout, state, translation)
      if span.from == span.to { markup.insert(0, indent) }
      markup.add(indent + previous_version(text, layout, translation))

      splices.push(Splice { span, text: markup })
    }
    :comment(comment) => {
      note = "<{prefix}note from=\"{author}\">{xml_reader.escape(comment)}</{prefix}note>"
      splices.push(Splice { span: Span { from: span.to, to: span.to }, text: indent + note })
    }
  }

  // Either change makes an earlier run's comment out of date.
  for note in layout.own_notes {
    from = note.from - indent_before(text, note.from).size
    splices.push(Splice { span: Span { from, to: note.to }, text: "" })
  }

  splices
}

// `layouts` has to be what was read from `text`, and each unit may have one edit at most.
pub fn rewrite(text: Str, layouts: [Layout], edits: [Edit]) -> Text {
  splices =
    edits.flat_map(unit_edit => splices_for(text, layouts[unit_edit.position], unit_edit.change))
  var rewritten = "", copied_to: Size = 0
  for splice in splices.sorted_by(splice => (splice.span.from, splice.span.to)) {
    rewritten.add(text[copied_to..splice.span.from])
    rewritten.add(splice.text)
    copied_to = splice.span.to
  }

  rewritten.add(text[copied_to..])
  rewritten
}

// Makes changes to the units of an XLIFF file, and copies every other byte.
import ./inline
import ./pieces { Piece }
import ./xliff { Layout, author }
import ./xml_reader { Span }

pub type Change = translate(List<Piece>, signs_off: Bool) | comment(Text)

// `position` is the unit's among those of its file.
pub data Edit { position: Size, change: Change }

data Splice { span: Span, text: Text }

// The white space that leads up to `offset`.
fn indent_before(text: Str, offset: Size) -> Str { text[text[..offset].trim_end().size..offset] }

fn new_state(state: Str?, was_empty: Bool, signs_off: Bool) -> Str? {
  if signs_off { return "signed-off" }
  is_untranslated = if state is some(name) { xliff.is_new(name) } else { was_empty }

  if is_untranslated { "translated" } else { state }
}

fn target_element(layout: Layout, state: Str?, translation: [Piece]) -> Text {
  state_attribute: Text = if state is some(name) {
    " state=\"{xml_reader.escape(name).replace("\"", "&quot;")}\""
  } else {
    ""
  }

  prefix = layout.prefix
  inside = inline.write(layout.margins.around(translation))
  "<{prefix}target{layout.target.other_attributes}{state_attribute}>{inside}</{prefix}target>"
}

fn note_element(layout: Layout, comment: Str) -> Text {
  prefix = layout.prefix
  "<{prefix}note from=\"{author}\">{xml_reader.escape(comment)}</{prefix}note>"
}

// XLIFF's own way to keep what a translation replaced. Even an empty one is kept, so that a later
// run doesn't take the new translation for the translator's. A new copy is marked as one, so that
// a later run doesn't take it for a wording.
fn previous_version(text: Str, layout: Layout, translation: [Piece]) -> Text {
  prefix = layout.prefix
  previous = text[layout.target.inside.from..layout.target.inside.to]
  state = if layout.is_new_copy { ` state="new"` } else { "" }
  "<{prefix}alt-trans alttranstype=\"previous-version\" origin=\"{author}\""
    + " extradata=\"{xliff.fingerprint(translation)}\">"
    + "<{prefix}target{state}>{previous}</{prefix}target></{prefix}alt-trans>"
}

// A translation takes the place of the unit's own target, and a comment goes just after that.
spec fn Splice.makes(self, layout: Layout, change: Change) -> Bool {
  match change {
    :translate(translation, signs_off) => {
      state = new_state(layout.target.state, layout.is_untranslated, signs_off)
      @span == layout.target.span and @text.contains(target_element(layout, state, translation))
    }
    :comment(comment) => @span.from == layout.target.span.to == @span.to
      and @text.contains(note_element(layout, comment))
  }
}

// It removes one of this program's comments on the unit, with the white space before it.
spec fn Splice.removes_note(self, text: Str, layout: Layout) -> Bool {
  @text.is_empty() and any note in layout.own_notes {
    @span.from <= note.from <= text.size
      and @span.to == note.to
      and every at in @span.from..note.from { text[at].is_space() }
  }
}

fn splices_for(text: Str, layout: Layout, change: Change) -> List<Splice> {
  claim result.size > 0 and result[0].makes(layout, change)
  claim every splice in result[1..] { splice.removes_note(text, layout) }

  span = layout.target.span
  indent = indent_before(text, layout.source_start)

  var splices = List<Splice>()
  match change {
    :translate(translation, signs_off) => {
      state = new_state(layout.target.state, layout.is_untranslated, signs_off)
      var markup = target_element(layout, state, translation)
      if span.from == span.to { markup.insert(0, indent) }
      markup.add(indent + previous_version(text, layout, translation))

      splices.push(Splice { span, text: markup })
    }
    :comment(comment) => {
      note = note_element(layout, comment)
      splices.push(Splice { span: Span { from: span.to, to: span.to }, text: indent + note })
    }
  }

  // Either change makes an earlier run's comment out of date.
  for note in layout.own_notes {
    from = note.from - indent_before(text, note.from).size
    splices.push(Splice { span: Span { from, to: note.to }, text: "" })
  }

  splices
}

// Returns the splices in the order of the file. Every edit is made, and nothing else is touched.
fn splices_of(text: Str, layouts: [Layout], edits: [Edit]) -> List<Splice> {
  claim every unit_edit in edits {
    any splice in result { splice.makes(layouts[unit_edit.position], unit_edit.change) }
  }

  claim every splice in result {
    any unit_edit in edits {
      layout = layouts[unit_edit.position]
      splice.makes(layout, unit_edit.change) or splice.removes_note(text, layout)
    }
  }

  edits
    .flat_map(unit_edit => splices_for(text, layouts[unit_edit.position], unit_edit.change))
    .sorted_by(splice => (splice.span.from, splice.span.to))
}

// The bytes of `text` up to `end`, with each splice's text in place of its span.
spec fn spliced(text: [u8], splices: [Splice], end: Int) -> [u8]? {
  if not 0 <= end <= text.size { return none }
  last = splices.last() else return text[..end]
  if last.span.to > end { return none }
  before = try spliced(text, splices[..splices.size - 1], last.span.from)
  before + last.text.bytes + text[last.span.to..end]
}

// `layouts` has to be what was read from `text`, and each unit may have one edit at most.
pub fn rewrite(text: Str, layouts: [Layout], edits: [Edit]) -> Text {
  claim spliced(text, splices_of(text, layouts, edits), text.size) == result.bytes

  splices = splices_of(text, layouts, edits)
  var rewritten = "", copied_to: Size = 0
  for at, splice in splices {
    invariant every end in copied_to..=text.size {
      spliced(text, splices[..at], end) == rewritten.bytes + text.bytes[copied_to..end]
    }

    rewritten.add(text[copied_to..splice.span.from])
    rewritten.add(splice.text)
    copied_to = splice.span.to
  }

  rewritten.add(text[copied_to..])
  rewritten
}

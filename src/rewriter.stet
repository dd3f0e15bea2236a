// Makes changes to the units of an XLIFF file, and copies every other byte.
import ./inline
import ./pieces { Piece }
import ./xliff { Layout, Segment, author }
import ./xml_reader { Span, attribute }

pub type Change = translate(List<Piece>, signs_off: Bool) | comment(Text)

// `position` is the sentence's among those of its file.
pub data Edit { position: Size, change: Change }

// The order of what's added in one place. Comments come before previous versions, so that a second
// run, which makes only the comments again, puts them where they were.
type Layer = translation | comment | version

// `turn` puts the segments of a new target in order.
data Splice { span: Span, text: Text, layer: Layer = :translation, turn: Size = 0 }

// The white space that leads up to `offset`.
fn indent_before(text: Str, offset: Size) -> Str { text[text[..offset].trim_end().size..offset] }

fn new_state(layout: Layout, signs_off: Bool) -> Str? {
  state = layout.target.state
  if layout.segment is some(segment) and not segment.has_own_state() { return state }
  if signs_off { return "signed-off" }
  is_untranslated = if state is some(name) { xliff.is_new(name) } else { layout.is_untranslated }

  if is_untranslated { "translated" } else { state }
}

// Returns none if a segment's entry stays as it is.
fn new_conf(layout: Layout, signs_off: Bool) -> Str? {
  if signs_off { return "ApprovedTranslation" }
  if layout.is_untranslated or layout.is_new_copy { "Translated" } else { none }
}

fn target_start(layout: Layout, signs_off: Bool, declarations: Str = "") -> Text {
  state = attribute("state", new_state(layout, signs_off))
  "<{layout.prefix}target{layout.target.other_attributes}{declarations}{state}>"
}

fn markup_of(layout: Layout, translation: [Piece]) -> Text {
  inline.write(layout.needs.declared_in(layout.margins.around(translation)))
}

fn target_element(layout: Layout, translation: [Piece], signs_off: Bool) -> Text {
  start = target_start(layout, signs_off, layout.needs.on_holder)
  "{start}{markup_of(layout, translation)}</{layout.prefix}target>"
}

fn mark_element(layout: Layout, segment: Segment, translation: [Piece]) -> Text {
  start = "{segment.start_tag.trim_suffix(">")}{layout.needs.on_holder}>"
  "{start}{markup_of(layout, translation)}{segment.end_tag}"
}

fn note_element(layout: Layout, comment: Str) -> Text {
  prefix = layout.prefix
  heading: Text = if layout.segment is some(segment) { segment.heading() } else { "" }
  "<{prefix}note from=\"{author}\">{xml_reader.escape(heading + comment)}</{prefix}note>"
}

// XLIFF's own way to keep what a translation replaced. Even an empty one is kept, so that a later
// run doesn't take the new translation for the translator's. A new copy is marked as one, so that
// a later run doesn't take it for a wording.
fn previous_version(text: Str, layout: Layout, translation: [Piece], signs_off: Bool) -> Text {
  prefix = layout.prefix
  inside = layout.segment?.inside else layout.target.inside
  state = if layout.is_new_copy { ` state="new"` } else { "" }
  lacks_status =
    layout.segment is some(segment) and not segment.is_alone and segment.confs.is_empty()
  sign_off = if signs_off and lacks_status { xliff.sign_off } else { "" }
  "<{prefix}alt-trans{attribute("mid", layout.segment?.mid)} alttranstype=\"previous-version\""
    + " origin=\"{author}\" extradata=\"{xliff.fingerprint(translation)}{sign_off}\">"
    + "<{prefix}target{layout.needs.on_kept_target}{state}"
    + ">{text[inside.from..inside.to]}</{prefix}target></{prefix}alt-trans>"
}

// A translation takes the place of the sentence's own target or mark. A segment whose target is
// missing or blank goes where that was.
spec fn Splice.places(self, layout: Layout, translation: [Piece], signs_off: Bool) -> Bool {
  segment = layout.segment else return @span == layout.target.span
    and @text.contains(target_element(layout, translation, signs_off))

  mark = mark_element(layout, segment, translation)
  if segment.frame is none { return @span == segment.span and @text == mark }
  @span.from == layout.target.span.from
    and (@span.to == @span.from or @span == layout.target.span)
    and @text.contains(mark)
}

spec fn Splice.follows_target(self, layout: Layout) -> Bool {
  @span.from == layout.target.span.to == @span.to
}

spec fn Splice.makes(self, layout: Layout, change: Change) -> Bool {
  match change {
    :translate(translation, signs_off) => @places(layout, translation, signs_off)
    :comment(comment) => @follows_target(layout) and @text.contains(note_element(layout, comment))
  }
}

// It puts what the target or the segment's mark held into an <alt-trans> after the target.
spec fn Splice.keeps_old(self, text: Str, layout: Layout) -> Bool {
  inside = if layout.segment is some(segment) { segment.inside } else { layout.target.inside }
  @follows_target(layout)
    and text.slice(inside.from, inside.to) is some(held)
    and @text.ends_with(">{held}</{layout.prefix}target></{layout.prefix}alt-trans>")
}

// It replaces the conf of the segment's own entry. If there's none, it replaces the start tag of a
// target that has only this segment.
spec fn Splice.sets_status(self, layout: Layout) -> Bool {
  segment = layout.segment else return false
  if not segment.confs.is_empty() { return segment.confs.has(@span) }
  segment.is_alone
    and @span.from == layout.target.span.from
    and @span.to == layout.target.inside.from
}

// It removes one of this program's comments on the sentence, with the white space before it.
spec fn Splice.removes_note(self, text: Str, layout: Layout) -> Bool {
  @text.is_empty() and any note in layout.own_notes {
    @span.from <= note.from <= text.size
      and @span.to == note.to
      and every at in @span.from..note.from { text[at].is_space() }
  }
}

// What else a change may do. Only a translation adds a previous version, or changes a status.
spec fn Splice.goes_with(self, text: Str, layout: Layout, change: Change) -> Bool {
  @removes_note(text, layout)
    or (change is :translate(_, _) and (@follows_target(layout) or @sets_status(layout)))
}

fn placed(text: Str, layout: Layout, translation: [Piece], signs_off: Bool) -> Splice {
  claim result.places(layout, translation, signs_off)

  span = layout.target.span
  indent = if span.from == span.to { indent_before(text, layout.source_start) } else { "" }
  segment = layout.segment
    else return Splice { span, text: indent + target_element(layout, translation, signs_off) }

  mark = mark_element(layout, segment, translation)
  frame = segment.frame else return Splice { span: segment.span, text: mark }

  // The first segment starts the new target, and the last ends it and removes a blank one.
  start: Text = if frame.is_first {
    indent + target_start(layout, signs_off, frame.on_target)
  } else {
    ""
  }

  end: Text = if frame.after is some(after) { "{after}</{layout.prefix}target>" } else { "" }

  Splice {
    span: if frame.after is none { Span { ..span, to: span.from } } else { span },
    text: start + frame.before + mark + end,
    turn: segment.span.from,
  }
}

// A target that's written whole gets its state then.
fn status_splices(layout: Layout, signs_off: Bool) -> List<Splice> {
  claim every splice in result { splice.sets_status(layout) }

  segment = layout.segment else return []
  if segment.has_own_state() and segment.frame is none {
    start_tag = Span { from: layout.target.span.from, to: layout.target.inside.from }
    return [Splice { span: start_tag, text: target_start(layout, signs_off) }]
  }

  conf = attribute("conf", new_conf(layout, signs_off) else return [])
  segment.confs.map(span => {
    Splice { span, text: if span.from == span.to { conf[..] } else { conf.trim_start() } }
  })
}

fn splices_for(text: Str, layout: Layout, change: Change) -> List<Splice> {
  claim result.size > 0 and result[0].makes(layout, change)
  claim every splice in result[1..] { splice.goes_with(text, layout, change) }
  claim if change is :translate(_, _) { result.size > 1 and result[1].keeps_old(text, layout) }

  after_target = Span { from: layout.target.span.to, to: layout.target.span.to }
  indent = indent_before(text, layout.source_start)

  var splices = List<Splice>()
  match change {
    :translate(translation, signs_off) => {
      version = previous_version(text, layout, translation, signs_off)
      splices.push(placed(text, layout, translation, signs_off))
      splices.push(Splice { span: after_target, text: indent + version, layer: :version })
      splices.append(status_splices(layout, signs_off))
    }
    :comment(comment) => {
      note = note_element(layout, comment)
      splices.push(Splice { span: after_target, text: indent + note, layer: :comment })
    }
  }

  // Either change makes an earlier run's comment out of date.
  for note in layout.own_notes {
    from = note.from - indent_before(text, note.from).size
    splices.push(Splice { span: Span { from, to: note.to }, text: "" })
  }

  splices
}

// An edit translates another segment of the same unit, and none translates this one.
spec fn is_left_empty(layouts: [Layout], edits: [Edit], position: Int) -> Bool {
  layouts[position].segment?.frame is not none
    and (every unit_edit in edits {
      if unit_edit.change is :translate(_, _) { unit_edit.position != position }
    })
    and any unit_edit in edits {
      unit_edit.change is :translate(_, _)
        and layouts.get(unit_edit.position)?.source_start == layouts[position].source_start
    }
}

spec fn Splice.completes_target(self, layouts: [Layout], edits: [Edit]) -> Bool {
  any position, layout in layouts {
    is_left_empty(layouts, edits, position) and @places(layout, [], signs_off: false)
  }
}

// A target that's made for one segment has to have the others too. Returns their positions.
fn left_empty(layouts: [Layout], edits: [Edit]) -> List<Size> {
  claim every position in result {
    position < layouts.size and is_left_empty(layouts, edits, position)
  }

  var filled = Set<Size>(), units = Set<Size>(), positions = List<Size>()
  for at, unit_edit in edits {
    invariant every done in edits[..at] {
      if done.change is :translate(_, _)
          and layouts.get(done.position)?.segment?.frame is not none {
        filled.has(done.position)
      }
    }

    invariant every start in units {
      any done in edits {
        done.change is :translate(_, _) and layouts.get(done.position)?.source_start == start
      }
    }

    layout = layouts[unit_edit.position]
    if unit_edit.change is :comment(_) or layout.segment?.frame is none { continue }
    filled.add(unit_edit.position)
    units.add(layout.source_start)
  }

  for position, layout in layouts {
    if layout.segment?.frame is none or filled.has(position) { continue }
    if units.has(layout.source_start) { positions.push(position) }
  }

  positions
}

// Returns the splices in the order of the file. Every edit is made, and nothing else is touched.
fn splices_of(text: Str, layouts: [Layout], edits: [Edit]) -> List<Splice> {
  claim every unit_edit in edits {
    any splice in result { splice.makes(layouts[unit_edit.position], unit_edit.change) }
  }

  // No translation is replaced without being kept.
  claim every unit_edit in edits {
    if unit_edit.change is :translate(_, _) {
      any splice in result { splice.keeps_old(text, layouts[unit_edit.position]) }
    }
  }

  claim every splice in result {
    splice.completes_target(layouts, edits) or any unit_edit in edits {
      layout = layouts[unit_edit.position]
      splice.makes(layout, unit_edit.change) or splice.goes_with(text, layout, unit_edit.change)
    }
  }

  asked =
    edits.flat_map(unit_edit => splices_for(text, layouts[unit_edit.position], unit_edit.change))
  empty = left_empty(layouts, edits).map(at => placed(text, layouts[at], [], signs_off: false))
  (asked + empty).sorted_by(
    splice => (splice.span.from, splice.span.to, Int(splice.layer), splice.turn)
  )
}

// The bytes of `text` up to `end`, with each splice's text in place of its span.
spec fn spliced(text: [u8], splices: [Splice], end: Int) -> [u8]? {
  if not 0 <= end <= text.size { return none }
  last = splices.last() else return text[..end]
  if last.span.to > end { return none }
  before = try spliced(text, splices[..splices.size - 1], last.span.from)
  before + last.text.bytes + text[last.span.to..end]
}

// `layouts` has to be what was read from `text`, and each sentence may have one edit at most.
pub fn rewrite(text: Str, layouts: [Layout], edits: [Edit]) -> Text {
  claim spliced(text, splices_of(text, layouts, edits), text.size) == result.bytes

  splices = splices_of(text, layouts, edits)
  var rewritten = "", copied_to: Size = 0
  for at, splice in splices {
    invariant every end in copied_to..=text.size {
      spliced(text, splices[..at], end) == rewritten.bytes + text.bytes[copied_to..end]
    }

    rewritten.add(text[copied_to..splice.span.from])
    rewritten.add(splice.text)
    copied_to = splice.span.to
  }

  rewritten.add(text[copied_to..])
  rewritten
}

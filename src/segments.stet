// Makes a sentence of each segment of a unit that's split by <seg-source>.
part of xliff

// What a missing or blank target gets from the <seg-source> along with one segment: all that's
// between the previous mark and this one, and for the last segment, all that's left. The first one
// has the namespace declarations that the target needs.
pub data Frame { is_first: Bool, on_target: Text, before: Text, after: Text? }

// `span`, `inside` and the tags are those of the segment's mark in the target, or in the original
// if the target is missplit. It's alone if its unit has no other segment. `confs` has the conf
// attribute of each of its entries, or an empty span where one would go.
pub data Segment {
  mid: Text,
  span: Span,
  inside: Span,
  start_tag: Text,
  end_tag: Text,
  is_alone: Bool,
  confs: List<Span> = [],
  frame: Frame? = none,  // If it has one, its mark is the original's, with nothing inside.
}

// A state goes for the whole target, so it can't speak for one segment among others.
pub fn Segment.has_own_state(self) -> Bool { @is_alone and @confs.is_empty() }

fn Segment.lacks_conf(self) -> Bool { @confs.any(conf => conf.from == conf.to) }

// What a segment's comment begins with.
pub fn Segment.heading(self) -> Text { "Segment {@mid}: " }

// What an entry calls the segment that has this mid.
fn entry_id(mid: Str) -> Text { mid.replace("_x0020_", " ") }

// Returns each segment's position in its unit, by its mid.
fn positions_of(reader: Reader, originals: Inline) -> Map<Text, Size> {
  if originals.nested_mark is some(span) {
    fail reader.error(span.from, "this segment is nested in another, or in a tag's code")
  }

  var positions = Map<Text, Size>(), ids = Set<Text>()
  for position, mark in originals.marks {
    mid = mark.mid else ""
    if mid.is_empty() { fail reader.error(mark.span.from, "this segment has no mid") }
    if ids.has(entry_id(mid)) {
      fail reader.error(mark.span.from, "another segment has this mid")
    }

    ids.add(entry_id(mid))
    positions[mid] = position
  }

  positions
}

// Returns the target's marks in the originals' order, if it has each once and no others.
fn marks_in_order(target: Inline, positions: Map<Text, Size>) -> List<Mark>? {
  if target.nested_mark is not none or target.marks.size != positions.size { return none }
  var marks = List<Mark?>.filled(positions.size, none)
  for mark in target.marks { marks[try positions.get(try mark.mid)] = mark }
  found = marks.filter_map(mark => mark)
  if found.size == positions.size { found } else { none }
}

// Returns the segment that a comment is on. A mid may have a colon too, so the longest one counts.
fn Note.position(self, positions: Map<Text, Size>) -> Size? {
  words = try @text.strip_prefix("Segment ")
  for end in reverse 0..words.size {
    if words.bytes[end..].starts_with(": ") and positions.get(words[..end]) is some(position) {
      return position
    }
  }

  none
}

// Gives each segment its own comments and previous versions.
fn Unit.share_out(self, edit shares: [Share], positions: Map<Text, Size>) {
  from self

  for note in @own_notes {
    if note.position(positions) is some(position) { shares[position].own_notes.push(note.span) }
  }

  var has_stray_lock = false
  for alternative in @alternatives {
    if alternative.element.attribute("mid") is some(mid) and positions.get(mid) is some(position) {
      shares[position].alternatives.push(alternative)
      if alternative.signs_off() { shares[position].is_reviewed = true }
    } else if alternative.has_lock {
      has_stray_lock = true
    }
  }

  if has_stray_lock {
    for edit share in shares { share.is_locked = true }
  }
}

// The entry has to have an id.
fn Entry.conf_span(self) -> Span {
  attributes = @element.attributes
  if attributes.first_where(attribute => attribute.name == "conf") is some(conf) {
    return conf.span
  }

  end = attributes[attributes.size - 1].span.to
  Span { from: end, to: end }
}

fn Unit.share_entries(self, edit shares: [Share], positions: Map<Text, Size>, reader: Reader) {
  by_id = Map.of_pairs(positions.map((mid, position) => (entry_id(mid), position)))
  for entry in @entries {
    has_lock = entry.has_lock or locks_its_text(entry.element)
    is_reviewed =
      (entry.element.attribute("conf") else "") is "ApprovedTranslation" | "ApprovedSignOff"
    position = by_id.get(entry_id(entry.element.attribute("id") else "")) else {
      if not has_lock and not is_reviewed { continue }
      fail reader.error(entry.element.span.from, "this locked or reviewed entry names no segment")
    }

    edit share = shares[position]
    if has_lock { share.is_locked = true }
    if is_reviewed { share.is_reviewed = true }
    if edit share.segment is some(segment) { segment.confs.push(entry.conf_span()) }
  }
}

fn segment_at(side: Inline, mark: Mark) -> Segment {
  Segment {
    mid: mark.mid else panic("each segment has a mid"),
    span: mark.span,
    inside: mark.inside,
    start_tag: side.parts[mark.opening].text,
    end_tag: side.parts[mark.closing].text,
    is_alone: side.marks.size == 1,
  }
}

// For a unit whose target is missing or blank.
fn Unit.segment_to_make(self, split: Side, position: Size, carrier: Carrier) -> Segment {
  marks = split.inline.marks
  (mark, is_first, is_last) = (marks[position], position == 0, position == marks.size - 1)
  from = if is_first { split.element.span.to } else { marks[position - 1].span.to }
  frame = Frame {
    is_first,
    on_target: if is_first { carrier.for_holder(split.inside(), @target_namespaces()) } else { "" },
    before: carrier.markup(Span { from, to: mark.span.from }),
    after: if is_last {
      carrier.markup(Span { ..split.inside(), from: mark.span.to })
    } else {
      none
    },
  }

  nothing = Span { from: mark.inside.from, to: mark.inside.from }
  start_tag = carrier.respell(split.inline.tag_of(mark)).markup
  Segment { ..segment_at(split.inline, mark), start_tag, inside: nothing, frame }
}

fn share_target(
  edit shares: [Share],
  positions: Map<Text, Size>,
  originals: Inline,
  target: Inline,
  carrier: Carrier,
) {
  from target

  for mark in target.marks {
    if mark.is_locked and mark.mid is some(mid) and positions.get(mid) is some(position) {
      shares[position].is_locked = true
    }
  }

  in_order = marks_in_order(target, positions)
  for position, edit share in shares {
    if in_order is some(marks) {
      share.translation = target.parts_in(marks[position])
      share.segment = segment_at(target, marks[position])
      in_mark = target.tag_of(marks[position]).namespaces
      share.needs = carrier.needs(originals.marks[position].inside, marks[position].inside, in_mark)
    } else {
      share.is_missplit = true
      share.segment = segment_at(originals, originals.marks[position])
      if target.is_locked { share.is_locked = true }
    }
  }
}

fn Side.is_blank(self) -> Bool {
  @inline.parts.all(part => not part.kind.is_tag and part.text.is_blank())
}

fn Unit.segments(
  self,
  reader: Reader,
  split: Side,
  around: Protection,
  carrier: Carrier,
) -> List<Share> {
  from self, split

  positions = positions_of(reader, split.inline)
  var shares = split.inline.marks.map(mark => Share {
    original: split.inline.parts_in(mark),
    translation: [],
    is_locked: around.is_locked or mark.is_locked,
    is_reviewed: around.is_reviewed,
  })

  if @target is some(target) and not target.is_blank() {
    share_target(edit shares, positions, split.inline, target.inline, carrier)
  } else {
    for position, edit share in shares {
      share.segment = @segment_to_make(split, position, carrier)
      share.needs.on_tags = carrier.for_tags(split.inline.marks[position].inside)
    }
  }

  @share_out(edit shares, positions)
  @share_entries(edit shares, positions, reader)
  shares
}

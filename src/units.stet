// Gathers what a <trans-unit> holds, in whatever order, before any of it is made into a sentence.
part of xliff

// A <source>, a <seg-source> or a <target>, with what's inside it.
data Side { element: Element, inline: Inline }

fn Side.inside(self) -> Span { Span { from: @element.span.to, to: @inline.end.from } }

// Its own declarations, and those of its tags that can go around others.
fn Side.enclosing_declarations(self) -> List<Declaration> {
  var declarations = @element.declarations()
  for tag in @inline.tags {
    if @inline.parts[tag.position].kind == :opening { declarations.extend(tag.declarations) }
  }

  declarations
}

fn Side.declares_on_tags(self) -> Bool { @inline.tags.any(tag => not tag.declarations.is_empty()) }

data Note { span: Span, text: Text }

// An editor's record of one segment, such as <sdl:seg id="2" conf="Translated"/>.
data Entry { element: Element, has_lock: Bool }

// `own_notes` are the comments that earlier runs left. `has_lock` is for all the other elements.
data Unit {
  element: Element,
  id: Text,
  source: Side,
  seg_source: Side? = none,
  target: Side? = none,
  own_notes: List<Note> = [],
  alternatives: List<Alternative> = [],
  entries: List<Entry> = [],
  has_lock: Bool = false,
}

// Reads the rest of an element. Returns the entries in it, and whether anything else has a lock.
fn read_entries(edit reader: Reader, take outer: Element) -> (List<Entry>, Bool) {
  from reader, outer

  var entries = List<Entry>(), has_other_lock = false, depth = 0, event = Event.start(outer)
  loop {
    match take event {
      :start(element) => if local_name(element.name) == "seg" {
        entries.push(Entry { has_lock: skip_looking_for_lock(edit reader, element), element })
      } else {
        depth += 1
        if has_editor_lock(element) { has_other_lock = true }
      }
      :end(_) => depth -= 1
      :text(_) => {}
    }

    if depth == 0 { return (entries, has_other_lock) }
    event = reader.next()
  }
}

// Reads the rest of the unit that `reader` has just started.
fn Contents.read_unit(self, edit reader: Reader, text: Str, take element: Element) -> Unit {
  from reader, element

  start = element.span.from
  id = element.attribute("id") else fail reader.error(start, "this unit has no id")
  first = @next_child(edit reader) else fail reader.error(start, "this unit is empty")
  if first.name != "{@prefix}source" { fail reader.error(first.span.from, "expected <source>") }

  source = Side { element: first, inline: inline.read(edit reader, text) }
  var unit = Unit { element, id, source }
  while @next_child(edit reader) is some(child) {
    match child.name.strip_prefix(@prefix) else "" {
      "seg-source" => {
        if unit.seg_source is not none {
          fail reader.error(child.span.from, "this unit has a second <seg-source>")
        }

        unit.seg_source = Side { element: child, inline: inline.read(edit reader, text) }
      }
      "target" => {
        if unit.target is not none {
          fail reader.error(child.span.from, "this unit has a second <target>")
        }

        unit.target = Side { element: child, inline: inline.read(edit reader, text) }
      }
      "note" if child.attribute("from") == author => {
        note = inline.read(edit reader, text)
        span = Span { from: child.span.from, to: note.end.to }
        unit.own_notes.push(Note { span, text: content.display(note.parts) })
      }
      "alt-trans" => unit.alternatives.push(@read_alternative(edit reader, text, child))
      else => {
        (entries, has_other_lock) = read_entries(edit reader, child)
        unit.entries.append(entries)
        if has_other_lock { unit.has_lock = true }
      }
    }
  }

  unit.restore_tags(text)
  unit
}

// Its <seg-source>, if that has segments.
fn Unit.split(self) -> read Side? {
  if @seg_source is some(split) and split.inline.is_split() { split } else { none }
}

fn Unit.originals(self) -> read Side { @split() else @source }

// A tag that a run had to declare a prefix on is still its original's tag.
fn Unit.restore_tags(edit self, text: Str) {
  if @target?.declares_on_tags() != true
      and not @alternatives.any(alternative => alternative.target?.declares_on_tags() == true) {
    return
  }

  matcher = Matcher(text, @originals().inline)
  if edit @target is some(target) { matcher.restore(edit target.inline) }
  for edit alternative in @alternatives {
    if edit alternative.target is some(kept) { matcher.restore(edit kept.inline) }
  }
}

fn Unit.carrier(self, text: Str) -> Carrier {
  from self, text

  var inside = @originals().enclosing_declarations()
  if @target is some(target) { inside.append(target.enclosing_declarations()) }
  Carrier(text, @originals().inline, @element.namespaces, inside)
}

// Those that are in force in its target, or would be in a new one.
fn Unit.target_namespaces(self) -> Namespaces {
  @target?.element.namespaces else @element.namespaces
}

fn Unit.is_locked(self) -> Bool {
  @has_lock
    or locks_its_text(@element)
    or has_editor_lock(@source.element)
    or @source.inline.is_locked
    or (@seg_source is some(split) and locks_its_text(split.element))
    or (@target is some(target) and locks_its_text(target.element))
}

fn Unit.is_reviewed(self, document: Document) -> Bool {
  document.marks_as_reviewed(@element)
    or has_reviewed_status(@element)
    or (@target is some(target) and document.marks_as_reviewed(target.element))
}

fn Unit.languages(self, document: Document) -> Languages {
  if document.languages.target.is_empty() and @target is some(target) {
    return Languages { ..document.languages, target: language(target.element, "xml:lang") }
  }

  document.languages
}

fn Unit.target_layout(self) -> Target {
  Side { element, inline: found } = @target else {
    end = (@seg_source else @source).inline.end
    nowhere = Span { from: end.to, to: end.to }
    return Target { span: nowhere, inside: nowhere }
  }

  others = element.attributes.filter(attribute => attribute.name != "state")
  Target {
    span: Span { from: element.span.from, to: found.end.to },
    inside: Span { from: element.span.to, to: found.end.from },
    state: element.attribute("state"),
    other_attributes: others.map(attribute => " {attribute.markup}").join(""),
  }
}

// Reads the sentences of an XLIFF 1.2 file, and notes where each one is for the rewriter.
part alternatives, segments, units

import fnv
import unicode
import ./content
import ./inline { Inline }
import ./locks { has_editor_lock, locks_its_text }
import ./margins { Margins }
import ./marks { Mark }
import ./namespaces { Carrier, Matcher, Needs }
import ./pieces { Piece }
import ./sentences { Languages, Sentence, Version }
import ./wordings
import ./xml_reader { Declaration, Element, Event, Namespaces, Reader, Span, local_name }

// What this program signs its comments and previous versions with.
pub const author = "spread"

// A unit's <target>. If it has none, both spans are empty and follow the original.
pub data Target { span: Span, inside: Span, state: Text? = none, other_attributes: Text = "" }

// `margins` are the translation's, or the original's if there's no translation.
// `own_notes` are the comments that earlier runs left.
pub data Layout {
  prefix: Text,
  source_start: Size,
  target: Target,
  is_untranslated: Bool = true,
  is_new_copy: Bool = false,
  margins: Margins,
  needs: Needs,
  own_notes: List<Span> = [],
  segment: Segment? = none,
}

// Each sentence has the layout at the same position. `prefix` is what XLIFF's element names start
// with in this file, such as "xlf:", and is usually empty.
pub data Contents { prefix: Text, sentences: List<Sentence> = [], layouts: List<Layout> = [] }

// PrintPreview has the word "preview", which isn't a review, but GroupReview doesn't.
fn is_review(process: Str) -> Bool {
  name = process.replace("Preview", " preview").lower_ascii()
  unicode
    .split_where(name, c => not unicode.is_letter(c))
    .any(word => word.trim_prefix("preview").contains("review") or word.contains("proofread"))
}

// XLIFF has no such attribute, so editors add one of their own, such as mq:status.
fn has_reviewed_status(unit: Element) -> Bool {
  unit.attributes.any(attribute => {
    local_name(attribute.name) == "status" and attribute.value is "Proofread" | "Reviewer1Confirmed"
  })
}

fn language(element: Element, attribute: Str) -> Text {
  (element.attribute(attribute) else "").lower_ascii().replace("_", "-")
}

// A <file> needn't name its target language, and then its targets may. A sentence that still has
// none, as when it's untranslated, is in the first that they name.
fn fill_in_languages(edit sentences: [Sentence]) {
  named = sentences.first_where(sentence => not sentence.languages.target.is_empty()) else return
  first = named.languages.target
  for edit sentence in sentences {
    if sentence.languages.target.is_empty() { sentence.languages.target = first }
  }
}

// What a <file> element says about all of its units.
type Document { name: Text, languages: Languages, review_phases: Set<Text> = Set() }

fn Document.marks_as_reviewed(self, element: Element) -> Bool {
  element.attribute("approved") == "yes"
    or (element.attribute("state") else "") is "signed-off" | "final" | "x-reviewed" | "x-approved"
      | "x-proofread"
    or (element.attribute("phase-name") is some(phase) and @review_phases.has(phase))
}

// Whether an element, or one around it, has a lock or a review mark.
data Protection { is_locked: Bool = false, is_reviewed: Bool = false }

fn Protection.inside(self, element: Element, document: Document) -> Protection {
  Protection {
    is_locked: @is_locked or locks_its_text(element),
    is_reviewed: @is_reviewed or document.marks_as_reviewed(element),
  }
}

pub fn is_new(state: Str) -> Bool { state is "new" | "needs-translation" }

fn Side.is_new(self) -> Bool { is_new(@element.attribute("state") else "") }

// Some editors start each target as a copy of its original.
fn is_copy(translation: [Piece], original: [Piece]) -> Bool {
  not translation.is_empty() and content.identity(translation) == content.identity(original)
}

// Skips the rest of an element, and returns whether it or anything in it has a lock.
fn skip_looking_for_lock(edit reader: Reader, element: Element) -> Bool {
  var depth = 1, found = has_editor_lock(element)
  while depth > 0 {
    match reader.next() {
      :start(inner) => {
        depth += 1
        found = found or has_editor_lock(inner)
      }
      :end(_) => depth -= 1
      :text(_) => {}
    }
  }

  found
}

// Elements are known by the root's prefix. One that matters mustn't pass for an editor's own.
fn Contents.refuse_other_prefix(self, reader: Reader, element: Element) {
  name = local_name(element.name)
  if name is "file" | "phase" | "trans-unit" | "seg-source" | "target"
      and element.name.strip_suffix(name) != @prefix
      and element.is_in("urn:oasis:names:tc:xliff:document:1.2") {
    message = "this element has another namespace prefix than the root, which isn't supported"
    fail reader.error(element.span.from, message)
  }
}

// Returns the next element inside the current one, or none at the current one's end.
fn Contents.next_child(self, edit reader: Reader) -> Element? {
  from reader

  loop {
    match reader.next() {
      :start(element) => {
        @refuse_other_prefix(reader, element)
        return element
      }
      :end(_) => return none
      :text(_) => {}
    }
  }
}

// One sentence's share of its unit. The texts are still to be assembled, and it may be locked or
// reviewed where the whole unit isn't.
data Share {
  original: [Piece],
  translation: [Piece],
  own_notes: List<Span> = [],
  alternatives: List<read Alternative> = [],
  is_locked: Bool,
  is_reviewed: Bool,
  is_missplit: Bool = false,
  needs: Needs = Needs {},
  segment: Segment? = none,
}

// `assembled` is its translation.
fn Share.margins(self, assembled: [Piece]) -> Margins {
  Margins.of(if assembled.is_empty() { @original } else { @translation })
}

// Whether the file says that the sentence is still to be translated.
fn Unit.marks_as_new(self, share: Share, is_from_run: Bool) -> Bool {
  is_new = @target?.is_new() == true
  if share.segment is some(segment) and not segment.has_own_state() {
    // Its target may still be new after a run has written it.
    return (is_new or segment.lacks_conf()) and not is_from_run
  }

  is_new
}

fn Unit.sentence(self, share: Share, document: Document) -> Sentence {
  original = content.assemble_original(share.original)
  translation = content.assemble_translation(share.translation, original)
  predecessor = share.find_predecessor(translation)
  kept = share.kept_versions(original, predecessor)
  is_new_copy = @marks_as_new(share, predecessor is not none) and is_copy(translation, original)
  Sentence {
    document: document.name,
    id: @id,
    mid: share.segment?.mid,
    languages: @languages(document),
    original,
    translation,
    kept,
    is_new_copy,
    is_missplit: share.is_missplit,
    is_locked: share.is_locked or @is_locked() or share.has_locked_alternative(predecessor),
    is_reviewed: share.is_reviewed or @is_reviewed(document),
  }
}

fn Unit.layout(self, share: Share, sentence: Sentence, prefix: Str) -> Layout {
  Layout {
    prefix,
    source_start: @source.element.span.from,
    target: @target_layout(),
    is_untranslated: sentence.translation.is_empty(),
    is_new_copy: sentence.is_new_copy,
    margins: share.margins(sentence.translation),
    needs: share.needs,
    own_notes: share.own_notes,
    segment: share.segment,
  }
}

fn Contents.add_sentence(edit self, unit: Unit, document: Document, share: Share) {
  claim @layouts.size - @sentences.size == old @layouts.size - old @sentences.size

  sentence = unit.sentence(share, document)
  @layouts.push(unit.layout(share, sentence, @prefix))
  @sentences.push(sentence)
}

fn Unit.shares(self, reader: Reader, text: Str, around: Protection) -> List<Share> {
  from self

  carrier = @carrier(text)
  if @split() is some(split) { return @segments(reader, split, around, carrier) }

  held = @target?.inside() else Span { from: 0, to: 0 }
  whole = Share {
    original: @source.inline.parts,
    translation: if @target is some(target) { target.inline.parts } else { [] },
    own_notes: @own_notes.map(note => note.span),
    alternatives: @alternatives.map(alternative => alternative),
    is_locked: around.is_locked
      or @entries.any(entry => entry.has_lock)
      or @seg_source?.inline.is_locked == true
      or @target?.inline.is_locked == true,
    is_reviewed: around.is_reviewed,
    needs: carrier.needs(@source.inside(), held, @target_namespaces()),
  }

  [whole]
}

fn Contents.read_document(edit self, edit reader: Reader, text: Str, root: Element, file: Element) {
  claim @layouts.size - @sentences.size == old @layouts.size - old @sentences.size

  var document = Document {
    name: file.attribute("original") else "",
    languages: Languages {
      source: language(file, "source-language"),
      target: language(file, "target-language"),
    },
  }

  start = @sentences.size

  // This has an item for each open element, such as a <group>.
  var open: List<Protection> = [Protection {}.inside(root, document).inside(file, document)]
  while open.last() is some(around) {
    element = @next_child(edit reader) else {
      _ = open.pop()
      continue
    }

    if element.name == "{@prefix}trans-unit" {
      unit = @read_unit(edit reader, text, element)
      for share in unit.shares(reader, text, around) { @add_sentence(unit, document, share) }
      continue
    }

    if element.name == "{@prefix}phase" and is_review(element.attribute("process-name") else "") {
      document.review_phases.add(element.attribute("phase-name") else "")

      // These two start before the header that says what their phase is.
      if document.marks_as_reviewed(root) or document.marks_as_reviewed(file) {
        open[0].is_reviewed = true
      }
    }

    open.push(around.inside(element, document))
  }

  if start < @sentences.size { @sentences[start].starts_document = true }
  fill_in_languages(edit @sentences[start..])
}

pub fn read(text: Str) -> Contents {
  claim if succeeds { result.layouts.size == result.sentences.size }

  (opened, root) = xml_reader.open(text)
  var reader = opened
  if local_name(root.name) != "xliff" or root.attribute("version") != "1.2" {
    fail reader.error(root.span.from, "this isn't an XLIFF 1.2 file")
  }

  var contents = Contents { prefix: root.name.trim_suffix("xliff") }
  while contents.next_child(edit reader) is some(child) {
    if child.name == "{contents.prefix}file" {
      contents.read_document(edit reader, text, root, child)
    } else {
      _ = skip_looking_for_lock(edit reader, child)
    }
  }

  reader.finish()
  contents
}

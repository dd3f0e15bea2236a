// Reads the sentences of an XLIFF 1.2 file, and notes where each one is for the rewriter.
import fnv
import unicode
import ./content
import ./inline
import ./locks { has_lock, is_locked }
import ./margins { Margins }
import ./pieces { Piece }
import ./sentences { Languages, Sentence }
import ./xml_reader { Element, Reader, Span, local_name }

// What this program signs its comments and previous versions with.
pub const author = "spread"

// A previous version is kept with the fingerprint of the translation that replaced it.
pub fn fingerprint(translation: [Piece]) -> Text {
  fnv.hash_64(content.identity(translation)).hex(16)
}

// A unit's <target>. If it has none, both spans are empty and follow the <source>.
pub data Target { span: Span, inside: Span, state: Text? = none, other_attributes: Text = "" }

// `margins` are the translation's, or the original's if there's no translation.
// `own_notes` are the comments that earlier runs left.
pub data Layout {
  prefix: Text,
  source_start: Size,
  target: Target,
  is_untranslated: Bool = true,
  is_new_copy: Bool = false,
  margins: Margins,
  own_notes: List<Span> = [],
}

// Each sentence has the layout at the same position. `prefix` is what XLIFF's element names start
// with in this file, such as "xlf:", and is usually empty.
pub data Contents { prefix: Text, sentences: List<Sentence> = [], layouts: List<Layout> = [] }

// PrintPreview has the word "preview", which isn't a review, but GroupReview doesn't.
fn is_review(process: Str) -> Bool {
  name = process.replace("Preview", " preview").lower_ascii()
  unicode
    .split_where(name, c => not unicode.is_letter(c))
    .any(word => word.trim_prefix("preview").contains("review") or word.contains("proofread"))
}

// XLIFF has no such attribute, so editors add one of their own, such as mq:status.
fn has_reviewed_status(unit: Element) -> Bool {
  unit.attributes.any(attribute => {
    local_name(attribute.name) == "status" and attribute.value is "Proofread" | "Reviewer1Confirmed"
  })
}

fn language(element: Element, attribute: Str) -> Text {
  (element.attribute(attribute) else "").lower_ascii().replace("_", "-")
}

// A <file> needn't name its target language, and then its targets may. A sentence that still has
// none, as when it's untranslated, is in the first that they name.
fn fill_in_languages(edit sentences: [Sentence]) {
  named = sentences.first_where(sentence => not sentence.languages.target.is_empty()) else return
  first = named.languages.target
  for edit sentence in sentences {
    if sentence.languages.target.is_empty() { sentence.languages.target = first }
  }
}

// What a <file> element says about all of its units.
type Document {
  name: Text,
  languages: Languages,
  review_phases: Set<Text> = Set(),
  has_units: Bool = false,
}

fn Document.marks_as_reviewed(self, element: Element) -> Bool {
  element.attribute("approved") == "yes"
    or (element.attribute("state") else "") is "signed-off" | "final" | "x-reviewed" | "x-approved"
      | "x-proofread"
    or (element.attribute("phase-name") is some(phase) and @review_phases.has(phase))
}

pub fn is_new(state: Str) -> Bool { state is "new" | "needs-translation" }

// Some editors start each target as a copy of its original.
fn is_new_copy(target: Element, translation: [Piece], original: [Piece]) -> Bool {
  is_new(target.attribute("state") else "")
    and not translation.is_empty()
    and content.identity(translation) == content.identity(original)
}

fn target_of(element: Element, end: Span) -> Target {
  others = element.attributes.filter(attribute => attribute.name != "state")
  Target {
    span: Span { from: element.span.from, to: end.to },
    inside: Span { from: element.span.to, to: end.from },
    state: element.attribute("state"),
    other_attributes: others.map(attribute => " {attribute.markup}").join(""),
  }
}

// Skips the rest of an element, and returns whether it or anything in it has a lock.
fn skip_looking_for_lock(edit reader: Reader, element: Element) -> Bool {
  var depth = 1, found = has_lock(element)
  while depth > 0 {
    match reader.next() {
      :start(inner) => {
        depth += 1
        found = found or has_lock(inner)
      }
      :end(_) => depth -= 1
      :text(_) => {}
    }
  }

  found
}

// Elements are known by the root's prefix. One that matters mustn't pass for an editor's own.
fn Contents.refuse_other_prefix(self, reader: Reader, element: Element) {
  name = local_name(element.name)
  if name is "file" | "phase" | "trans-unit" | "seg-source" | "target"
      and element.name.strip_suffix(name) != @prefix
      and reader.namespace_of(element) == "urn:oasis:names:tc:xliff:document:1.2" {
    message = "this element has another namespace prefix than the root, which isn't supported"
    fail reader.error(element.span.from, message)
  }
}

// Returns the next element inside the current one, or none at the current one's end.
fn Contents.next_child(self, edit reader: Reader) -> Element? {
  from reader

  loop {
    match reader.next() {
      :start(element) => {
        @refuse_other_prefix(reader, element)
        return element
      }
      :end(_) => return none
      :text(_) => {}
    }
  }
}

// In files that earlier versions saved, a fingerprint includes no-break spaces at either end.
fn is_version_before(alternative: Element, translation: [Piece], margins: Margins) -> Bool {
  saved = alternative.attribute("extradata")
  alternative.attribute("origin") == author
    and (saved == fingerprint(translation)
      or saved == fingerprint(margins.without_ascii().around(translation)))
}

// Reads the rest of an <alt-trans>, and returns its translation, which is empty if it had none.
fn Contents.read_alternative(
  self,
  edit reader: Reader,
  text: Str,
  original: [Piece],
) -> List<Piece> {
  var translation = List<Piece>()
  while @next_child(edit reader) is some(child) {
    parts = inline.read(edit reader, text).parts
    if local_name(child.name) == "target" {
      translation = content.assemble_translation(parts, original)
      if is_new_copy(child, translation, original) { translation.clear() }
    }
  }

  translation
}

fn Contents.read_unit(
  edit self,
  edit reader: Reader,
  text: Str,
  unit: Element,
  document: Document,
) {
  claim @layouts.size - @sentences.size == old @layouts.size - old @sentences.size

  id = unit.attribute("id") else fail reader.error(unit.span.from, "this unit has no id")
  source = @next_child(edit reader) else fail reader.error(unit.span.from, "this unit is empty")
  if source.name != "{@prefix}source" { fail reader.error(source.span.from, "expected <source>") }

  original = inline.read(edit reader, text)
  var sentence = Sentence {
    document: document.name,
    id,
    languages: document.languages,
    original: content.assemble_original(original.parts),
    translation: [],
    starts_document: not document.has_units,
    is_locked: is_locked(unit) or has_lock(source) or original.is_locked,
    is_reviewed: document.marks_as_reviewed(unit) or has_reviewed_status(unit),
  }

  nowhere = Span { from: original.end.to, to: original.end.to }
  var layout = Layout {
    prefix: @prefix,
    source_start: source.span.from,
    target: Target { span: nowhere, inside: nowhere },
    margins: Margins.of(original.parts),
  }

  while @next_child(edit reader) is some(child) {
    match child.name.strip_prefix(@prefix) else "" {
      "target" => {
        if layout.target.span != nowhere {
          fail reader.error(child.span.from, "this unit has a second <target>")
        }

        translation = inline.read(edit reader, text)
        sentence.translation = content.assemble_translation(translation.parts, sentence.original)
        sentence.is_new_copy = is_new_copy(child, sentence.translation, sentence.original)
        if is_locked(child) or translation.is_locked { sentence.is_locked = true }
        if document.marks_as_reviewed(child) { sentence.is_reviewed = true }
        if sentence.languages.target.is_empty() {
          sentence.languages.target = language(child, "xml:lang")
        }

        layout.target = target_of(child, translation.end)
        layout.is_new_copy = sentence.is_new_copy
        if not sentence.translation.is_empty() {
          layout.is_untranslated = false
          layout.margins = Margins.of(translation.parts)
        }
      }
      "note" if child.attribute("from") == author => {
        end = inline.read(edit reader, text).end
        layout.own_notes.push(Span { from: child.span.from, to: end.to })
      }
      // The newest comes first.
      "alt-trans"
        if sentence.replaced is none
          and is_version_before(child, sentence.translation, layout.margins) =>
            sentence.replaced = @read_alternative(edit reader, text, sentence.original)
      // Each editor has its own way to mark one segment as reviewed, so those could be overwritten.
      "seg-source" => fail reader.error(child.span.from, "units with <seg-source> aren't supported")
      else => if skip_looking_for_lock(edit reader, child) { sentence.is_locked = true }
    }
  }

  @sentences.push(sentence)
  @layouts.push(layout)
}

fn Contents.read_document(edit self, edit reader: Reader, text: Str, root: Element, file: Element) {
  claim @layouts.size - @sentences.size == old @layouts.size - old @sentences.size

  var document = Document {
    name: file.attribute("original") else "",
    languages: Languages {
      source: language(file, "source-language"),
      target: language(file, "target-language"),
    },
  }

  start = @sentences.size

  // For each open element, such as a <group>, whether it or one around it is locked.
  var locks: List<Bool> = [is_locked(root) or is_locked(file)]
  while locks.last() is some(is_in_lock) {
    element = @next_child(edit reader) else {
      _ = locks.pop()
      continue
    }

    if element.name == "{@prefix}trans-unit" {
      @read_unit(edit reader, text, element, document)
      if is_in_lock { @sentences[@sentences.size - 1].is_locked = true }
      document.has_units = true
      continue
    }

    if element.name == "{@prefix}phase" and is_review(element.attribute("process-name") else "") {
      document.review_phases.add(element.attribute("phase-name") else "")
    }

    locks.push(is_in_lock or is_locked(element))
  }

  fill_in_languages(edit @sentences[start..])
}

pub fn read(text: Str) -> Contents {
  claim if succeeds { result.layouts.size == result.sentences.size }

  (opened, root) = xml_reader.open(text)
  var reader = opened
  if local_name(root.name) != "xliff" or root.attribute("version") != "1.2" {
    fail reader.error(root.span.from, "this isn't an XLIFF 1.2 file")
  }

  var contents = Contents { prefix: root.name.trim_suffix("xliff") }
  while contents.next_child(edit reader) is some(child) {
    if child.name == "{contents.prefix}file" {
      contents.read_document(edit reader, text, root, child)
    } else {
      _ = skip_looking_for_lock(edit reader, child)
    }
  }

  reader.finish()
  contents
}

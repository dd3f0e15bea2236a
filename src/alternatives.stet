// A unit's <alt-trans> elements, which include the old translations that runs have kept.
part of xliff

// An <alt-trans>. Its target is read only if this program wrote it.
data Alternative { element: Element, target: Side? = none, has_lock: Bool }

// An old translation is kept with the fingerprint of the translation that replaced it.
pub fn fingerprint(translation: [Piece]) -> Text {
  fnv.hash_64(content.identity(translation)).hex(16)
}

// The fingerprint ends with this where nothing else shows that she corrected the segment.
pub const sign_off = " signed-off"

fn Contents.read_alternative(
  self,
  edit reader: Reader,
  text: Str,
  take element: Element,
) -> Alternative {
  from reader, element

  if element.attribute("origin") != author {
    return Alternative { element, has_lock: skip_looking_for_lock(edit reader, element) }
  }

  var alternative = Alternative { element, has_lock: has_lock(element) }
  while @next_child(edit reader) is some(child) {
    if local_name(child.name) == "target" {
      // The tags of an old translation lock nothing.
      alternative.target = Side { element: child, inline: inline.read(edit reader, text) }
      if has_lock(child) { alternative.has_lock = true }
    } else if skip_looking_for_lock(edit reader, child) {
      alternative.has_lock = true
    }
  }

  alternative
}

fn Alternative.is_own(self) -> Bool { @element.attribute("origin") == author }

fn Alternative.signs_off(self) -> Bool {
  @is_own() and (@element.attribute("extradata") else "").ends_with(sign_off)
}

// In files that earlier versions saved, a fingerprint includes no-break spaces at either end.
fn Alternative.is_version_before(self, translation: [Piece], margins: Margins) -> Bool {
  saved = (@element.attribute("extradata") else "").trim_suffix(sign_off)
  saved == fingerprint(translation)
    or saved == fingerprint(margins.without_ascii().around(translation))
}

// Also returns its translation, which is empty if the sentence was untranslated.
fn Alternative.version(self, original: [Piece]) -> (Version, List<Piece>) {
  target = @target else return (Version { identity: "", is_untranslated: true }, [])
  var translation = content.assemble_translation(target.inline.parts, original)
  identity = content.identity(translation)
  if target.is_new() and is_copy(translation, original) { translation.clear() }
  (Version { identity, is_untranslated: translation.is_empty() }, translation)
}

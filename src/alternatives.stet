// A unit's <alt-trans> elements, which include the old translations that runs have kept.
part of xliff

// An <alt-trans>. Its target is read only if this program wrote it.
data Alternative { element: Element, target: Side? = none, has_lock: Bool }

// An old translation is kept with the fingerprint of the translation that replaced it.
pub fn fingerprint(translation: [Piece]) -> Text {
  fnv.hash_64(content.identity(translation)).hex(16)
}

// The fingerprint ends with this where nothing else shows that she corrected the segment.
pub const sign_off = " signed-off"

fn Contents.read_alternative(
  self,
  edit reader: Reader,
  text: Str,
  take element: Element,
) -> Alternative {
  from reader, element

  if element.attribute("origin") != author {
    return Alternative { element, has_lock: skip_looking_for_lock(edit reader, element) }
  }

  var alternative = Alternative { element, has_lock: has_editor_lock(element) }
  while @next_child(edit reader) is some(child) {
    if local_name(child.name) == "target" {
      // The tags of an old translation lock nothing.
      alternative.target = Side { element: child, inline: inline.read(edit reader, text) }
      if has_editor_lock(child) { alternative.has_lock = true }
    } else if skip_looking_for_lock(edit reader, child) {
      alternative.has_lock = true
    }
  }

  alternative
}

fn Alternative.is_own(self) -> Bool { @element.attribute("origin") == author }

fn Alternative.signs_off(self) -> Bool {
  @is_own() and (@element.attribute("extradata") else "").ends_with(sign_off)
}

// True if a run replaced this with the sentence's present `translation`. In files that earlier
// versions saved, a fingerprint includes no-break spaces at either end.
fn Alternative.precedes(self, translation: [Piece], share: Share) -> Bool {
  saved = (@element.attribute("extradata") else "").trim_suffix(sign_off)
  saved == fingerprint(translation)
    or saved == fingerprint(share.margins(translation).without_ascii().around(translation))
}

fn Alternative.version(self, original: [Piece], is_predecessor: Bool) -> Version {
  target = @target else return Version { identity: "", wording: none, is_predecessor }
  translation = content.assemble_translation(target.inline.parts, original)
  is_untranslated = translation.is_empty() or (target.is_new() and is_copy(translation, original))
  Version {
    identity: content.identity(translation),
    wording: if is_untranslated { none } else { wordings.of(translation, original) },
    is_predecessor,
  }
}

// Which of the share's alternatives holds what its `translation` replaced. The newest comes first.
fn Share.find_predecessor(self, translation: [Piece]) -> Size? {
  @alternatives.find_where(
    alternative => alternative.is_own() and alternative.precedes(translation, self)
  )
}

fn Share.kept_versions(self, original: [Piece], predecessor: Size?) -> List<Version> {
  var kept = List<Version>()
  for at, alternative in @alternatives {
    if alternative.is_own() { kept.push(alternative.version(original, at == predecessor)) }
  }

  kept
}

// An editor's lock on an alternative locks the sentence, unless that's the predecessor. Every
// version of the program has read that one only as its own record, and saved files have to read as
// they did.
fn Share.has_locked_alternative(self, predecessor: Size?) -> Bool {
  for at, alternative in @alternatives {
    if alternative.has_lock and at != predecessor { return true }
  }

  false
}

// What a correction, an approval and an outdated approval may each replace.
import ./content
import ./pieces { Piece }
import ./sentences { Sentence }
import ./wordings { Standing }

// Whether a translation may be replaced. Where several of these apply, the last one counts.
pub type Permission =
  | denied     // It's in another wording, perhaps for its context.
  | withheld   // It's kept only because she changed nothing.
  | by_option  // It's in another wording, but she gave --any-wording.
  | granted

fn stronger(one: Permission, other: Permission) -> Permission {
  if Int(one) < Int(other) { other } else { one }
}

// An approval is a sentence that she signed off without changing it. It's outdated if a run has
// replaced what she approved since she took her copy.
pub type SignOff = correction | approval | outdated_approval

// What each sign-off may do to each kind of translation. Any of them may fill in a missing one.
// - `her_sentence` is the job's translation of the sentence that she signed off.
// - `her_wording` is a repeat's that's worded as hers is, and `from_run` is one that a run wrote.
// - `earlier_wording` is a repeat's that's worded as her sentence was before.
// - `with_option` is any repeat's, if she gave --any-wording.
pub table Translation | correction: Permission | approval: Permission | outdated: Permission {
  her_sentence        | :granted               | :granted             | :withheld
  her_wording         | :granted               | :granted             | :withheld
  from_run            | :granted               | :withheld            | :withheld
  earlier_wording     | :granted               | :denied              | :withheld
  with_option         | :by_option             | :denied              | :withheld
}

pub fn SignOff.over(self, translation: Translation) -> Permission {
  match self {
    :correction => translation.correction
    :approval => translation.approval
    :outdated_approval => translation.outdated
  }
}

// `sentence` is the job's, and `signed_off` is her translation of it.
pub fn SignOff.of(sentence: Sentence, signed_off: [Piece]) -> SignOff {
  hers = content.identity(signed_off)
  was_replaced = sentence.kept.any(version => version.identity == hers)
  if content.identity(sentence.translation) != hers {
    return if was_replaced { :outdated_approval } else { :correction }
  }

  // An outdated approval that fills in her own sentence signs it off, and the next run has to
  // decide as that one did.
  if was_replaced and sentence.was_filled_in() { return :outdated_approval }
  if sentence.is_reviewed and not sentence.is_new_copy { :correction } else { :approval }
}

// What one sign-off may do to each repeat, or what several alike ones may do between them.
pub type Permissions {
  by_standing: Map<Standing, Permission>,
  for_any: Permission,

  // Nothing shows what she corrected, so the repeats' commonest wording is to be granted too.
  pub readonly lacks_earlier_wording: Bool,
}
  // Only a particular wording is ever granted, and the option goes for all of them or none.
  claim @for_any != :granted
  claim every standing: Standing { @by_standing.get(standing) != :by_option }

pub spec fn Permissions.grants(self, standing: Standing) -> Bool {
  @by_standing.get(standing) == :granted
}

// Those that lack their earlier wording may be given any, once the repeats have been counted.
pub spec fn Permissions.may_replace(self, standing: Standing) -> Bool {
  @for_any == :by_option or @lacks_earlier_wording or @grants(standing)
}

pub fn Permissions.new(sentence: Sentence, signed_off: [Piece], any_wording: Bool) -> Permissions {
  sign_off = SignOff.of(sentence, signed_off)
  earlier = wordings.before(sentence, signed_off)
  has_it = content.identity(sentence.translation) == content.identity(signed_off)
  was_corrected_by_hand = has_it and not sentence.is_from_run()
  var permissions = Permissions {
    by_standing: Map(),
    for_any: if any_wording { sign_off.over(:with_option) } else { :denied },
    lacks_earlier_wording: sign_off == :correction and (earlier is none or was_corrected_by_hand),
  }

  hers = wordings.of(signed_off, sentence.original)
  permissions.raise(Standing { wording: hers, is_from_run: false }, sign_off.over(:her_wording))
  permissions.raise(Standing { wording: hers, is_from_run: true }, sign_off.over(:from_run))
  if earlier is some(wording) {
    permissions.raise_wording(wording, sign_off.over(:earlier_wording))
  }

  permissions
}

fn Permissions.raise(edit self, standing: Standing, permission: Permission) {
  require permission != :by_option

  edit had = @by_standing.get_or_insert(standing, :denied)
  had = stronger(had, permission)
}

// This goes for a wording whoever wrote it.
pub fn Permissions.raise_wording(edit self, wording: Str, permission: Permission) {
  require permission != :by_option

  @raise(Standing { wording, is_from_run: false }, permission)
  @raise(Standing { wording, is_from_run: true }, permission)
}

pub fn Permissions.add_all(edit self, other: Permissions) {
  claim every standing: Standing {
    @grants(standing) == ((old self).grants(standing) or other.grants(standing))
  }

  for standing, permission in other.by_standing { @raise(standing, permission) }
  @for_any = stronger(@for_any, other.for_any)
  if other.lacks_earlier_wording { @lacks_earlier_wording = true }
}

pub fn Permissions.replaces_any_wording(self) -> Bool { @for_any == :by_option }

pub fn Permissions.over(self, repeat: Sentence) -> Permission {
  claim (result == :granted) == (repeat.present().is_empty() or @grants(Standing.of(repeat)))
  claim (result == :by_option) == (result != :granted and @replaces_any_wording())

  if repeat.present().is_empty() { return :granted }
  stronger(@for_any, @by_standing.get(Standing.of(repeat)) else :denied)
}

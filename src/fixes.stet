// A correction that's ready to be carried to the repeats of its sentence.
import ./content
import ./doubts { Doubt }
import ./endings { Ending }
import ./losses
import ./nesting
import ./patterns { Pattern }
import ./permissions { Permissions, SignOff }
import ./pieces { Piece }
import ./plurals { Form }
import ./rules { Offer, Proposal }
import ./sentences { Sentence }
import ./spellings
import ./wordings { Evidence, Standing }

pub type Fix {
  name: Text,
  pub readonly pattern: Pattern,
  forms: List<Form>,
  known_endings: Set<Ending>,  // Those that she wrote.
  pub readonly permissions: Permissions,
}

pub spec fn Fix.may_replace(self, standing: Standing) -> Bool { @permissions.may_replace(standing) }

pub fn Fix.replaces_any_wording(self) -> Bool { @permissions.replaces_any_wording() }

// A merged fix covers each of those that it was made from.
pub spec fn Fix.covers(self, other: Fix) -> Bool {
  @pattern == other.pattern
    and @forms == other.forms
    and (@replaces_any_wording() or not other.replaces_any_wording())
    and (every ending in other.known_endings { @known_endings.has(ending) })
    and every standing: Standing {
      if other.permissions.grants(standing) { @permissions.grants(standing) }
    }
}

// It can be adapted, the repeat is untranslated or in a wording that it replaces, no plural,
// ending or separator is in doubt, and the repeat would lose nothing.
pub spec fn Fix.is_sure_of(self, repeat: Sentence) -> Bool {
  @pattern.adapt(repeat) is :sure(adapted)
    and ((@replaces_any_wording()
        and not losses.has_tag_of_its_own(repeat.present(), repeat.original))
      or repeat.present().is_empty()
      or @permissions.grants(Standing.of(repeat)))
    and not plurals.may_disagree(@forms, adapted, repeat.present(), repeat.languages.target)
    and (every ending in endings.added(adapted, repeat.present(), repeat.languages.target) {
      @known_endings.has(ending)
    })
    and not spellings.reverts_number(adapted, repeat.present(), repeat.original)
    and not losses.changes_protected_words(adapted, repeat.present(), repeat.original)
}

pub fn Fix.new(sentence: Sentence, corrected: [Piece], any_wording: Bool) -> Fix {
  Fix {
    name: sentence.name(),
    pattern: Pattern.of(sentence.original, corrected),
    forms: plurals.forms(corrected, sentence.languages.target),
    known_endings: Set.of(endings.of(corrected, sentence.languages.target)),
    permissions: Permissions(sentence, corrected, any_wording),
  }
}

// Adds a fix to those that reach the same sentences. A reviewer may make one correction in many
// repeats, and each sentence would otherwise be adapted as many times.
pub fn add(edit fixes: List<Fix>, take fix: Fix) {
  // No rival is lost, and none is made up.
  claim any merged in fixes { merged.covers(old fix) }
  claim every earlier in old fixes {
    any merged in fixes { merged.covers(earlier) }
  }

  claim every merged in fixes {
    merged.pattern == (old fix).pattern
      or any earlier in old fixes { merged.pattern == earlier.pattern }
  }

  claim every standing: Standing {
    if any merged in fixes { merged.may_replace(standing) } {
      (old fix).may_replace(standing) or any other in old fixes { other.may_replace(standing) }
    }
  }

  if edit fixes.first_where(other => other.pattern == fix.pattern and other.forms == fix.forms)
      is some(same) {
    same.known_endings.add_all(fix.known_endings)
    same.permissions.add_all(fix.permissions)
  } else {
    fixes.push(fix)
  }
}

// Where nothing shows what she corrected, it's taken to be the commonest wording of the repeats.
fn Fix.infer_earlier_wording(edit self, evidence: Evidence) {
  claim @permissions.lacks_earlier_wording == old @permissions.lacks_earlier_wording
  claim @replaces_any_wording() == old @replaces_any_wording()
  claim @covers(old self)

  earlier = evidence.open.filter_map(repeat => match @pattern.adapt(repeat) {
    :sure(adapted) | :unsure(_, adapted) => wordings.before(repeat, adapted)
    :impossible(doubt) if doubt.is_near_miss => wordings.of(repeat.present(), repeat.original)
    :impossible(_) => none
  })

  if wordings.commonest(earlier + evidence.replaced) is some(wording) {
    @permissions.raise_wording(wording, SignOff.correction.over(:earlier_wording))
  }
}

pub fn infer_earlier_wordings(edit fixes: List<Fix>, evidence: Evidence) {
  claim fixes.size == old fixes.size
  claim every at, fix in fixes { fix.covers((old fixes)[at]) }
  claim every at, fix in fixes {
    every standing: Standing {
      if fix.may_replace(standing) { (old fixes)[at].may_replace(standing) }
    }
  }

  for edit fix in fixes {
    if fix.permissions.lacks_earlier_wording { fix.infer_earlier_wording(evidence) }
  }
}

// What may be wrong with the values in `adapted`, whoever may write it.
fn Fix.doubt_of_values(self, repeat: Sentence, adapted: [Piece]) -> Doubt? {
  language = repeat.languages.target
  if plurals.may_disagree(@forms, adapted, repeat.present(), language)
      or endings.added(adapted, repeat.present(), language)
        .any(ending => not @known_endings.has(ending)) {
    return :word_form
  }

  if spellings.reverts_number(adapted, repeat.present(), repeat.original) { return :reverts_number }
  none
}

fn doubt_of_protection(repeat: Sentence, adapted: [Piece]) -> Doubt? {
  is_changed = losses.changes_protected_words(adapted, repeat.present(), repeat.original)
  if is_changed { :protected } else { none }
}

fn doubt_of_own_tags(repeat: Sentence) -> Doubt? {
  if losses.has_tag_of_its_own(repeat.present(), repeat.original) { :lost_tag } else { none }
}

// Each arm has its reasons in the order that they're given.
fn Fix.doubt(self, repeat: Sentence, adapted: [Piece]) -> Doubt? {
  match @permissions.over(repeat) {
    :denied => :wording
    :withheld => @doubt_of_values(repeat, adapted) else :only_approved
    :by_option => @doubt_of_values(repeat, adapted)
      else doubt_of_protection(repeat, adapted)
      else doubt_of_own_tags(repeat)
    :granted => @doubt_of_values(repeat, adapted) else doubt_of_protection(repeat, adapted)
  }
}

pub fn Fix.offer(self, repeat: Sentence) -> Offer {
  claim result.proposal.translation() == @pattern.adapt(repeat).translation()
  claim (result.proposal is :sure(_)) == @is_sure_of(repeat)
  claim if result.proposal is :sure(_) and not repeat.present().is_empty() {
    @may_replace(Standing.of(repeat))
  }

  claim result.replaces_any_wording == @replaces_any_wording()
  claim if @replaces_any_wording() { not result.proposal.doubts_wording() }

  var proposal = @pattern.adapt(repeat)
  if proposal is :sure(translation) and @doubt(repeat, translation) is some(doubt) {
    proposal = :unsure(doubt, translation)
  }

  Offer { correction: @name, proposal, replaces_any_wording: @replaces_any_wording() }
}

// For a very short repeat that has other neighbors.
pub fn Fix.offer_out_of_context(self, repeat: Sentence) -> Offer {
  claim result.proposal.translation() == @pattern.adapt(repeat).translation()
  claim result.proposal is not :sure(_) and not result.proposal.doubts_wording()

  proposal: Proposal = match @pattern.adapt(repeat) {
    :sure(translation) | :unsure(_, translation) => :unsure(:neighbors, translation)
    :impossible(_) => :impossible(:neighbors)
  }

  Offer { correction: @name, proposal }
}

fn would_undo(sentence: Sentence, corrected: [Piece]) -> Bool {
  SignOff.of(sentence, corrected).over(:her_sentence) != :granted
    and not sentence.present().is_empty()
}

// For the sentence that the correction was made on, which gets it just as she wrote it.
pub fn direct_offer(sentence: Sentence, corrected: [Piece], any_wording: Bool) -> Offer {
  require nesting.is_sound(corrected)

  claim result.proposal.translation() == corrected
  claim if result.proposal.doubts_wording() { would_undo(sentence, corrected) }
  claim (result.proposal is :sure(_))
    == (content.keeps_values(corrected, sentence.original) and not would_undo(sentence, corrected))

  proposal: Proposal = if not content.keeps_values(corrected, sentence.original) {
    :unsure(:changes_values, corrected)
  } else if would_undo(sentence, corrected) {
    :unsure(:only_approved, corrected)
  } else {
    :sure(corrected)
  }

  replaces_any_wording =
    any_wording and SignOff.of(sentence, corrected).over(:with_option) == :by_option
  Offer { correction: sentence.name(), proposal, replaces_any_wording }
}

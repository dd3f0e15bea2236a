// A correction that's ready to be carried to the repeats of its sentence.
import ./approvals { SignOff }
import ./content
import ./doubts { Doubt }
import ./endings { Ending }
import ./losses
import ./nesting
import ./patterns { Pattern }
import ./pieces { Piece }
import ./plurals { Form }
import ./rules { Offer, Proposal }
import ./sentences { Sentence }
import ./spellings
import ./wordings { Evidence, Standing }

pub type Fix {
  name: Text,
  pub readonly pattern: Pattern,
  forms: List<Form>,
  known_endings: Set<Ending>,  // Those that she wrote.
  replaceable: Set<Standing>,  // The wording that she corrected, and her own.
  pub readonly lacks_earlier_wording: Bool,
  pub readonly replaces_any_wording: Bool,

  // These wordings are kept only because she changed nothing, so other reasons for doubt come
  // first.
  spared: Set<Text>,
  spares_any_wording: Bool,
}

// A fix that lacks its earlier wording may be given any, once the repeats have been counted.
pub spec fn Fix.may_replace(self, standing: Standing) -> Bool {
  @replaces_any_wording or @lacks_earlier_wording or @replaceable.has(standing)
}

// A merged fix covers each of those that it was made from.
pub spec fn Fix.covers(self, other: Fix) -> Bool {
  @pattern == other.pattern
    and @forms == other.forms
    and (@replaces_any_wording or not other.replaces_any_wording)
    and (every ending in other.known_endings { @known_endings.has(ending) })
    and every standing in other.replaceable { @replaceable.has(standing) }
}

// It can be adapted, the repeat is untranslated or in a wording that it replaces, no plural,
// ending or separator is in doubt, and the repeat would lose nothing.
pub spec fn Fix.is_sure_of(self, repeat: Sentence) -> Bool {
  @pattern.adapt(repeat) is :sure(adapted)
    and ((@replaces_any_wording
        and not losses.has_tag_of_its_own(repeat.present(), repeat.original))
      or repeat.present().is_empty()
      or @replaceable.has(Standing.of(repeat)))
    and not plurals.may_disagree(@forms, adapted, repeat.present(), repeat.languages.target)
    and (every ending in endings.added(adapted, repeat.present(), repeat.languages.target) {
      @known_endings.has(ending)
    })
    and not spellings.reverts_number(adapted, repeat.present(), repeat.original)
    and not losses.changes_protected_words(adapted, repeat.present(), repeat.original)
}

fn whoever_wrote(wording: Str) -> List<Standing> {
  [Standing { wording, is_from_run: false }, Standing { wording, is_from_run: true }]
}

pub fn Fix.new(sentence: Sentence, corrected: [Piece], any_wording: Bool) -> Fix {
  sign_off = SignOff.of(sentence, corrected)
  hers = wordings.of(corrected, sentence.original)
  earlier = wordings.before(sentence, corrected)
  var replaceable = Set<Standing>(), spared = Set<Text>()
  match sign_off {
    :correction => {
      replaceable.extend(whoever_wrote(hers))
      if earlier is some(wording) { replaceable.extend(whoever_wrote(wording)) }
    }

    // She replaced no wording, even if an earlier run did. Nor does she respell what a run wrote.
    :approval => {
      replaceable.add(Standing { wording: hers, is_from_run: false })
      spared.add(hers)
    }
    :outdated_approval => {
      spared.add(hers)
      if earlier is some(wording) { spared.add(wording) }
    }
  }

  has_it = content.identity(sentence.translation) == content.identity(corrected)
  was_corrected_by_hand = has_it and sentence.replaced is none
  Fix {
    name: sentence.name(),
    pattern: Pattern.of(sentence.original, corrected),
    forms: plurals.forms(corrected, sentence.languages.target),
    known_endings: Set.of(endings.of(corrected, sentence.languages.target)),
    replaceable,
    lacks_earlier_wording: sign_off == :correction and (earlier is none or was_corrected_by_hand),
    replaces_any_wording: any_wording and sign_off == :correction,
    spared,
    spares_any_wording: any_wording and sign_off == :outdated_approval,
  }
}

// Adds a fix to those that reach the same sentences. A reviewer may make one correction in many
// repeats, and each sentence would otherwise be adapted as many times.
pub fn add(edit fixes: List<Fix>, take fix: Fix) {
  // No rival is lost, and none is made up.
  claim any merged in fixes { merged.covers(old fix) }
  claim every earlier in old fixes {
    any merged in fixes { merged.covers(earlier) }
  }

  claim every merged in fixes {
    merged.pattern == (old fix).pattern
      or any earlier in old fixes { merged.pattern == earlier.pattern }
  }

  claim every standing: Standing {
    if any merged in fixes { merged.may_replace(standing) } {
      (old fix).may_replace(standing) or any other in old fixes { other.may_replace(standing) }
    }
  }

  if edit fixes.first_where(other => other.pattern == fix.pattern and other.forms == fix.forms)
      is some(same) {
    same.known_endings.add_all(fix.known_endings)
    same.replaceable.add_all(fix.replaceable)
    if fix.lacks_earlier_wording { same.lacks_earlier_wording = true }
    if fix.replaces_any_wording { same.replaces_any_wording = true }
    same.spared.add_all(fix.spared)
    if fix.spares_any_wording { same.spares_any_wording = true }
  } else {
    fixes.push(fix)
  }
}

// Where nothing shows what she corrected, it's taken to be the commonest wording of the repeats.
fn Fix.infer_earlier_wording(edit self, evidence: Evidence) {
  claim @lacks_earlier_wording == old @lacks_earlier_wording
  claim @replaces_any_wording == old @replaces_any_wording
  claim @covers(old self)

  earlier = evidence.open.filter_map(repeat => match @pattern.adapt(repeat) {
    :sure(adapted) | :unsure(_, adapted) => wordings.before(repeat, adapted)
    :impossible(:two_spellings | :moved_tag) => wordings.of(repeat.present(), repeat.original)
    :impossible(_) => none
  })

  if wordings.commonest(earlier + evidence.replaced) is some(wording) {
    @replaceable.extend(whoever_wrote(wording))
  }
}

pub fn infer_earlier_wordings(edit fixes: List<Fix>, evidence: Evidence) {
  claim fixes.size == old fixes.size
  claim every at, fix in fixes { fix.covers((old fixes)[at]) }
  claim every at, fix in fixes {
    every standing: Standing {
      if fix.may_replace(standing) { (old fixes)[at].may_replace(standing) }
    }
  }

  for edit fix in fixes {
    if fix.lacks_earlier_wording { fix.infer_earlier_wording(evidence) }
  }
}

fn Fix.doubt(self, repeat: Sentence, adapted: [Piece]) -> Doubt? {
  standing = Standing.of(repeat)
  is_expected = repeat.present().is_empty() or @replaceable.has(standing)
  is_replaceable = is_expected or @replaces_any_wording
  is_spared = @spares_any_wording or @spared.has(standing.wording)
  if not is_replaceable and not is_spared { return :wording }

  language = repeat.languages.target
  if plurals.may_disagree(@forms, adapted, repeat.present(), language)
      or endings.added(adapted, repeat.present(), language)
        .any(ending => not @known_endings.has(ending)) {
    return :plural
  }

  if spellings.reverts_number(adapted, repeat.present(), repeat.original) { return :reverts_number }
  if not is_replaceable { return :only_approved }
  if losses.changes_protected_words(adapted, repeat.present(), repeat.original) {
    return :protected
  }

  if not is_expected and losses.has_tag_of_its_own(repeat.present(), repeat.original) {
    return :lost_tag
  }

  none
}

pub fn Fix.offer(self, repeat: Sentence) -> Offer {
  claim result.proposal.translation() == @pattern.adapt(repeat).translation()
  claim (result.proposal is :sure(_)) == @is_sure_of(repeat)
  claim if result.proposal is :sure(_) and not repeat.present().is_empty() {
    @may_replace(Standing.of(repeat))
  }

  claim result.replaces_any_wording == @replaces_any_wording
  claim if @replaces_any_wording { not result.proposal.doubts_wording() }

  var proposal = @pattern.adapt(repeat)
  if proposal is :sure(translation) and @doubt(repeat, translation) is some(doubt) {
    proposal = :unsure(doubt, translation)
  }

  Offer { correction: @name, proposal, replaces_any_wording: @replaces_any_wording }
}

// For a very short repeat that has other neighbors.
pub fn Fix.offer_out_of_context(self, repeat: Sentence) -> Offer {
  claim result.proposal.translation() == @pattern.adapt(repeat).translation()
  claim result.proposal is not :sure(_) and not result.proposal.doubts_wording()

  proposal: Proposal = match @pattern.adapt(repeat) {
    :sure(translation) | :unsure(_, translation) => :unsure(:neighbors, translation)
    :impossible(_) => :impossible(:neighbors)
  }

  Offer { correction: @name, proposal }
}

fn would_undo(sentence: Sentence, corrected: [Piece]) -> Bool {
  SignOff.of(sentence, corrected) == :outdated_approval and not sentence.present().is_empty()
}

// For the sentence that the correction was made on, which gets it just as she wrote it.
pub fn direct_offer(sentence: Sentence, corrected: [Piece], any_wording: Bool) -> Offer {
  require nesting.is_sound(corrected)

  claim result.proposal.translation() == corrected
  claim if result.proposal.doubts_wording() { would_undo(sentence, corrected) }
  claim (result.proposal is :sure(_))
    == (content.keeps_values(corrected, sentence.original) and not would_undo(sentence, corrected))

  proposal: Proposal = if not content.keeps_values(corrected, sentence.original) {
    :unsure(:changes_values, corrected)
  } else if would_undo(sentence, corrected) {
    :unsure(:only_approved, corrected)
  } else {
    :sure(corrected)
  }

  replaces_any_wording = any_wording and SignOff.of(sentence, corrected) == :correction
  Offer { correction: sentence.name(), proposal, replaces_any_wording }
}

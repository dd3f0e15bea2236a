// A correction that's ready to be carried to the repeats of its sentence.
import ./content
import ./doubts { Doubt }
import ./endings { Ending }
import ./nesting
import ./patterns { Pattern }
import ./pieces { Piece }
import ./plurals { Form }
import ./rules { Offer, Proposal }
import ./sentences { Sentence }
import ./spellings
import ./wordings { Evidence }

pub type Fix {
  name: Text,
  pub readonly pattern: Pattern,
  forms: List<Form>,
  known_endings: Set<Ending>,  // Those that she wrote.
  replaceable: Set<Text>,      // The wording that she corrected, and her own.
  pub readonly lacks_earlier_wording: Bool,
  pub readonly replaces_any_wording: Bool,
}

// A fix that lacks its earlier wording may be given any, once the repeats have been counted.
pub spec fn Fix.may_replace(self, wording: Text) -> Bool {
  @replaces_any_wording or @lacks_earlier_wording or @replaceable.has(wording)
}

// A merged fix covers each of those that it was made from.
pub spec fn Fix.covers(self, other: Fix) -> Bool {
  @pattern == other.pattern
    and @forms == other.forms
    and (@replaces_any_wording or not other.replaces_any_wording)
    and (every ending in other.known_endings { @known_endings.has(ending) })
    and every wording in other.replaceable { @replaceable.has(wording) }
}

// It can be adapted, the repeat is untranslated or in a wording that it replaces, and no plural,
// ending or separator is in doubt.
pub spec fn Fix.is_sure_of(self, repeat: Sentence) -> Bool {
  @pattern.adapt(repeat) is :sure(adapted)
    and (@replaces_any_wording
      or repeat.present().is_empty()
      or @replaceable.has(wordings.of(repeat.present(), repeat.original)))
    and not plurals.may_disagree(@forms, adapted, repeat.present(), repeat.languages.target)
    and (every ending in endings.added(adapted, repeat.present(), repeat.languages.target) {
      @known_endings.has(ending)
    })
    and not spellings.reverts_number(adapted, repeat.present(), repeat.original)
}

pub fn Fix.new(sentence: Sentence, corrected: [Piece], any_wording: Bool) -> Fix {
  var replaceable = Set<Text>()
  replaceable.add(wordings.of(corrected, sentence.original))

  // If the job has her translation already, and hasn't marked it as reviewed, she only approved it.
  // So she did if it's still a new copy. She replaced no wording then, even if an earlier run did.
  has_it = content.identity(sentence.translation) == content.identity(corrected)
  is_approval = has_it and (not sentence.is_reviewed or sentence.is_new_copy)
  earlier = wordings.before(sentence, corrected)
  if not is_approval and earlier is some(wording) { replaceable.add(wording) }

  was_corrected_by_hand = has_it and sentence.replaced is none
  Fix {
    name: sentence.name(),
    pattern: Pattern.of(sentence.original, corrected),
    forms: plurals.forms(corrected, sentence.languages.target),
    known_endings: Set.of(endings.of(corrected, sentence.languages.target)),
    replaceable,
    lacks_earlier_wording: not is_approval and (earlier is none or was_corrected_by_hand),
    replaces_any_wording: any_wording and not is_approval,
  }
}

// Adds a fix to those that reach the same sentences. A reviewer may make one correction in many
// repeats, and each sentence would otherwise be adapted as many times.
pub fn add(edit fixes: List<Fix>, take fix: Fix) {
  // No rival is lost, and none is made up.
  claim any merged in fixes { merged.covers(old fix) }
  claim every earlier in old fixes {
    any merged in fixes { merged.covers(earlier) }
  }

  claim every merged in fixes {
    merged.pattern == (old fix).pattern
      or any earlier in old fixes { merged.pattern == earlier.pattern }
  }

  claim every wording: Text {
    if any merged in fixes { merged.may_replace(wording) } {
      (old fix).may_replace(wording) or any other in old fixes { other.may_replace(wording) }
    }
  }

  if edit fixes.first_where(other => other.pattern == fix.pattern and other.forms == fix.forms)
      is some(same) {
    same.known_endings.add_all(fix.known_endings)
    same.replaceable.add_all(fix.replaceable)
    if fix.lacks_earlier_wording { same.lacks_earlier_wording = true }
    if fix.replaces_any_wording { same.replaces_any_wording = true }
  } else {
    fixes.push(fix)
  }
}

// Where nothing shows what she corrected, it's taken to be the commonest wording of the repeats.
fn Fix.infer_earlier_wording(edit self, evidence: Evidence) {
  claim @lacks_earlier_wording == old @lacks_earlier_wording
  claim @replaces_any_wording == old @replaces_any_wording
  claim @covers(old self)

  earlier = evidence.open.filter_map(repeat => match @pattern.adapt(repeat) {
    :sure(adapted) | :unsure(_, adapted) => wordings.before(repeat, adapted)
    :impossible(:two_spellings) => wordings.of(repeat.present(), repeat.original)
    :impossible(_) => none
  })

  if wordings.commonest(earlier + evidence.replaced) is some(wording) { @replaceable.add(wording) }
}

pub fn infer_earlier_wordings(edit fixes: List<Fix>, evidence: Evidence) {
  claim fixes.size == old fixes.size
  claim every at, fix in fixes { fix.covers((old fixes)[at]) }
  claim every at, fix in fixes {
    every wording: Text {
      if fix.may_replace(wording) { (old fixes)[at].may_replace(wording) }
    }
  }

  for edit fix in fixes {
    if fix.lacks_earlier_wording { fix.infer_earlier_wording(evidence) }
  }
}

fn Fix.doubt(self, repeat: Sentence, adapted: [Piece]) -> Doubt? {
  is_replaceable = @replaces_any_wording
    or repeat.present().is_empty()
    or @replaceable.has(wordings.of(repeat.present(), repeat.original))
  if not is_replaceable { return :wording }

  language = repeat.languages.target
  if plurals.may_disagree(@forms, adapted, repeat.present(), language)
      or endings.added(adapted, repeat.present(), language)
        .any(ending => not @known_endings.has(ending)) {
    return :plural
  }

  if spellings.reverts_number(adapted, repeat.present(), repeat.original) { return :reverts_number }

  none
}

pub fn Fix.offer(self, repeat: Sentence) -> Offer {
  claim result.proposal.translation() == @pattern.adapt(repeat).translation()
  claim (result.proposal is :sure(_)) == @is_sure_of(repeat)
  claim if result.proposal is :sure(_) and not repeat.present().is_empty() {
    @may_replace(wordings.of(repeat.present(), repeat.original))
  }

  claim result.replaces_any_wording == @replaces_any_wording
  claim if @replaces_any_wording { not result.proposal.doubts_wording() }

  var proposal = @pattern.adapt(repeat)
  if proposal is :sure(translation) and @doubt(repeat, translation) is some(doubt) {
    proposal = :unsure(doubt, translation)
  }

  Offer { correction: @name, proposal, replaces_any_wording: @replaces_any_wording }
}

// For a very short repeat that has other neighbors.
pub fn Fix.offer_out_of_context(self, repeat: Sentence) -> Offer {
  claim result.proposal.translation() == @pattern.adapt(repeat).translation()
  claim result.proposal is not :sure(_) and not result.proposal.doubts_wording()

  proposal: Proposal = match @pattern.adapt(repeat) {
    :sure(translation) | :unsure(_, translation) => :unsure(:neighbors, translation)
    :impossible(_) => :impossible(:neighbors)
  }

  Offer { correction: @name, proposal }
}

// For the sentence that the correction was made on, which gets it just as she wrote it.
pub fn direct_offer(sentence: Sentence, corrected: [Piece]) -> Offer {
  require nesting.is_sound(corrected)

  claim result.proposal.translation() == corrected and not result.proposal.doubts_wording()
  claim (result.proposal is :sure(_)) == content.keeps_values(corrected, sentence.original)

  proposal: Proposal = if content.keeps_values(corrected, sentence.original) {
    :sure(corrected)
  } else {
    :unsure(:changes_values, corrected)
  }

  Offer { correction: sentence.name(), proposal }
}

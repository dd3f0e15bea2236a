// Decides what happens to one sentence, given what the corrections that reach it would write.
import ./content
import ./doubts { Doubt }
import ./pieces { Piece }
import ./sentences { Sentence }

pub type Proposal = sure(List<Piece>) | unsure(Doubt, List<Piece>) | impossible(Doubt)

pub fn Proposal.translation(self) -> [Piece]? {
  match self {
    :sure(translation) | :unsure(_, translation) => translation
    :impossible(_) => none
  }
}

pub fn Proposal.doubts_wording(self) -> Bool {
  self is :unsure(doubt, _) | :impossible(doubt) and doubt.is_of_wording
}

fn Proposal.rank(self) -> Int {
  match self {
    :sure(_) => 0
    :unsure(doubt, _) | :impossible(doubt) => doubt.rank
  }
}

// `correction` is the name of the sentence that the reviewer corrected.
pub data Offer { correction: Text, proposal: Proposal, replaces_any_wording: Bool = false }

pub type Decision =
  | write(List<Piece>)
  | already_right
  | locked
  | reviewed
  | competing(Offer, Offer)
  | doubtful(correction: Text, Doubt, suggestion: List<Piece>?)

pub fn Decision.doubts_wording(self) -> Bool {
  self is :doubtful(_, doubt, _) and doubt.is_of_wording
}

// Of offers that agree, returns the one that's written, or whose reason is given. That's the first
// of the lowest rank, but the wording is no reason while there's one that replaces any.
fn foremost(offers: [Offer]) -> read Offer {
  nearest = offers.min_by(offer => offer.proposal.rank()) else panic("there's an offer")
  if not nearest.proposal.doubts_wording() { return nearest }
  offers.first_where(offer => offer.replaces_any_wording) else nearest
}

pub fn decide(sentence: Sentence, offers: [Offer]) -> Decision {
  require not offers.is_empty()

  // A protected sentence is left as it is, without so much as a comment.
  claim if sentence.is_locked or sentence.is_reviewed {
    result is :already_right | :locked | :reviewed
  }

  // Nothing shows what a missplit sentence's translation is, or where a new one would go.
  claim if sentence.is_missplit {
    result is :locked | :reviewed | :doubtful(_, :missplit, none)
  }

  // What's written is what every correction that reaches the sentence gives, and one was sure of
  // it.
  claim if result is :write(written) {
    (every offer in offers { offer.proposal.translation() == written })
      and any offer in offers { offer.proposal == :sure(written) }
  }

  // Any other sentence is written, has the correction already or gets a comment.
  claim if result is :locked { sentence.is_locked }
  claim if result is :reviewed { sentence.is_reviewed }
  claim if result is :already_right {
    every offer in offers {
      offer.proposal.translation() is some(translation)
        and content.identity(translation) == content.identity(sentence.translation)
    }
  }

  // A correction is never held back without a reason.
  claim if result is :competing(one, other) {
    offers.has(one)
      and offers.has(other)
      and one.proposal.translation() != other.proposal.translation()
  }

  claim if result is :doubtful(_, _, _) and not sentence.is_missplit {
    every offer in offers { offer.proposal is not :sure(_) }
  }

  // The wording is the reason only for an offer that replaces any, or where none does.
  claim if result.doubts_wording() {
    any offer in offers {
      offer.proposal.doubts_wording()
        and (offer.replaces_any_wording or not offers.any(other => other.replaces_any_wording))
    }
  }

  first = offers[0]
  rival = offers.first_where(offer => offer.proposal.translation() != first.proposal.translation())
  if rival is none
      and not sentence.is_missplit
      and first.proposal.translation() is some(translation)
      and content.identity(translation) == content.identity(sentence.translation) {
    return :already_right
  }

  if sentence.is_locked { return :locked }
  if sentence.is_reviewed { return :reviewed }
  if sentence.is_missplit { return :doubtful(first.correction, :missplit, none) }
  if rival is some(other) { return :competing(first, other) }

  offer = foremost(offers)
  match offer.proposal {
    :sure(translation) => :write(translation)
    :unsure(doubt, suggestion) => :doubtful(offer.correction, doubt, suggestion)
    :impossible(doubt) => :doubtful(offer.correction, doubt, none)
  }
}

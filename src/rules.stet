// Decides what happens to one sentence, given what the corrections that reach it would write.
import ./content
import ./doubts { Doubt }
import ./pieces { Piece }
import ./sentences { Sentence }

pub type Proposal = sure(List<Piece>) | unsure(Doubt, List<Piece>) | impossible(Doubt)

pub fn Proposal.translation(self) -> [Piece]? {
  match self {
    :sure(translation) | :unsure(_, translation) => translation
    :impossible(_) => none
  }
}

// `correction` is the name of the sentence that the reviewer corrected.
pub data Offer { correction: Text, proposal: Proposal }

pub type Decision =
  | write(List<Piece>)
  | already_right
  | locked
  | reviewed
  | competing(Offer, Offer)
  | doubtful(correction: Text, Doubt, suggestion: List<Piece>?)

pub fn decide(sentence: Sentence, offers: [Offer]) -> Decision {
  require not offers.is_empty()

  first = offers[0]
  rival = offers.first_where(offer => offer.proposal.translation() != first.proposal.translation())
  if rival is none
      and first.proposal.translation() is some(translation)
      and content.identity(translation) == content.identity(sentence.translation) {
    return :already_right
  }

  if sentence.is_locked { return :locked }
  if sentence.is_reviewed { return :reviewed }
  if rival is some(other) { return :competing(first, other) }

  best = offers.first_where(offer => offer.proposal is :sure(_)) else first
  match best.proposal {
    :sure(translation) => :write(translation)
    :unsure(doubt, suggestion) => :doubtful(best.correction, doubt, suggestion)
    :impossible(doubt) => :doubtful(best.correction, doubt, none)
  }
}

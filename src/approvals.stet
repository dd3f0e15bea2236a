// Tells a correction from a sentence that she signed off without changing it.
import ./content
import ./pieces { Piece }
import ./sentences { Sentence }

// An approval is outdated if a run has replaced what she approved since she took her copy.
pub type SignOff = correction | approval | outdated_approval

// `sentence` is the job's, and `signed_off` is her translation of it.
pub fn SignOff.of(sentence: Sentence, signed_off: [Piece]) -> SignOff {
  hers = content.identity(signed_off)
  was_replaced = sentence.kept.any(version => version.identity == hers)
  if content.identity(sentence.translation) != hers {
    return if was_replaced { :outdated_approval } else { :correction }
  }

  // An outdated approval that fills in her own sentence signs it off, and the next run has to
  // decide as that one did.
  if was_replaced and sentence.was_filled_in() { return :outdated_approval }
  if sentence.is_reviewed and not sentence.is_new_copy { :correction } else { :approval }
}

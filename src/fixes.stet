// A correction that's ready to be carried to the repeats of its sentence.
import ./content
import ./pieces { Piece }
import ./rules { Offer, Proposal }
import ./sentences { Sentence }
import ./templates { Template }

pub type Fix { name: Text, original: List<Piece>, corrected: List<Piece>, template: Template? }

pub fn Fix.new(sentence: Sentence, corrected: [Piece]) -> Fix {
  Fix {
    name: sentence.name(),
    original: sentence.original,
    corrected,
    template: Template.of(sentence.original, corrected),
  }
}

// Adds a fix to those that reach the same sentences. A reviewer may make one correction in many
// repeats, and each sentence would otherwise be adapted as many times.
pub fn add(edit fixes: List<Fix>, take fix: Fix) {
  if not fixes.any(other => other.template == fix.template) { fixes.push(fix) }
}

fn Fix.adapt(self, repeat: Sentence) -> Proposal {
  template = @template else {
    // It can't be written, but an exact repeat may have it already, or can be shown it.
    is_exact = content.identity(repeat.original) == content.identity(@original)
    return if is_exact {
      :unsure(:changes_values, @corrected)
    } else {
      :impossible(:changes_values)
    }
  }

  :sure(template.fill(repeat.original, repeat.translation) catch doubt {
    return :impossible(doubt)
  })
}

pub fn Fix.offer(self, repeat: Sentence) -> Offer {
  Offer { correction: @name, proposal: @adapt(repeat) }
}

// For a very short repeat that has other neighbors.
pub fn Fix.offer_out_of_context(self, repeat: Sentence) -> Offer {
  proposal: Proposal = match @adapt(repeat) {
    :sure(translation) | :unsure(_, translation) => :unsure(:neighbors, translation)
    :impossible(_) => :impossible(:neighbors)
  }

  Offer { correction: @name, proposal }
}

// For the sentence that the correction was made on, which gets it just as she wrote it.
pub fn direct_offer(sentence: Sentence, corrected: [Piece]) -> Offer {
  proposal: Proposal = if content.keeps_values(corrected, sentence.original) {
    :sure(corrected)
  } else {
    :unsure(:changes_values, corrected)
  }

  Offer { correction: sentence.name(), proposal }
}

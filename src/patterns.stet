// All that decides which translation a correction gives each repeat of its sentence. So two
// corrections with equal patterns never compete.
import ./content
import ./pieces { Piece }
import ./rules { Proposal }
import ./sentences { Sentence }
import ./templates { Template }

// A correction that changes its values has no template, and is kept with its original's identity.
pub type Pattern = adaptable(Template) | verbatim(original: Text, corrected: List<Piece>)

pub fn Pattern.of(original: [Piece], corrected: [Piece]) -> Pattern {
  template = Template.of(original, corrected)
    else return :verbatim(content.original_identity(original), corrected)
  :adaptable(template)
}

pub fn Pattern.adapt(self, repeat: Sentence) -> Proposal {
  match self {
    :adaptable(template) => :sure(template.fill(repeat.original, repeat.present()) catch doubt {
      return :impossible(doubt)
    })

    // It can't be written, but an exact repeat may have it already, or can be shown it.
    :verbatim(original, corrected) => if content.original_identity(repeat.original) == original {
      :unsure(:changes_values, corrected)
    } else {
      :impossible(:changes_values)
    }
  }
}

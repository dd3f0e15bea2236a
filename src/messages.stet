// The words of the comments and of the report.
import printf
import ./content
import ./rules { Decision, Offer }

fn offer_text(offer: Offer) -> Text {
  translation = offer.proposal.translation() else return "{offer.correction} can't be adapted"
  "{offer.correction} gives “{content.display(translation)}”"
}

// Returns the comment that a decision leaves in the file, if it leaves one.
pub fn comment(decision: Decision) -> Text? {
  claim (result is not none) == (decision is :competing(_, _) | :doubtful(_, _, _))

  match decision {
    :competing(first, second) => "Two corrections compete, so neither was applied: {offer_text(first)}, but {offer_text(second)}."
    :doubtful(correction, doubt, suggestion) => {
      reason = "The correction of {correction} wasn't applied, because {doubt.reason()}."
      if suggestion is some(translation) {
        "{reason} Suggested: “{content.display(translation)}”"
      } else {
        reason
      }
    }
    :write(_) | :already_right | :locked | :reviewed => none
  }
}

table Outcome   | label: Str {
  corrected     | "corrected"
  already_right | "already right"
  locked        | "locked"
  reviewed      | "reviewed separately"
  competing     | "competing"
  doubtful      | "doubtful"
}

fn outcome_of(decision: Decision) -> Outcome {
  match decision {
    :write(_) => :corrected
    :already_right => :already_right
    :locked => :locked
    :reviewed => :reviewed
    :competing(_, _) => :competing
    :doubtful(_, _, _) => :doubtful
  }
}

pub type Report { lines: Text = "", counts: Map<Outcome, Int> = Map() }

pub fn Report.new() -> Report { Report {} }

pub fn Report.add(edit self, file: Str, id: Str, decision: Decision) {
  outcome = outcome_of(decision)
  @counts.increment(outcome)
  if outcome == :already_right { return }

  var line = "{file}: {id}: {outcome.label}"
  if decision is :write(translation) { line.add(": {content.display(translation)}") }
  if comment(decision) is some(text) { line.add(": {text}") }
  @lines.add("{printf.replace_control_chars(line)}\n")
}

pub fn Report.finish(self) -> Text {
  totals = Outcome.all.filter_map(outcome => "{try @counts.get(outcome)} {outcome.label}")
  "{@lines}{totals.join(", ")}\n"
}

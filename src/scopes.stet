// Says which sentences are repeats of each other, and which of those a correction reaches.
import ./content
import ./neighbors { Neighbors, place_after, place_before }
import ./sentences { Languages, Sentence }

// The sentences of one family are repeats of each other.
pub data Family { languages: Languages, shape: Text }

// A correction reaches the sentences that have the same scope as its own. For a very short
// sentence, that includes the shapes of its neighbors, which are none at the ends of a document.
pub data Scope { family: Family, before: Text? = none, after: Text? = none }

pub spec fn Family.has(self, sentence: Sentence) -> Bool {
  @languages == sentence.languages and @shape == content.shape(sentence.original)
}

pub fn family_of(sentence: Sentence) -> Family {
  Family { languages: sentence.languages, shape: content.shape(sentence.original) }
}

// Only claims use this. It isn't a spec function, since a Scope holds texts of a bounded size.
fn shape_at(job: [Sentence], place: Int?) -> Text? { content.shape(job[try place].original) }

spec fn shape_before(job: [Sentence], place: Int) -> Text? {
  shape_at(job, place_before(job, place))
}

spec fn shape_after(job: [Sentence], place: Int) -> Text? { shape_at(job, place_after(job, place)) }

pub spec fn scope_of(job: [Sentence], place: Size) -> Scope {
  family = family_of(job[place])
  if not content.is_very_short(job[place].original) { return Scope { family } }
  Scope { family, before: shape_before(job, place), after: shape_after(job, place) }
}

pub fn find(job: [Sentence], neighbors: Neighbors, place: Size) -> Scope {
  proved require neighbors.is_for(job)

  claim result == scope_of(job, place)

  var scope = Scope { family: family_of(job[place]) }
  if not content.is_very_short(job[place].original) { return scope }

  if neighbors.before[place] is some(at) { scope.before = content.shape(job[at].original) }
  if neighbors.after[place] is some(at) { scope.after = content.shape(job[at].original) }
  scope
}

pub spec fn is_repeat(one: Sentence, other: Sentence) -> Bool {
  one.languages == other.languages and content.shape(one.original) == content.shape(other.original)
}

spec fn reaches(job: [Sentence], from: Int, to: Int) -> Bool {
  is_repeat(job[from], job[to])
    and if content.is_very_short(job[to].original) {
      shape_before(job, from) == shape_before(job, to)
        and shape_after(job, from) == shape_after(job, to)
    }
}

// The claims on a plan speak of scopes, and this says just when two sentences share one.
pub proof fn scopes_follow_the_rule(job: [Sentence], neighbors: Neighbors, one: Size, other: Size) {
  require neighbors.is_for(job) and one < job.size and other < job.size

  claim if find(job, neighbors, one) returns first and find(job, neighbors, other) returns second {
    (first == second) == reaches(job, one, other)
  }
}

// Says which sentences are repeats of each other, and which of those a correction reaches.
import ./content
import ./sentences { Languages, Sentence }

// The sentences of one family are repeats of each other.
pub data Family { languages: Languages, shape: Text }

// A correction reaches the sentences that have the same scope as its own. For a very short
// sentence, that includes the shapes of its neighbors, which are none at the ends of a document.
pub data Scope { family: Family, before: Text? = none, after: Text? = none }

pub spec fn Family.has(self, sentence: Sentence) -> Bool {
  @languages == sentence.languages and @shape == content.shape(sentence.original)
}

pub fn family_of(sentence: Sentence) -> Family {
  Family { languages: sentence.languages, shape: content.shape(sentence.original) }
}

spec fn shape_before(job: [Sentence], place: Int) -> Text? {
  if 0 < place < job.size and not job[place].starts_document {
    content.shape(job[place - 1].original)
  } else {
    none
  }
}

spec fn shape_after(job: [Sentence], place: Int) -> Text? {
  if 0 <= place < job.size - 1 and not job[place + 1].starts_document {
    content.shape(job[place + 1].original)
  } else {
    none
  }
}

pub fn scope_of(job: [Sentence], place: Size) -> Scope {
  claim result.family.languages == job[place].languages
  claim result.family.shape == content.shape(job[place].original)
  claim if content.is_very_short(job[place].original) {
    result.before == shape_before(job, place) and result.after == shape_after(job, place)
  } else {
    result.before is none and result.after is none
  }

  var scope = Scope { family: family_of(job[place]) }
  if not content.is_very_short(job[place].original) { return scope }

  if place > 0 and not job[place].starts_document {
    scope.before = content.shape(job[place - 1].original)
  }

  if job.get(place + 1) is some(next) and not next.starts_document {
    scope.after = content.shape(next.original)
  }

  scope
}

pub spec fn is_repeat(one: Sentence, other: Sentence) -> Bool {
  one.languages == other.languages and content.shape(one.original) == content.shape(other.original)
}

spec fn reaches(job: [Sentence], from: Int, to: Int) -> Bool {
  is_repeat(job[from], job[to])
    and if content.is_very_short(job[to].original) {
      shape_before(job, from) == shape_before(job, to)
        and shape_after(job, from) == shape_after(job, to)
    }
}

// The claims on a plan speak of scopes, and this says just when two sentences share one.
pub proof fn scopes_follow_the_rule(job: [Sentence], one: Size, other: Size) {
  require one < job.size and other < job.size

  claim if scope_of(job, one) returns first and scope_of(job, other) returns second {
    (first == second) == reaches(job, one, other)
  }
}

// Ties each of the reviewer's corrections to the sentence of the job that she made it on.
import ./content
import ./pieces { Piece }
import ./sentences { Languages, Sentence }

// `place` is the corrected sentence's position in the job. `any_wording` is true if she wants it in
// the repeats however they're worded.
pub data Correction { place: Size, translation: List<Piece>, any_wording: Bool = false }

pub table Problem | reason: Str {
  empty           | "it has no translation"
  missplit        | "its unit's translation isn't split like its original"
  missplit_in_job | "its unit's translation in the job isn't split like its original"
  not_found       | "no file has a sentence with this document, id, original and pair of languages"
  found_twice     | "the files have this sentence more than once, under the same document and id"
  overruled       | "a reviewer has given this sentence a different translation in the job"
}

pub data Rejection { correction: Text, problem: Problem }

// One bad correction stops them all, since it might have competed with the others.
pub data Rejected { rejections: List<Rejection> }

fn address(sentence: Sentence) -> (Text, Text, Text?, Languages) {
  (sentence.document, sentence.id, sentence.mid, sentence.languages)
}

pub spec fn was_made_on(corrected: Sentence, sentence: Sentence) -> Bool {
  corrected.document == sentence.document
    and corrected.id == sentence.id
    and corrected.mid == sentence.mid
    and corrected.languages == sentence.languages
    and content.original_identity(corrected.original)
      == content.original_identity(sentence.original)
}

// It isn't empty, it's tied to the one sentence that it was made on, neither is missplit, and it
// doesn't contradict a reviewer's translation there.
pub spec fn Correction.is_from(self, corrected: Sentence, job: [Sentence]) -> Bool {
  @translation == corrected.translation
    and not @translation.is_empty()
    and @place < job.size
    and not corrected.is_missplit
    and not job[@place].is_missplit
    and (every place, sentence in job { was_made_on(corrected, sentence) == (place == @place) })
    and if job[@place].is_reviewed {
      content.identity(job[@place].translation) == content.identity(@translation)
    }
}

spec fn has_address(sentence: Sentence, key: (Text, Text, Text?, Languages)) -> Bool {
  sentence.document == key.0
    and sentence.id == key.1
    and sentence.mid == key.2
    and sentence.languages == key.3
}

fn place_of(corrected: Sentence, candidates: [Size], job: [Sentence]) -> Size {
  proved require every place in candidates { place < job.size }
  proved require every place in 0..job.size {
    candidates.has(place) == has_address(job[place], address(corrected))
  }

  claim if succeeds {
    Correction { place: result, translation: corrected.translation }.is_from(corrected, job)
  }

  if corrected.is_missplit { fail Problem.missplit }
  if corrected.translation.is_empty() { fail Problem.empty }

  original = content.original_identity(corrected.original)
  places = candidates.filter(place => content.original_identity(job[place].original) == original)
  place = places.first() else fail Problem.not_found
  if places.size > 1 { fail Problem.found_twice }
  if job[place].is_missplit { fail Problem.missplit_in_job }

  // Spreading this would undo the other reviewer's choice, or her own later one, in every repeat.
  is_different = content.identity(job[place].translation) != content.identity(corrected.translation)
  if job[place].is_reviewed and is_different { fail Problem.overruled }
  place
}

pub fn locate(
  corrected: [Sentence],
  job: [Sentence],
  any_wording: Bool = false,
) -> List<Correction> {
  // Unless the run is refused, no correction is dropped.
  claim if succeeds {
    result.size == corrected.size and every at, correction in result {
      correction.is_from(corrected[at], job) and correction.any_wording == any_wording
    }
  }

  var candidates = Map.of(corrected, sentence => (address(sentence), List<Size>()))
  for place, sentence in job {
    invariant every key, places in candidates {
      (every found in places { found < place })
        and every done in 0..place { places.has(done) == has_address(job[done], key) }
    }

    if edit candidates.get(address(sentence)) is some(places) { places.push(place) }
  }

  var corrections = List<Correction>(), rejections = List<Rejection>()
  for at, sentence in corrected {
    invariant if rejections.is_empty() {
      corrections.size == at and every done, correction in corrections {
        correction.is_from(corrected[done], job) and correction.any_wording == any_wording
      }
    }

    place = place_of(sentence, candidates[address(sentence)], job) catch problem {
      rejections.push(Rejection { correction: sentence.name(), problem })
      continue
    }

    corrections.push(Correction { place, translation: sentence.translation, any_wording })
  }

  if not rejections.is_empty() { fail Rejected { rejections } }
  corrections
}

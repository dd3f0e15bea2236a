// Ties each of the reviewer's corrections to the sentence of the job that she made it on.
import ./content
import ./pieces { Piece }
import ./sentences { Languages, Sentence }

// `place` is the corrected sentence's position in the job.
pub data Correction { place: Size, translation: List<Piece> }

pub table Problem | reason: Str {
  empty           | "it has no translation"
  not_found       | "no file has a sentence with this document, id, original and pair of languages"
  found_twice     | "the files have this sentence more than once, under the same document and id"
  overruled       | "a reviewer has given this sentence a different translation in the job"
}

pub data Rejection { correction: Text, problem: Problem }

// One bad correction stops them all, since it might have competed with the others.
pub data Rejected { rejections: List<Rejection> }

fn address(sentence: Sentence) -> (Text, Text, Languages) {
  (sentence.document, sentence.id, sentence.languages)
}

fn place_of(corrected: Sentence, candidates: [Size], job: [Sentence]) -> Size {
  if corrected.translation.is_empty() { fail Problem.empty }

  original = content.identity(corrected.original)
  places = candidates.filter(place => content.identity(job[place].original) == original)
  place = places.first() else fail Problem.not_found
  if places.size > 1 { fail Problem.found_twice }

  // Spreading this would undo the other reviewer's choice, or her own later one, in every repeat.
  is_different = content.identity(job[place].translation) != content.identity(corrected.translation)
  if job[place].is_reviewed and is_different { fail Problem.overruled }
  place
}

pub fn locate(corrected: [Sentence], job: [Sentence]) -> List<Correction> {
  var candidates = Map.of(corrected, sentence => (address(sentence), List<Size>()))
  for place, sentence in job {
    if edit candidates.get(address(sentence)) is some(places) { places.push(place) }
  }

  var corrections = List<Correction>(), rejections = List<Rejection>()
  for sentence in corrected {
    place = place_of(sentence, candidates[address(sentence)], job) catch problem {
      rejections.push(Rejection { correction: sentence.name(), problem })
      continue
    }

    corrections.push(Correction { place, translation: sentence.translation })
  }

  if not rejections.is_empty() { fail Rejected { rejections } }
  corrections
}

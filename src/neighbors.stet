// Finds the sentences on either side of each one in its document. Those that have only tags or
// white space are looked past, and may stand in long rows, so all the neighbors are found in one
// go.
import ./content
import ./sentences { Sentence }

pub spec fn place_before(job: [Sentence], place: Int) -> Int? {
  claim if result is some(found) { 0 <= found < place < job.size }

  if not 0 < place < job.size or job[place].starts_document { return none }
  if content.has_text(job[place - 1].original) { place - 1 } else { place_before(job, place - 1) }
}

pub spec fn place_after(job: [Sentence], place: Int) -> Int? {
  claim if result is some(found) { 0 <= place < found < job.size }
  decreases job.size - place

  if not 0 <= place < job.size - 1 or job[place + 1].starts_document { return none }
  if content.has_text(job[place + 1].original) { place + 1 } else { place_after(job, place + 1) }
}

// Both lists have an item for each sentence of the job.
pub data Neighbors { before: List<Int?>, after: List<Int?> }

pub spec fn Neighbors.is_for(self, job: [Sentence]) -> Bool {
  @before.size == job.size
    and @after.size == job.size
    and (every place in 0..job.size { @before[place] == place_before(job, place) })
    and every place in 0..job.size { @after[place] == place_after(job, place) }
}

pub fn Neighbors.of(job: [Sentence]) -> Neighbors {
  claim result.is_for(job)

  var before = List<Int?>.filled(job.size, none), after = before
  for place in 0..job.size {
    invariant before.size == job.size and every at in 0..job.size {
      before[at] == if at < place { place_before(job, at) } else { none }
    }

    if place == 0 or job[place].starts_document { continue }
    previous = place - 1
    before[place] = if content.has_text(job[previous].original) {
      previous
    } else {
      before[previous]
    }
  }

  for place in reverse 0..job.size {
    invariant after.size == job.size and every at in 0..job.size {
      after[at] == if at >= place { place_after(job, at) } else { none }
    }

    next = place + 1
    if next == job.size or job[next].starts_document { continue }
    after[place] = if content.has_text(job[next].original) { next } else { after[next] }
  }

  Neighbors { before, after }
}

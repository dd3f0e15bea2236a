// When inline tags lock a whole sentence. Tags that cover only some of its words merely protect
// those, as tags.stet notes and losses.stet checks.
import ./marks { Mark }
import ./pieces { Piece }

// These are positions among the parts of one original or translation. `pairs` are tags such as <bx>
// and <ex> that have a lock. They needn't nest, so they can reach from one segment to another.
pub type Coverage {
  in_locks: Set<Size> = Set(),
  open_pairs: Map<Text, Size> = Map(),
  pairs: List<(Size, Size)> = [],
}

pub fn Coverage.new() -> Coverage { Coverage {} }

// The part at `position` is, or is inside, a tag that locks its text.
pub fn Coverage.add(edit self, position: Size) { @in_locks.add(position) }

pub fn Coverage.start_pair(edit self, id: Str, position: Size) { @open_pairs[id] = position }

// Returns false if no locked pair with this id has started.
pub fn Coverage.end_pair(edit self, id: Str, position: Size) -> Bool {
  start = @open_pairs.swap_remove(id) else return false
  @pairs.push((start, position))
  true
}

// True if the parts from `start` to `end` have text, and all of it is in locks.
fn Coverage.covers(self, parts: [Piece], start: Size, end: Size) -> Bool {
  if @in_locks.is_empty() { return false }
  var has_text = false
  for at in start..end {
    if parts[at].kind.is_tag or parts[at].text.is_blank() { continue }
    if not @in_locks.has(at) { return false }
    has_text = true
  }

  has_text
}

pub fn Coverage.locks_all(self, parts: [Piece]) -> Bool { @covers(parts, 0, parts.size) }

// A segment is also locked if its mark has a lock, or starts inside one.
pub fn Coverage.locks_segment(self, parts: [Piece], mark: Mark) -> Bool {
  @covers(parts, mark.opening, mark.closing)
    or @in_locks.has(mark.opening)
    or @pairs.any(((start, end)) => start < mark.opening < end)
}

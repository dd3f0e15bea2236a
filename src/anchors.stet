// Says where each number, code and tag is in its sentence's shape. In two repeats, pieces that have
// the same anchor play the same part.
import ./content
import ./pieces { Piece }

pub type Role = value | opening | closing | placeholder

// Both tags of a pair have the span that they enclose. `rank` tells apart the pairs, or the
// placeholders, that have the same span. Nothing shows which of a row of placeholders is missing
// from a shorter row, so a placeholder also has the size of its row.
pub data Anchor { role: Role, from: Int, to: Int, rank: Int, row_size: Int = 0 }

pub data Anchored { anchor: Anchor, piece: read Piece }

// Returns the numbers, codes and tags in the order that they're written.
pub fn of(original: [Piece]) -> List<Anchored> {
  var anchored = List<Anchored>(), open = List<Size>(), offset = 0
  var counts = Map<(Role, Int, Int), Int>()
  for piece in original {
    role: Role? = match piece.kind {
      :words => none
      :number | :code => :value
      :opening => :opening
      :closing => :closing
      :placeholder | :unpaired => :placeholder
    }

    if role is some(found) {
      var anchor = Anchor { role: found, from: offset, to: offset, rank: 0 }
      if found == :opening { open.push(anchored.size) }
      if found == :closing {
        edit opening = anchored[open.pop() else panic("tags nest")].anchor
        anchor.from = opening.from
        anchor.rank = next_rank(edit counts, anchor)
        opening = Anchor { ..anchor, role: :opening }
      } else if found == :placeholder {
        anchor.rank = next_rank(edit counts, anchor)
      }

      anchored.push(Anchored { anchor, piece })
    }

    offset += content.shape_of(piece).size
  }

  for edit item in anchored {
    edit anchor = item.anchor
    if anchor.role == :placeholder {
      anchor.row_size = counts[(anchor.role, anchor.from, anchor.to)]
    }
  }

  anchored
}

fn next_rank(edit counts: Map<(Role, Int, Int), Int>, anchor: Anchor) -> Int {
  edit count = counts.get_or_insert((anchor.role, anchor.from, anchor.to), 0)
  count += 1
  count
}

// True for a tag that's outside all of the text, or a pair that goes around all of it.
pub fn Anchor.is_outer_tag(self, shape_size: Int) -> Bool {
  @role != :value and [@from, @to].all(offset => offset == 0 or offset == shape_size)
}

// Where the piece itself is.
pub fn Anchor.offset(self) -> Int {
  if @role == :closing { @to } else { @from }
}

// `pair` is an opening tag. `count` is how many such placeholders enter it, or is negative if they
// leave it.
pub data Move { placeholder: Anchor, pair: Anchor, count: Int }

pub fn Move.includes(self, other: Move) -> Bool {
  @placeholder == other.placeholder
    and @pair == other.pair
    and @count.sign() == other.count.sign()
    and @count.abs() >= other.count.abs()
}

fn tally_enclosed(edit counts: Map<(Anchor, Anchor), Int>, anchors: [Anchor], step: Int) {
  var open = List<Anchor>()
  for anchor in anchors {
    match anchor.role {
      :opening => open.push(anchor)
      :closing => { _ = open.pop() }
      :placeholder => for pair in open { counts.get_or_insert((anchor, pair), 0) += step }
      :value => {}
    }
  }
}

pub fn moves_between(before: [Anchor], after: [Anchor]) -> List<Move> {
  var counts = Map<(Anchor, Anchor), Int>()
  tally_enclosed(edit counts, before, -1)
  tally_enclosed(edit counts, after, 1)
  counts.retain((_, count) => count != 0)
  counts.map(((placeholder, pair), count) => Move { placeholder, pair, count })
}

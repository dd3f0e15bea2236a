// What a correction does to the way that a repeat's translation spells its numbers.
import ./numbers
import ./pieces { Piece }

// How the translation spells the number in each place that it has it, leaving out its sign.
fn of(number: Piece, translation: [Piece]) -> List<Text> {
  translation
    .filter(piece => piece.identity == number.identity)
    .map(piece => numbers.without_sign(piece.text))
}

// The English 2,750 is a thousand times less in German. So where the `present` translation has
// another spelling of such a number, the original's is probably her slip.
pub fn reverts_number(adapted: [Piece], present: [Piece], original: [Piece]) -> Bool {
  original.any(number => {
    if number.kind != :number or not numbers.reads_two_ways(number.text) { return false }
    spelling = numbers.without_sign(number.text)
    (before, after) = (of(number, present), of(number, adapted))
    before != after and before.any(other => other != spelling) and after.has(spelling)
  })
}

// Finds pieces that fill a gap in a share exactly.
import ./bread { Piece, all_differ, fewest_parts, most_parts, specks, weight }

// Whether `pieces` is at most `budget` different pieces that add up to `gap`, none of them in
// `used`, and none bigger than 1/`from`.
pub spec fn fills(pieces: [Piece], gap: Int, budget: Int, used: [Piece], from: Int) -> Bool {
  weight(pieces) == gap
    and pieces.size <= budget
    and all_differ(pieces)
    and every piece in pieces { piece >= from and not used.has(piece) }
}

// Tries each size in turn, first with it and then without. The pieces come biggest first.
pub fn fill(gap: Int, budget: Int, used: [Piece], from: Int = fewest_parts) -> List<Piece>? {
  require from >= fewest_parts
  claim if result is some(pieces) { fills(pieces, gap, budget, used, from) }

  // It never misses a way.
  claim if result is none {
    every pieces: List<Piece> { not fills(pieces, gap, budget, used, from) }
  }

  if gap == 0 and budget >= 0 { return [] }
  if gap <= 0 or budget <= 0 or from > most_parts { return none }

  if not used.has(from) and fill(gap - specks(from), budget - 1, used, from + 1) is some(rest) {
    return [from] + rest
  }

  prove every pieces: List<Piece> {
    if fills(pieces, gap, budget, used, from) { fills(pieces, gap, budget, used, from + 1) }
  } by {
    if pieces.find(from) is some(at) { fills_without(pieces, at, gap, budget, used) }
  }

  fill(gap, budget, used, from + 1)
}

// Leaving out the biggest piece gives a way to fill the rest of the gap with smaller ones.
proof fn fills_without(pieces: [Piece], at: Int, gap: Int, budget: Int, used: [Piece]) {
  require 0 <= at < pieces.size
  claim if fills(pieces, gap, budget, used, pieces[at]) {
    fills(pieces.without(at), gap - specks(pieces[at]), budget - 1, used, pieces[at] + 1)
  }
}

expect fill(specks(4) + specks(5), 2, []) == [4, 5]
expect fill(specks(4) + specks(5), 2, [4]) is none
expect fill(specks(4) + specks(5), 1, []) is none
expect fill(specks(2), 2, [2]) == [3, 6]
expect fill(specks(24), 1, []) == [24]
expect fill(1, 5, []) is none

// A puzzle, and what it takes to win one.
import ./bread { Piece, RowEnd, all_differ, fewest_parts, loaf, most_parts, weight }
import ./greedy { is_greedy }
import ./search

pub type Puzzle {
  pub readonly loaves: Int,
  pub readonly workers: Int,
  // What each worker is owed, in specks.
  pub readonly portion: Int,
  // The denominators of the greedy answer.
  pub readonly greedy: List<Int>,
  // It can be won just when the row of sizes goes at least this far.
  pub readonly row_end_needed: RowEnd,
  solution: List<Piece>,
}
  claim 0 < @loaves < @workers, @portion * @workers == @loaves * loaf
  claim is_greedy(@greedy, @loaves, @workers)
  // There's no such thing as a puzzle that can't be won.
  claim wins(@solution, @portion, @greedy.size)
  claim every piece in @solution { piece <= @row_end_needed }

// The rule of the game: different pieces, which make the exact portion, and fewer than greedy's.
pub spec fn wins(pieces: [Piece], portion: Int, greedy_count: Int) -> Bool {
  all_differ(pieces) and weight(pieces) == portion and pieces.size < greedy_count
}

// Returns none if the greedy method can't be beaten with the player's sizes.
pub fn Puzzle.of(loaves: Int, workers: Int) -> Puzzle? {
  require 0 < loaves < workers
  claim if result is some(puzzle) { puzzle.loaves == loaves and puzzle.workers == workers }

  // No shorter row would do.
  claim if result is some(puzzle) {
    every pieces: List<Piece> {
      if wins(pieces, puzzle.portion, puzzle.greedy.size) {
        pieces.any(piece => piece >= puzzle.row_end_needed)
      }
    }
  }

  // The player's pieces always add up to a whole number of specks.
  if loaves * loaf % workers != 0 { return none }
  portion = loaves * loaf / workers
  to_beat = greedy.split(loaves, workers)
  for row_end in fewest_parts..=most_parts {
    if search.fill(portion, to_beat.size - 1, bread.sizes_beyond(row_end)) is some(solution) {
      return Puzzle { loaves, workers, portion, greedy: to_beat, row_end_needed: row_end, solution }
    }
  }

  none
}

// Whether the player may have this puzzle, when the row of sizes ends at `row_end`.
pub fn Puzzle.is_open(self, row_end: RowEnd) -> Bool {
  // Nobody is given a puzzle that their sizes can't win.
  claim if result {
    any pieces: List<Piece> {
      wins(pieces, @portion, @greedy.size) and every piece in pieces { piece <= row_end }
    }
  }

  @row_end_needed <= row_end
}

test "nine loaves for twenty workers is a puzzle" {
  puzzle = Puzzle.of(9, 20) else panic("it was refused")
  expect puzzle.greedy == [3, 9, 180] and puzzle.solution == [4, 5]
}

test "where there are two ways to win, a puzzle needs only the shorter row" {
  expect Puzzle.of(32, 35)?.row_end_needed == 14  // 1/2 + 1/5, and 1/6 + 1/21 or 1/7 + 1/14
}

test "a tie with the greedy method isn't enough" {
  expect Puzzle.of(3, 4) is none
  expect Puzzle.of(7, 12) is none  // 1/3 + 1/4 only matches 1/2 + 1/12.
  expect Puzzle.of(1, 5) is none
}

test "a win that needs a size the player can't pick isn't enough" {
  expect Puzzle.of(4, 49) is none  // 1/14 + 1/98
  expect Puzzle.of(9, 65) is none  // 1/10 + 1/26
}

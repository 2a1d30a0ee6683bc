// The puzzles, in the order that they're played.
import ./bread { RowEnd, least_playable_row_end }
import ./puzzle { Puzzle }

pub data Level { place: Text, crew: Text, puzzle: Puzzle }

pub const per_place = 6

// This is worked out when the program is built, so a puzzle that can't be won stops the build.
pub const all: List<Level> = [
  // Two pieces win.
  level("The Village", 9, 20, "brick makers"),
  level("The Village", 11, 28, "farmers"),
  level("The Village", 13, 40, "weavers"),
  level("The Village", 13, 42, "potters"),
  level("The Village", 14, 45, "beekeepers"),
  level("The Village", 5, 21, "goatherds"),

  // Three pieces win, and the first is a half.
  level("The River", 19, 20, "rowers"),
  level("The River", 25, 28, "fishers"),
  level("The River", 17, 21, "reed cutters"),
  level("The River", 26, 35, "boat builders"),
  level("The River", 27, 35, "net menders"),
  level("The River", 29, 39, "canal diggers"),

  // Two pieces win, but one is small.
  level("The Temple", 11, 48, "painters"),
  level("The Temple", 7, 33, "harp players"),
  level("The Temple", 7, 45, "gardeners"),
  level("The Temple", 11, 56, "sculptors"),
  level("The Temple", 18, 65, "dancers"),
  level("The Temple", 7, 72, "goldsmiths"),

  // Three pieces with no half, and then four.
  level("The Pyramid", 22, 45, "water carriers"),
  level("The Pyramid", 31, 72, "stone cutters"),
  level("The Pyramid", 27, 55, "ramp builders"),
  level("The Pyramid", 33, 70, "sledge haulers"),
  level("The Pyramid", 32, 35, "masons"),
  level("The Pyramid", 34, 35, "master builders"),
]

pub type Direction = forward | backward

// Returns `from` if it's open, or else the nearest level in that direction that is. The first level
// follows the last.
pub fn first_open(from: Int, direction: Direction, row_end: RowEnd) -> Size {
  proved require -1 <= from <= all.size, row_end >= least_playable_row_end
  claim result < all.size and all[result].puzzle.is_open(row_end)
  claim if 0 <= from < all.size and all[from].puzzle.is_open(row_end) { result == from }
  claim never panics

  // The first level is open with any playable row, so the search never gets past it.
  prove all[0].puzzle.is_open(row_end)
  spec steps_to_first = (if direction is :forward { -from } else { from }).floor_mod(all.size)
  for steps in 0..all.size {
    invariant steps <= steps_to_first

    at = (if direction is :forward { from + steps } else { from - steps }).floor_mod(all.size)
    if all[at].puzzle.is_open(row_end) { return at }
  }

  panic("the first level is open with any playable row")
}

fn level(place: Str, loaves: Int, workers: Int, crew: Str) -> Level {
  puzzle = Puzzle.of(loaves, workers) else panic("greedy can't be beaten for {loaves}/{workers}")
  Level { place, crew, puzzle }
}

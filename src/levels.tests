// Every level is checked against the plain model of the arithmetic.
import ./bread
import ./helpers { share_after_trying }
import ./hint
import ./plain_math
import ./share { Share }

fn follow_hints(edit share: Share, row_end: bread.RowEnd) {
  // Each piece goes back at most once, and then each piece of a win is handed out.
  for _ in 0..share.pieces.size + share.puzzle.greedy.size {
    match hint.advise(share, row_end) {
      :give(piece) => {
        expect piece <= row_end
        share.give(piece)
      }
      :take_back(piece) => share.take_back(piece)
      :already_won => return
    }
  }

  panic("the hints go on too long")
}

test "the first level is the spec's, and no level is repeated" {
  expect all[0].puzzle.loaves == 9 and all[0].puzzle.workers == 20
  expect Set.of(all.map(each_level => each_level.puzzle.portion)).size == all.size
}

test "every level knows which rows of sizes can win it" {
  puzzle = all[each(0..all.size)].puzzle
  wins = plain_math.wins(puzzle.loaves, puzzle.workers)
  for row_end in 2..=24 {
    expect wins.any(win => win.all(size => size <= row_end)) == (puzzle.row_end_needed <= row_end)
  }
}

test "every level can be won, and its hints agree with the model after any two pieces" {
  set_time_limit(120s)
  puzzle = all[each(0..all.size)].puzzle
  wins = plain_math.wins(puzzle.loaves, puzzle.workers)
  expect not wins.is_empty()
  expect puzzle.greedy == plain_math.greedy(puzzle.loaves, puzzle.workers)

  // These are the whole row, and the shortest that can win.
  row_end = each<bread.RowEnd>(24, puzzle.row_end_needed)
  for cut in plain_math.choices(2) {
    share = share_after_trying(puzzle, cut)
    reachable = wins
      .filter(win => share.pieces.all(piece => win.has(piece)))
      .filter(win => win.all(size => size <= row_end or share.pieces.has(size)))
    match hint.advise(share, row_end) {
      :give(piece) => expect not share.pieces.has(piece) and reachable.any(win => win.has(piece))
      :take_back(piece) => expect share.pieces.has(piece) and reachable.is_empty()
      :already_won => expect wins.has(share.pieces.map(piece => Int(piece)))
    }
  }
}

test "following the hints wins from any pieces, with any row that can win" (
  choice: u8,
  cut: List<bread.Piece>,
  wanted_end: bread.RowEnd,
) {
  puzzle = all[choice % all.size].puzzle
  var share = share_after_trying(puzzle, cut)
  follow_hints(edit share, each<bread.RowEnd>(24, max(wanted_end, puzzle.row_end_needed)))

  sizes = share.pieces.map(piece => Int(piece))
  expect plain_math.is_exact(sizes, puzzle.loaves, puzzle.workers)
  expect sizes.size < plain_math.greedy(puzzle.loaves, puzzle.workers).size
  expect Set.of(sizes).size == sizes.size
}

// What a hint says is checked against every win that the plain model can find.
import ./helpers { share_after_trying }
import ./hint
import ./levels
import ./plain_math

test "whatever a hint says must go back, there's no winning without that" {
  puzzle = levels.all[each(0..24)].puzzle
  wins = plain_math.wins(puzzle.loaves, puzzle.workers)

  // The hard cases mix the pieces of different wins. No win has 1/23.
  sizes = Set.of(wins.flat_map(win => win) + [23]).keys()
  for first in sizes {
    for second in sizes {
      share = share_after_trying(puzzle, [first, second])
      said = notice(:hinted(hint.advise(share, 24)))
      can_all_stay = wins.any(win => share.pieces.all(piece => win.has(piece)))
      expect said.contains("must go back") == not can_all_stay
      for size in wins.flat_map(win => win) { expect not said.contains("1/{size} must go back") }
    }
  }
}

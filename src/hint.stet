// Advice from the pieces that are already cut.
import ./bread { Piece, RowEnd, all_differ, specks, weight }
import ./puzzle { Puzzle, wins }
import ./search
import ./share { Share }

pub type Hint = give(Piece) | take_back(Piece) | already_won

// Whether there's a win that keeps all of `cut`.
pub spec fn can_win(puzzle: Puzzle, cut: [Piece]) -> Bool {
  any more: List<Piece> { wins(cut + more, puzzle.portion, puzzle.greedy.size) }
}

// The same, for a player whose row ends at `row_end`. Beyond that, they have only the pieces that
// are in their share already.
pub spec fn can_finish(share: Share, cut: [Piece], row_end: RowEnd) -> Bool {
  any more: List<Piece> {
    share.wins_with(cut + more)
      and every piece in more { piece <= row_end or share.pieces.has(piece) }
  }
}

// Whether `piece` is the one that spoiled the share: a win keeps all the pieces before it, and none
// keeps it as well.
pub spec fn is_to_blame(share: Share, piece: Piece, row_end: RowEnd) -> Bool {
  any at in 0..share.pieces.size {
    share.pieces[at] == piece
      and can_finish(share, share.pieces[..at], row_end)
      and not can_finish(share, share.pieces[..at + 1], row_end)
  }
}

// Whether this is good advice for this share, when the row ends at `row_end`.
pub spec fn is_sound(advice: Hint, share: Share, row_end: RowEnd) -> Bool {
  match advice {
    :give(piece) => piece <= row_end and can_finish(share, share.pieces + [piece], row_end)
    :take_back(piece) =>
      not can_finish(share, share.pieces, row_end) and is_to_blame(share, piece, row_end)
    :already_won => share.wins_with(share.pieces)
  }
}

// Returns the other pieces of a win that keeps all of `cut`, and adds none that's `barred`.
fn rest_of_win(puzzle: Puzzle, cut: [Piece], barred: [Piece]) -> List<Piece>? {
  proved require all_differ(cut), weight(cut) <= puzzle.portion
  claim if result is some(more) {
    wins(cut + more, puzzle.portion, puzzle.greedy.size)
      and more.all(piece => not barred.has(piece))
  }

  claim if result is none {
    every more: List<Piece> {
      if wins(cut + more, puzzle.portion, puzzle.greedy.size) {
        more.any(piece => barred.has(piece))
      }
    }
  }

  claim never panics except ["deep recursion"]

  gap = puzzle.portion - cut.sum(piece => specks(piece))
  search.fill(gap, puzzle.greedy.size - 1 - cut.size, cut + barred)
}

// Whether this advice makes sense for this puzzle, leaving aside what else was cut at the time.
pub spec fn makes_sense(advice: Hint, puzzle: Puzzle) -> Bool {
  match advice {
    :give(piece) => can_win(puzzle, [piece])
    :take_back(piece) => weight([piece]) <= puzzle.portion
    :already_won => true
  }
}

pub fn suits(advice: Hint, puzzle: Puzzle) -> Bool {
  claim result == makes_sense(advice, puzzle)

  match advice {
    :give(piece) => specks(piece) <= puzzle.portion and rest_of_win(puzzle, [piece], []) is not none
    :take_back(piece) => specks(piece) <= puzzle.portion
    :already_won => true
  }
}

// The order of a win's pieces doesn't matter.
proof fn can_come_first(puzzle: Puzzle, before: [Piece], piece: Piece, after: [Piece]) {
  require wins(before + [piece] + after, puzzle.portion, puzzle.greedy.size)
  claim can_win(puzzle, [piece])

  begins_win(puzzle, [piece], before + after)
}

proof fn begins_win(puzzle: Puzzle, cut: [Piece], more: [Piece]) {
  require wins(cut + more, puzzle.portion, puzzle.greedy.size)
  claim can_win(puzzle, cut)
}

pub fn advise(share: Share, row_end: RowEnd) -> Hint {
  proved require share.puzzle.is_open(row_end)
  claim (result is :already_won) == share.wins_with(share.pieces)
  claim is_sound(result, share, row_end)
  claim makes_sense(result, share.puzzle)

  // A child who does as they're told is never refused.
  claim if result is :give(piece) { piece <= row_end and share.refusal(piece) is none }

  // A hint always comes. The search recurses once for each size, so the stack is no worry.
  claim terminates
  claim never panics except ["deep recursion"]

  barred = bread.sizes_beyond(row_end).filter(piece => not share.pieces.has(piece))
  if rest_of_win(share.puzzle, share.pieces, barred) is some(more) {
    next = more.first() else return :already_won

    // The rest of that win shows that the share can still be won after this piece.
    prove share.pieces + more == share.pieces + [next] + more[1..]
    proof can_come_first(share.puzzle, share.pieces, next, more[1..])
    return :give(next)
  }

  // Blame the first piece that spoiled the share, since the ones before it can all stay.
  for at, piece in share.pieces {
    invariant can_finish(share, share.pieces[..at], row_end)

    if rest_of_win(share.puzzle, share.pieces[..at + 1], barred) is none {
      return :take_back(piece)
    }
  }

  panic("a share with no pieces can always be won")
}

// The pieces that each worker has been handed so far, in one puzzle.
import ./bread { Piece, all_differ, specks, weight }
import ./puzzle { Puzzle, wins }

pub type Share {
  pub readonly puzzle: Puzzle,
  // In the order that they were handed out.
  pub readonly pieces: List<Piece>,
  // What each worker is still owed, in specks.
  pub readonly gap: Int,
}
  claim all_differ(@pieces)
  claim @gap == @puzzle.portion - weight(@pieces)
  // No more bread is handed out than there is.
  claim weight(@pieces) * @puzzle.workers <= @puzzle.loaves * bread.loaf
  claim @gap >= 0

pub type Refusal = already_used | too_big(excess: Int)
pub type Standing = short(gap: Int) | too_many_pieces | won

pub fn Share.new(take puzzle: Puzzle) -> Share {
  gap = puzzle.portion
  Share { puzzle, pieces: [], gap }
}

pub fn Share.refusal(self, piece: Piece) -> Refusal? {
  claim (result is some(:already_used)) == @pieces.has(piece)
  claim (result is none)
    == (not @pieces.has(piece) and weight(@pieces + [piece]) <= @puzzle.portion)

  // A piece is too big by just what each worker would get beyond their portion.
  claim if result is some(:too_big(excess)) {
    excess > 0 and weight(@pieces + [piece]) == @puzzle.portion + excess
  }

  if @pieces.has(piece) { return :already_used }
  if specks(piece) > @gap { return :too_big(specks(piece) - @gap) }
  none
}

// Hands one piece of this size to every worker.
pub fn Share.give(edit self, piece: Piece) {
  claim succeeds == (not (old @pieces).has(piece) and specks(piece) <= old @gap)
  claim @pieces == if succeeds { old @pieces + [piece] } else { old @pieces }
  claim @puzzle == old @puzzle

  if @refusal(piece) is some(reason) { fail reason }
  @pieces.push(piece)
  @gap -= specks(piece)
}

pub fn Share.take_back(edit self, piece: Piece) {
  proved require @pieces.has(piece)
  claim every other: Piece {
    @pieces.has(other) == (other != piece and (old @pieces).has(other))
  }

  // The rest stay in order, which decides the piece that a hint blames.
  claim @pieces == (old @pieces).filter(other => other != piece)
  claim @puzzle == old @puzzle

  at = @pieces.find(piece) else panic("the piece is in the share")
  _ = @pieces.remove(at)
  @gap += specks(piece)
}

pub fn Share.is_short_by_less_than(self, piece: Piece) -> Bool {
  // That's just when bread is left over, but this piece and all bigger ones are too big for it.
  spec missing = @puzzle.portion - weight(@pieces)
  claim result == (missing > 0 and missing * piece < bread.loaf)

  0 < @gap < specks(piece)
}

pub spec fn Share.wins_with(self, pieces: [Piece]) -> Bool {
  wins(pieces, @puzzle.portion, @puzzle.greedy.size)
}

pub fn Share.standing(self) -> Standing {
  claim (result is :won) == @wins_with(@pieces)
  claim (result is :short(_)) == (weight(@pieces) < @puzzle.portion)
  claim if result is :short(gap) { weight(@pieces) + gap == @puzzle.portion }

  // A win leaves no bread over.
  claim if result is :won {
    weight(@pieces) * @puzzle.workers == @puzzle.loaves * bread.loaf
  }

  if @gap > 0 { return :short(@gap) }
  if @pieces.size < @puzzle.greedy.size { :won } else { :too_many_pieces }
}

// One level's progress. It's kept while the player visits other levels.
import ./bread { Piece }
import ./hint { Hint }
import ./puzzle { Puzzle }
import ./share { Share }

pub const most_stars = 3
pub type Stars = Int where 0 <= it <= most_stars

pub type Round {
  pub readonly share: Share,
  // This is 0 until the level is first won, and after that it never changes.
  pub readonly stars: Stars = 0,
  // What a win would earn.
  pub readonly stars_on_offer: Stars = most_stars,
  // The advice that's been paid for, which is free to hear again.
  hints_given: List<Hint> = [],
}
  claim @stars_on_offer >= 1

pub fn Round.new(take puzzle: Puzzle) -> Round { Round { share: Share.new(puzzle) } }

pub fn Round.is_solved(self) -> Bool { @stars > 0 }

pub fn Round.give(edit self, piece: Piece) {
  // Stars come from a win and from nothing else, and they're never taken away.
  claim if old @stars > 0 { @stars == old @stars }
  claim if old @stars == 0 and succeeds { (@stars > 0) == @share.wins_with(@share.pieces) }
  claim if fails { @stars == old @stars }

  @share.give(piece)
  if @share.standing() is :won and not @is_solved() { @stars = @stars_on_offer }
}

pub fn Round.take_back(edit self, piece: Piece) {
  proved require @share.pieces.has(piece)

  @share.take_back(piece)
}

pub fn Round.start_over(edit self) { @share = Share.new(@share.puzzle) }

// Each new hint costs a star, but a win always earns one.
pub fn Round.ask_for_hint(edit self) -> Hint {
  advice = hint.advise(@share)
  if not @hints_given.has(advice) {
    @hints_given.push(advice)
    @stars_on_offer = max(@stars_on_offer - 1, 1)
  }

  advice
}

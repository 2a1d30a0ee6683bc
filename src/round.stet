// One level's progress. It's kept while the player visits other levels.
import ./bread { Piece, RowEnd, all_differ, weight }
import ./hint { Hint }
import ./puzzle { Puzzle, wins }
import ./share { Share }

pub const most_stars = 3
pub type Stars = Int where 0 <= it <= most_stars

pub type Round {
  pub readonly share: Share,
  // This is 0 until the level is first won, and after that it never changes.
  pub readonly stars: Stars = 0,
  // What a win would earn.
  pub readonly stars_on_offer: Stars = most_stars,
  // The advice that's been paid for, which is free to hear again.
  hints_given: List<Hint> = [],
}
  claim @stars_on_offer >= 1
  // Each different hint has cost one star, and nothing else has.
  claim @hints_given.all_distinct(advice => advice)
  claim @stars_on_offer == max(most_stars - @hints_given.size, 1)
  // No win goes unrewarded.
  claim if @share.wins_with(@share.pieces) { @stars > 0 }
  // `restore` asks these of a record.
  claim explains(@hints_given, @stars)
  claim every advice in @hints_given { hint.makes_sense(advice, @share.puzzle) }
  claim every method { follows(old self, self) }

// What any change to a round keeps to. It stays the same puzzle, no hint is refunded, and the stars
// change only once, when the share first wins.
pub spec fn follows(was: Round, now: Round) -> Bool {
  is_first_win = was.stars == 0 and now.share.wins_with(now.share.pieces)
  now.share.puzzle == was.share.puzzle
    and was.hints_given.is_prefix_of(now.hints_given)
    and now.stars == if is_first_win { was.stars_on_offer } else { was.stars }
}

// Whether the hints that are paid for gained `advice`, if it was new, and nothing else.
pub spec fn is_charged_for(advice: Hint, was: Round, now: Round) -> Bool {
  now.hints_given == was.hints_given + if was.hints_given.has(advice) { [] } else { [advice] }
}

pub fn Round.new(take puzzle: Puzzle) -> Round {
  claim result.share.pieces.is_empty() and result.stars == 0 and result.stars_on_offer == most_stars

  Round { share: Share.new(puzzle) }
}

// What a scribe's record keeps of a round.
pub data Progress { stars: Stars, pieces: List<Piece>, hints: List<Hint> }

// Whether `saved` keeps to the game's rules for this puzzle.
pub spec fn is_fair(saved: Progress, puzzle: Puzzle) -> Bool {
  all_differ(saved.pieces)
    and weight(saved.pieces) <= puzzle.portion
    and (saved.stars > 0 or not wins(saved.pieces, puzzle.portion, puzzle.greedy.size))
    and saved.hints.all_distinct(advice => advice)
    and saved.hints.all(advice => hint.makes_sense(advice, puzzle))
    and explains(saved.hints, saved.stars)
}

pub fn Round.progress(self) -> Progress {
  claim is_fair(result, @share.puzzle)

  Progress { stars: @stars, pieces: @share.pieces, hints: @hints_given }
}

pub fn Round.restore(puzzle: Puzzle, saved: Progress) -> Round? {
  claim (result is not none) == is_fair(saved, puzzle)
  claim if result is some(played) { played.progress() == saved and played.share.puzzle == puzzle }

  Progress { stars, pieces, hints } = saved
  var share = Share.new(puzzle)
  for at, piece in pieces {
    invariant share.pieces == pieces[..at] and share.puzzle == puzzle

    prove weight(pieces[..at + 1]) <= weight(pieces)
    share.give(piece) catch _ { return none }
  }

  if share.standing() is :won and stars == 0 { return none }
  for at, advice in hints {
    invariant hints[..at].all_distinct(earlier => earlier)
    invariant every earlier in hints[..at] { hint.makes_sense(earlier, puzzle) }

    if hints[..at].has(advice) or not hint.suits(advice, puzzle) { return none }
  }

  if not explains(hints, stars) { return none }
  Round { share, stars, stars_on_offer: max(most_stars - hints.size, 1), hints_given: hints }
}

// Whether these hints can go with these stars. Only a hint from before the win costs one of them.
fn explains(hints: [Hint], stars: Stars) -> Bool {
  if stars == 0 { return not hints.has(:already_won) }
  stars >= most_stars - hints.size
    and every at, advice in hints { advice is not :already_won or stars >= most_stars - at }
}

pub fn Round.is_solved(self) -> Bool { @stars > 0 }

pub fn Round.is_begun(self) -> Bool {
  not @is_solved() and not (@share.pieces.is_empty() and @hints_given.is_empty())
}

pub fn Round.give(edit self, piece: Piece) {
  // Stars come from a win and from nothing else, and they're never taken away.
  claim if old @stars > 0 { @stars == old @stars }
  claim if old @stars == 0 and succeeds { (@stars > 0) == @share.wins_with(@share.pieces) }
  claim if fails { self == old self }
  claim succeeds == ((old @share).refusal(piece) is none)

  @share.give(piece)
  if @share.standing() is :won and @stars == 0 { @stars = @stars_on_offer }
}

pub fn Round.take_back(edit self, piece: Piece) {
  proved require @share.pieces.has(piece)

  @share.take_back(piece)
}

pub fn Round.start_over(edit self) { @share = Share.new(@share.puzzle) }

// Each new hint costs a star, but a win always earns one.
pub fn Round.ask_for_hint(edit self, row_end: RowEnd) -> Hint {
  proved require @share.puzzle.is_open(row_end)
  claim result == hint.advise(@share, row_end) and @share == old @share
  claim is_charged_for(result, old self, self)

  advice = hint.advise(@share, row_end)
  if not @hints_given.has(advice) {
    @hints_given.push(advice)
    @stars_on_offer = max(@stars_on_offer - 1, 1)
  }

  advice
}

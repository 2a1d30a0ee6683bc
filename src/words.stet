// What the game says to the player.
import ./bread { RowEnd, fraction_text, spells, weight }
import ./game { Notice }
import ./levels { Level }
import ./round { Round, Stars, most_stars }
import ./share { Share }

pub fn piece_count(count: Int) -> Text { count.with_noun("piece", "pieces") }

pub fn stars(count: Stars) -> Text { "★".repeat(count) + "☆".repeat(most_stars - count) }

pub fn score(played: Round) -> Text {
  if played.is_solved() {
    "Solved {stars(played.stars)}"
  } else {
    "Worth {played.stars_on_offer.with_noun("star", "stars")}"
  }
}

// The scribe's rank goes up with the number of levels solved.
pub table rank(solved: Int) -> Str {
  0..=2   => "Pupil"
  3..=7   => "Apprentice"
  8..=15  => "Scribe"
  16..=23 => "Chief Scribe"
  else    => "Royal Scribe"
}

pub fn task(level: Level) -> Text {
  puzzle = level.puzzle
  "Share {puzzle.loaves} loaves among {puzzle.workers} {level.crew}, in fewer than {puzzle.greedy.size} pieces each."
}

// Whether `text` has a fraction that's exactly `amount`, between these words.
spec fn states(text: [u8], before: [u8], amount: Int, after: [u8]) -> Bool {
  text.size >= before.size + after.size
    and text[..before.size] == before
    and text[text.size - after.size..] == after
    and spells(text[before.size..text.size - after.size], amount)
}

pub fn standing(share: Share, can_go_on: Bool) -> Text {
  spec missing = share.puzzle.portion - weight(share.pieces)
  claim if missing > 0 {
    states(result, "Each worker is owed ", missing, " of a loaf.")
      or states(result, "Each worker is still short by ", missing, " of a loaf.")
  }

  claim result.starts_with("You beat") == share.wins_with(share.pieces)

  count = share.pieces.size
  to_beat = share.puzzle.greedy.size
  match share.standing() {
    :short(gap) if count == 0 => "Each worker is owed {fraction_text(gap)} of a loaf."
    :short(gap) => "Each worker is still short by {fraction_text(gap)} of a loaf."
    :too_many_pieces => "A fair share, but it took {count} pieces. You need fewer than {to_beat}."
    :won if can_go_on =>
      "You beat the greedy method: {count} pieces instead of {to_beat}! Press N to go on."
    :won => "You beat the greedy method: {count} pieces instead of {to_beat}!"
  }
}

pub const all_open_solved = "Every puzzle for these sizes is solved. Smaller pieces open more."

pub fn notice(about: Notice) -> Text {
  claim if about is :refused(piece, :too_big(excess)) {
    states(result, "Not enough bread! 1/{piece} is too big by ", excess, ".")
  }

  match about {
    :refused(piece, :already_used) => "You've already used 1/{piece}. No size may be used twice."
    :refused(piece, :too_big(excess)) =>
      "Not enough bread! 1/{piece} is too big by {fraction_text(excess)}."
    :hinted(:give(piece)) => "Hint: hand out 1/{piece}. Press Enter to do it."
    // Taking back another piece may lead to a win too, so this doesn't say that this one must go.
    :hinted(:take_back(piece)) =>
      "Hint: to win, a piece must go back. Press Backspace to take back 1/{piece}."
    :hinted(:already_won) => "You don't need a hint. You've already won!"
    :took_back(piece) => "You took back 1/{piece}."
    :nothing_to_take_back => "There's nothing to take back."
  }
}

pub fn sizes_stop(row_end: RowEnd) -> Text { "The sizes stop at 1/{row_end}." }

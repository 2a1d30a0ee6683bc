// The sentences on the screen. Short captions, as in the line of keys, stay with their layout.
import ./bread { fraction_text, spells, weight }
import ./game { Game, Notice }
import ./levels { Level }
import ./round { Round, Stars, most_stars }
import ./saving { Sitting }
import ./share { Share }

// The rules page

pub const game_title = "LOAVES FOR THE WORKERS"

pub const story = [
  "You are a scribe in ancient Egypt, and the workers are hungry. Cut",
  "the bread into halves, thirds, quarters and so on, until everyone has",
  "exactly the same and none is left. No size may be used twice.",
  "",
  "The greedy method always takes the biggest piece that fits, and ends",
  "up serving crumbs. Can you do it in fewer pieces?",
]

pub const key_guide = [
  ("← → or a number", "choose a size"),
  ("Enter or Space", "hand one to every worker"),
  ("Backspace or U", "take a piece back, or R for all of them"),
  ("H", "ask for a hint, which costs a star"),
  ("N and P", "go to the next or the previous puzzle"),
  ("M", "see all the puzzles on a map"),
  ("? and Q", "see this page again, or quit"),
]

pub fn greeting(game: Game) -> Text {
  "Welcome, {game.name}! You have {star_count(game.stars())}. Press Enter to play."
}

// Counts, stars and ranks

fn star_count(count: Int) -> Text { count.with_noun("star", "stars") }

pub fn piece_count(count: Int) -> Text { count.with_noun("piece", "pieces") }

pub fn stars(count: Stars) -> Text { "★".repeat(count) + "☆".repeat(most_stars - count) }

pub fn score(played: Round) -> Text {
  if played.is_solved() {
    "Solved {stars(played.stars)}"
  } else {
    "Worth {star_count(played.stars_on_offer)}"
  }
}

// The scribe's rank goes up with the number of levels solved.
pub table rank(solved: Int) -> Str {
  0..=2   => "Pupil"
  3..=7   => "Apprentice"
  8..=15  => "Scribe"
  16..=23 => "Chief Scribe"
  else    => "Royal Scribe"
}

// A puzzle

pub fn task(level: Level) -> Text {
  puzzle = level.puzzle
  "Share {puzzle.loaves} loaves among {puzzle.workers} {level.crew}, in fewer than {puzzle.greedy.size} pieces each."
}

// Whether `text` has a fraction that's exactly `amount`, between these words.
spec fn states(text: [u8], before: [u8], amount: Int, after: [u8]) -> Bool {
  text.size >= before.size + after.size
    and text[..before.size] == before
    and text[text.size - after.size..] == after
    and spells(text[before.size..text.size - after.size], amount)
}

// Returns the rows that say how the share stands, and after a win, what to do next.
pub fn standing(share: Share, needs_smaller_pieces: Bool) -> List<Text> {
  spec missing = share.puzzle.portion - weight(share.pieces)
  claim not result.is_empty()
  claim if missing > 0 {
    states(result[0], "Each worker is owed ", missing, " of a loaf.")
      or states(result[0], "Each worker is still short by ", missing, " of a loaf.")
  }

  claim result[0].starts_with("You beat") == share.wins_with(share.pieces)

  count = share.pieces.size
  to_beat = share.puzzle.greedy.size
  match share.standing() {
    :short(gap) if count == 0 => ["Each worker is owed {fraction_text(gap)} of a loaf."]
    :short(gap) => ["Each worker is still short by {fraction_text(gap)} of a loaf."]
    :too_many_pieces => ["A fair share, but it took {count} pieces. You need fewer than {to_beat}."]
    :won => {
      praise = "You beat the greedy method: {count} pieces instead of {to_beat}!"
      if needs_smaller_pieces {
        [praise, "Every puzzle for these sizes is solved. Smaller pieces open more."]
      } else {
        ["{praise} Press N to go on."]
      }
    }
  }
}

// Returns the rows that answer the player's last key.
pub fn answer(about: Notice, game: Game) -> List<Text> {
  claim result.first() == notice(about)

  var rows: List<Text> = [notice(about)]

  // A long fraction would leave no room for this in the same row.
  if about is :refused(_, :too_big(_)) and game.share().is_short_by_less_than(game.row_end) {
    rows.push("The sizes stop at 1/{game.row_end}.")
  }

  rows
}

fn notice(about: Notice) -> Text {
  claim if about is :refused(piece, :too_big(excess)) {
    states(result, "Not enough bread! 1/{piece} is too big by ", excess, ".")
  }

  match about {
    :refused(piece, :already_used) => "You've already used 1/{piece}. No size may be used twice."
    :refused(piece, :too_big(excess)) =>
      "Not enough bread! 1/{piece} is too big by {fraction_text(excess)}."
    :hinted(:give(piece)) => "Hint: hand out 1/{piece}. Press Enter to do it."
    // Taking back another piece may lead to a win too, so this doesn't say that this one must go.
    :hinted(:take_back(piece)) =>
      "Hint: to win, a piece must go back. Press Backspace to take back 1/{piece}."
    :hinted(:already_won) => "You don't need a hint. You've already won!"
    :took_back(piece) => "You took back 1/{piece}."
    :nothing_to_take_back => "There's nothing to take back."
  }
}

// The finale

pub const finale_title = "THE PYRAMID IS FINISHED"
pub const finale_prompt = "Press Enter to look back at the puzzles, or Q to quit."

pub fn finale(game: Game) -> List<Text> {
  [
    "Every worker was fed, and not a crumb was wasted.",
    "Pharaoh names you {rank(game.solved_count())}!",
    "You earned {game.stars()} of {game.rounds.size * most_stars} stars.",
  ]
}

// Saving and quitting

pub const not_saved = "Not saved"
pub const leaving_title = "LEAVING ALREADY?"
pub const leaving_prompt = "Press Y to quit, or Enter to keep playing."

pub fn leaving(sitting: Sitting) -> List<Text> {
  why = if sitting.has_lost_stars() {
    "Your record is gone, damaged or changed, and the game couldn't save."
  } else {
    "That's what you've won since the game was last able to save."
  }

  ["Your {star_count(sitting.unsaved_stars())} won't be kept for next time.", why]
}

// A window that's too small

pub fn leaving_in_brief(sitting: Sitting) -> Text {
  "Press Y to quit and lose your {star_count(sitting.unsaved_stars())}, or Enter to keep playing."
}

pub fn request_for_room(columns: Int, rows: Int) -> Text {
  "Please make the window at least {columns} by {rows}, or press Q to quit."
}

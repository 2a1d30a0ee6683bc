// The state of the game, and what the player can do to it. This knows nothing about the screen,
// or about when it's saved.
import ./bread { Piece, RowEnd, least_playable_row_end, weight }
import ./hint { Hint, is_sound }
import ./levels { Direction, per_place }
import ./record { Record }
import ./round { Round, follows, is_charged_for }
import ./scribe { Name }
import ./share { Refusal, Share }

pub type Digit = Int where 0 <= it <= 9

// A 1 or a 2, which may be the first digit of two.
type Tens { digit: Digit, typed_at: Duration }
  claim @digit is 1 | 2

const longest_pause_after_two = 1500ms

// A 2 is a size already, so a player who pauses is done with it. A 1 isn't, so it waits.
fn Tens.is_waiting(self, now: Duration) -> Bool {
  @digit == 1 or now - @typed_at <= longest_pause_after_two
}

pub type Action =
  | bigger
  | smaller
  | digit(Digit)
  | give
  | take_back
  | start_over
  | hint
  | next_level
  | previous_level
  | help
  | show_map

pub type MapAction = left | right | up | down | visit | go_back

pub type Page = welcome | puzzle | finale | map(cursor: Size)

// The answer to the player's last key.
pub type Notice = refused(Piece, Refusal) | hinted(Hint) | took_back(Piece) | nothing_to_take_back

spec fn is_true_of(notice: Notice, share: Share, row_end: RowEnd) -> Bool {
  match notice {
    :hinted(advice) => is_sound(advice, share, row_end)
    :refused(piece, :already_used) => share.pieces.has(piece)
    :refused(piece, :too_big(excess)) =>
      excess > 0 and weight(share.pieces + [piece]) == share.puzzle.portion + excess
    :took_back(piece) => not share.pieces.has(piece)
    :nothing_to_take_back => share.pieces.is_empty()
  }
}

pub type Game {
  pub readonly name: Name,
  // There's one for each level.
  pub readonly rounds: List<Round>,
  pub readonly page: Page = :welcome,
  pub readonly level: Size = 0,
  // Where the row of sizes ends in this sitting.
  pub readonly row_end: RowEnd = bread.most_parts,
  pub readonly selected: Piece = 2,
  pub readonly notice: Notice? = none,
  // The last key, if it began a number.
  tens: Tens? = none,
  has_seen_finale: Bool = false,
} where level < rounds.size
  // The screen takes the task from the level and the share from the round, so they have to agree.
  claim @rounds.size == levels.all.size
  claim every at, played in @rounds { played.share.puzzle == levels.all[at].puzzle }

  // The chosen size is in the row, and the player is never in a puzzle that the row can't win.
  claim @row_end >= least_playable_row_end
  claim @selected <= @row_end
  claim @rounds[@level].share.puzzle.is_open(@row_end)

  // A notice never outlives the share that it's about, and a hint's piece stays selected if it's in
  // the row.
  claim if @notice is some(shown) { is_true_of(shown, @rounds[@level].share, @row_end) }
  claim if @notice is some(:hinted(:give(piece) | :take_back(piece))) and piece <= @row_end {
    @selected == piece
  }

  claim if @page is :map(cursor) { cursor < @rounds.size }

  // The finale has to be earned.
  claim if @page is :finale or @has_seen_finale { @rounds.all(played => played.stars > 0) }

  // A key changes no puzzle but the one on the screen, and takes away no stars.
  claim every method {
    every at, was in (old self).rounds {
      follows(was, @rounds[at]) and (at == old @level or @rounds[at] == was)
    }
  }

pub fn Game.new(take name: Name) -> Game {
  // Nothing is cut, won or spent yet. The 3 is written out so that it doesn't follow `most_stars`.
  claim every played in result.rounds {
    played.share.pieces.is_empty() and played.stars == 0 and played.stars_on_offer == 3
  }

  Game { name, rounds: levels.all.map(level => Round.new(level.puzzle)) }
}

// Picks up where the record left off.
pub fn Game.restore(take name: Name, saved: Record) -> Game? {
  claim (result is not none) == saved.is_fair()
  claim if result is some(game) {
    game.record() == saved and game.page is :welcome and game.selected == 2 and game.notice is none
  }

  rounds = try saved.replay()
  Record { level, has_seen_finale, .. } = saved
  Game { name, rounds, level, has_seen_finale }
}

// The game never refuses a record of its own, and every puzzle comes back as it was.
pub proof fn comes_back(game: Game, name: Name) {
  claim Game.restore(name, game.record()) is some(back)
    and back.rounds == game.rounds
    and back.level == game.level
    and back.has_seen_finale == game.has_seen_finale
}

pub fn Game.record(self) -> Record {
  claim result.is_fair()

  puzzles = @rounds.map(played => played.progress())
  Record { puzzles, level: @level, has_seen_finale: @has_seen_finale }
}

// Ends the row at `row_end`, and moves on if that closes the current puzzle.
pub fn Game.set_row_end(edit self, row_end: RowEnd) {
  proved require row_end >= least_playable_row_end
  claim @row_end == row_end and @selected == 2 and @page == old @page
  claim @rounds == old @rounds
  claim @has_seen_finale == old @has_seen_finale
  claim if (old self).share().puzzle.is_open(row_end) { @record() == (old self).record() }
  claim never panics

  @notice = none
  @selected = bread.fewest_parts
  @level = levels.first_open(@level, :forward, row_end)
  @row_end = row_end
}

pub fn Game.round(self) -> read Round { @rounds[@level] }

pub fn Game.share(self) -> read Share { @rounds[@level].share }

pub fn Game.is_open(self, level: Int) -> Bool { @rounds[level].share.puzzle.is_open(@row_end) }

pub fn Game.stars(self) -> Int { @rounds.sum(played => played.stars) }

pub fn Game.solved_count(self) -> Int { @rounds.count(played => played.is_solved()) }

// Whether there are puzzles left to solve, but all of them are closed.
pub fn Game.needs_smaller_pieces(self) -> Bool {
  @solved_count() < @rounds.size
    and @rounds.all(played => played.is_solved() or not played.share.puzzle.is_open(@row_end))
}

// `now` is when the key was pressed, as the time since the program started.
pub fn Game.act(edit self, action: Action, now: Duration) {
  spec is_playing = (old @page) is :puzzle
  spec cut = (old self).share().pieces
  claim if not is_playing { self == Game { ..old self, page: :puzzle } }
  claim if action is not :give {
    every at, was in old @rounds { @rounds[at].stars == was.stars }
  }

  claim @row_end == old @row_end
  claim if action is not :next_level | :previous_level { @level == old @level }
  claim if action is not :give | :take_back | :start_over | :hint { @rounds == old @rounds }

  claim if is_playing and action is :show_map {
    @page == :map(@level) and @selected == old @selected
  }

  // What each key does to the share on the screen.
  claim if is_playing and action is :give {
    is_accepted = (old self).share().refusal(old @selected) is none
    @share().pieces == if is_accepted { cut + [old @selected] } else { cut }
      and (is_accepted or @notice is some(:refused(piece, _)) and piece == old @selected)
  }

  claim if is_playing and action is :take_back and not cut.is_empty() {
    piece = match old @notice {
      some(:hinted(:take_back(blamed))) if blamed > @row_end => blamed
      else => if cut.has(old @selected) { old @selected } else { cut[cut.size - 1] }
    }

    @share().pieces == cut.filter(other => other != piece) and @notice == :took_back(piece)
  }

  claim if action is :take_back and cut.is_empty() { @rounds == old @rounds }
  claim if is_playing and action is :start_over { @share().pieces.is_empty() }
  claim if is_playing and action is :hint {
    @share().pieces == cut and @notice == :hinted(hint.advise(@share(), @row_end))
  }

  // A hint is paid for, and nothing else is.
  claim if @notice is some(:hinted(advice)) and is_playing {
    action is :hint and is_charged_for(advice, (old self).round(), @round())
  }

  claim if action is not :hint {
    every at, was in old @rounds { @rounds[at].stars_on_offer == was.stars_on_offer }
  }

  // A number is timed from the digit that began it, and only the very next key can join it.
  claim if is_playing and @tens is some(begun) {
    action == :digit(begun.digit) and begun.typed_at == now
  }

  // After stopping to think, a digit chooses what it would alone. The pause is written out so that
  // it doesn't follow `longest_pause_after_two`.
  claim if is_playing and action is :digit(digit) {
    alone = if digit == 0 { old @selected } else if digit == 1 { 10 } else { digit }
    @selected == match old @tens {
      some(first) if first.digit == 2 and now - first.typed_at > 1500ms => alone
      some(first) if first.digit * 10 + digit <= @row_end => first.digit * 10 + digit
      else => alone
    }
  }

  // Every key is answered.
  claim terminates
  claim never panics except ["deep recursion"]

  // A key that closes a page does nothing else, since the player couldn't see the puzzle.
  if @page is not :puzzle {
    @page = :puzzle
    return
  }

  // The helpers below rely on this, since the last notice may not be true of the next share.
  notice = @notice.take()
  tens = @tens.take()
  match action {
    :bigger => @select(@selected - 1)
    :smaller => @select(@selected + 1)
    :digit(digit) => @type_digit(tens, digit, now)
    :give => @give()
    :take_back => @take_back(notice)
    :start_over => @rounds[@level].start_over()
    :hint => @ask_for_hint()
    :next_level => @go_on()
    :previous_level => @go_to(@level - 1, :backward)
    :help => @page = :welcome
    :show_map => @page = :map(@level)
  }
}

pub fn Game.act_on_map(edit self, action: MapAction) {
  claim @rounds == old @rounds and @row_end == old @row_end

  // The cursor moves one step, and stops at the edges of four rows of six.
  claim if old @page is :map(cursor) {
    (row, column) = (cursor / 6, cursor % 6)
    match action {
      :left => @page is :map(next) and next == row * 6 + max(column - 1, 0)
      :right => @page is :map(next) and next == row * 6 + min(column + 1, 5)
      :up => @page is :map(next) and next == max(row - 1, 0) * 6 + column
      :down => @page is :map(next) and next == min(row + 1, 3) * 6 + column
      :visit if not (old self).is_open(cursor) => self == old self
      :visit => @page is :puzzle and @level == cursor and @selected == 2
      :go_back => @page is :puzzle
    }
  }

  claim if action is not :visit { @level == old @level and @selected == old @selected }
  claim terminates
  claim never panics

  :map(cursor) = @page else return
  match action {
    :left => if cursor % per_place > 0 { @page = :map(cursor - 1) }
    :right => if cursor % per_place < per_place - 1 { @page = :map(cursor + 1) }
    :up => if cursor >= per_place { @page = :map(cursor - per_place) }
    :down => if cursor + per_place < @rounds.size { @page = :map(cursor + per_place) }
    :visit => if @is_open(cursor) {
      @notice = none
      @go_to(cursor)
      @page = :puzzle
    }
    :go_back => @page = :puzzle
  }
}

// A key that has no action still ends a number, so that 1, / and 4 don't make 14.
pub fn Game.end_number(edit self) {
  claim self == Game { ..old self, tens: none }

  @tens = none
}

fn Game.go_on(edit self) {
  proved require @notice is none

  if @has_seen_finale or @solved_count() < @rounds.size { return @go_to(@level + 1) }
  @page = :finale
  @has_seen_finale = true
}

// This passes over any closed puzzles.
fn Game.go_to(edit self, level: Int, direction: Direction = :forward) {
  proved require @notice is none, -1 <= level <= @rounds.size

  @level = levels.first_open(level, direction, @row_end)
  @selected = bread.fewest_parts
}

// A number that isn't in the row leaves the chosen size as it was.
fn Game.select(edit self, parts: Int) {
  proved require @notice is none

  if bread.fewest_parts <= parts <= @row_end { @selected = parts }
}

// Each digit picks a size at once, so 2 picks 1/2, and a 4 straight after it picks 1/24.
fn Game.type_digit(edit self, tens: Tens?, digit: Digit, now: Duration) {
  proved require @notice is none

  if tens is some(first) and first.is_waiting(now) and first.digit * 10 + digit <= @row_end {
    @selected = first.digit * 10 + digit
    return
  }

  if digit is 1 | 2 { @tens = Tens { digit, typed_at: now } }
  @select(if digit == 1 { 10 } else { digit })
}

fn Game.give(edit self) {
  proved require @notice is none

  @rounds[@level].give(@selected) catch reason { @notice = :refused(@selected, reason) }
}

// Takes back the piece that a hint has just named, since one that's beyond the row can't be
// selected. Otherwise it's the selected size if that's in the share, or else the latest piece.
fn Game.take_back(edit self, last_notice: Notice?) {
  proved require @notice is none
  proved require if last_notice is some(:hinted(:take_back(blamed))) { @share().pieces.has(blamed) }

  latest = @share().pieces.last() else {
    @notice = :nothing_to_take_back
    return
  }

  piece = match last_notice {
    some(:hinted(:take_back(blamed))) => blamed
    else => if @share().pieces.has(@selected) { @selected } else { latest }
  }

  @select(piece)
  @rounds[@level].take_back(piece)
  @notice = :took_back(piece)
}

// A hint selects its piece, so that one more key follows it.
fn Game.ask_for_hint(edit self) {
  proved require @notice is none

  advice = @rounds[@level].ask_for_hint(@row_end)
  if advice is :give(piece) | :take_back(piece) { @select(piece) }
  @notice = :hinted(advice)
}

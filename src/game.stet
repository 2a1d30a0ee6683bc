// The state of the game, and what the player can do to it. This knows nothing about the screen.
import ./bread { Piece, RowEnd, least_playable_row_end, weight }
import ./hint { Hint, is_sound }
import ./levels { Direction, per_place }
import ./record { Record }
import ./round { Round, follows, is_charged_for }
import ./scribe { Name }
import ./share { Refusal, Share }

pub type Digit = Int where 0 <= it <= 9

// A 1 or a 2, which may be the first digit of two.
type Tens { digit: Digit, typed_at: Duration }
  claim @digit is 1 | 2

const longest_pause_after_two = 1500ms

// A 2 is a size already, so a player who pauses is done with it. A 1 isn't, so it waits.
fn Tens.is_waiting(self, now: Duration) -> Bool {
  @digit == 1 or now - @typed_at <= longest_pause_after_two
}

pub type Action =
  | bigger
  | smaller
  | digit(Digit)
  | give
  | take_back
  | start_over
  | hint
  | next_level
  | previous_level
  | help
  | show_map

pub type MapAction = left | right | up | down | visit | go_back

pub type Page = welcome | puzzle | finale | map(cursor: Size)

// The answer to the player's last key.
pub type Notice = refused(Piece, Refusal) | hinted(Hint) | took_back(Piece) | nothing_to_take_back

spec fn is_true_of(notice: Notice, share: Share, row_end: RowEnd) -> Bool {
  match notice {
    :hinted(advice) => is_sound(advice, share, row_end)
    :refused(piece, :already_used) => share.pieces.has(piece)
    :refused(piece, :too_big(excess)) =>
      excess > 0 and weight(share.pieces + [piece]) == share.puzzle.portion + excess
    :took_back(piece) => not share.pieces.has(piece)
    :nothing_to_take_back => share.pieces.is_empty()
  }
}

pub type Game {
  pub readonly name: Name,
  // There's one for each level.
  pub readonly rounds: List<Round>,
  pub readonly page: Page = :welcome,
  // Whether the question about quitting covers that page.
  pub readonly is_leaving: Bool = false,
  pub readonly level: Size = 0,
  // Where the row of sizes ends in this sitting.
  pub readonly row_end: RowEnd = bread.most_parts,
  pub readonly selected: Piece = 2,
  pub readonly notice: Notice? = none,
  // This is false from when a save fails until one works.
  pub readonly is_saved: Bool = true,
  // What this sitting last saved, or else the record that it began with, if there was one.
  pub readonly last_saved: Record? = none,
  // How many of the stars in that are still in the record, as far as the game knows.
  pub readonly saved_stars: Int = 0,
  // The last key, if it began a number.
  tens: Tens? = none,
  has_seen_finale: Bool = false,
} where level < rounds.size
  // The screen takes the task from the level and the share from the round, so they have to agree.
  claim @rounds.size == levels.all.size
  claim every at, played in @rounds { played.share.puzzle == levels.all[at].puzzle }

  // The chosen size is in the row, and the player is never in a puzzle that the row can't win.
  claim @row_end >= least_playable_row_end
  claim @selected <= @row_end
  claim @rounds[@level].share.puzzle.is_open(@row_end)

  // A notice never outlives the share that it's about, and a hint's piece stays selected if it's in
  // the row.
  claim if @notice is some(shown) { is_true_of(shown, @rounds[@level].share, @row_end) }
  claim if @notice is some(:hinted(:give(piece) | :take_back(piece))) and piece <= @row_end {
    @selected == piece
  }

  claim if @page is :map(cursor) { cursor < @rounds.size }

  // The game has every star that it last saved.
  claim if @last_saved is some(left) {
    left.puzzles.size == @rounds.size
      and every at, was in left.puzzles { was.stars <= @rounds[at].stars }
  }

  // The finale has to be earned.
  claim if @page is :finale or @has_seen_finale { @rounds.all(played => played.stars > 0) }

  // A key changes no puzzle but the one on the screen, and takes away no stars.
  claim every method {
    every at, was in (old self).rounds {
      follows(was, @rounds[at]) and (at == old @level or @rounds[at] == was)
    }
  }

pub fn Game.new(take name: Name) -> Game {
  // Nothing is cut, won or spent yet. The 3 is written out so that it doesn't follow `most_stars`.
  claim every played in result.rounds {
    played.share.pieces.is_empty() and played.stars == 0 and played.stars_on_offer == 3
  }

  Game { name, rounds: levels.all.map(level => Round.new(level.puzzle)) }
}

// Picks up where the record left off.
pub fn Game.restore(take name: Name, saved: Record) -> Game? {
  claim (result is not none) == saved.is_fair()
  claim if result is some(game) {
    game.record() == saved
      and game.unsaved_stars() == 0
      and game.page is :welcome
      and game.selected == 2
      and game.notice is none
  }

  rounds = try saved.replay()
  Record { level, has_seen_finale, .. } = saved
  saved_stars = rounds.sum(played => played.stars)
  Game { name, rounds, level, has_seen_finale, last_saved: saved, saved_stars }
}

// The game never refuses a record of its own, and every puzzle comes back as it was.
pub proof fn comes_back(game: Game, name: Name) {
  claim Game.restore(name, game.record()) is some(back)
    and back.rounds == game.rounds
    and back.level == game.level
    and back.has_seen_finale == game.has_seen_finale
}

pub fn Game.record(self) -> Record {
  claim result.is_fair()

  puzzles = @rounds.map(played => played.progress())
  Record { puzzles, level: @level, has_seen_finale: @has_seen_finale }
}

// Ends the row at `row_end`, and moves on if that closes the current puzzle.
pub fn Game.set_row_end(edit self, row_end: RowEnd) {
  proved require row_end >= least_playable_row_end
  claim @row_end == row_end and @selected == 2 and @page == old @page
  claim @rounds == old @rounds and @saved_stars == old @saved_stars
  claim @has_seen_finale == old @has_seen_finale
  claim if (old self).share().puzzle.is_open(row_end) { @record() == (old self).record() }
  claim never panics

  @notice = none
  @selected = bread.fewest_parts
  @level = levels.first_open(@level, :forward, row_end)
  @row_end = row_end
}

pub fn Game.note_save(edit self, has_worked: Bool) {
  @is_saved = has_worked
  if has_worked { (@last_saved, @saved_stars) = (@record(), @stars()) }
}

// A star counts as saved only while it's in the record. `found` is none if that's gone or damaged.
pub fn Game.note_record(edit self, found: Record?) {
  claim self == Game { ..old self, saved_stars: @saved_stars }
  claim if found is none or @last_saved is none { @saved_stars == 0 }
  claim if found is some(now) and @saved_stars == @stars() and @stars() > 0 {
    now.has_stars_of(@record())
  }

  claim if found == @last_saved and found == @record() { @saved_stars == @stars() }

  if @last_saved is some(left) {
    proof totals_tell(left.puzzles, @rounds)
  }

  @saved_stars = match (@last_saved, found) {
    (some(left), some(now)) => left.stars_kept_in(now)
    else => 0
  }
}

// Since no puzzle has lost a star, the totals are equal only if none has gained one.
proof fn totals_tell(saved: [round.Progress], rounds: [Round]) {
  require saved.size == rounds.size, every at, was in saved { was.stars <= rounds[at].stars }
  claim saved.sum(was => was.stars) <= rounds.sum(played => played.stars)
  claim (saved.sum(was => was.stars) == rounds.sum(played => played.stars))
    == every at, was in saved { was.stars == rounds[at].stars }

  if saved.size > 0 {
    totals_tell(saved[..saved.size - 1], rounds[..rounds.size - 1])
  }
}

// Whether the record is as the game left it, and the game has nothing to add. One that began with
// no record has nothing to put right until it's played, even if a record has turned up since.
pub fn Game.is_up_to_date(self, found: Record?) -> Bool {
  left = @last_saved else return @record() == Game.new(@name).record()
  found == left and (@is_saved or @record() == left)
}

// Whether some stars that had been saved are no longer in the record.
pub fn Game.has_lost_stars(self) -> Bool {
  @last_saved is some(left) and @saved_stars < left.puzzles.sum(played => played.stars)
}

pub fn Game.unsaved_stars(self) -> Int { @stars() - @saved_stars }

pub fn Game.round(self) -> read Round { @rounds[@level] }

pub fn Game.share(self) -> read Share { @rounds[@level].share }

pub fn Game.is_open(self, level: Int) -> Bool { @rounds[level].share.puzzle.is_open(@row_end) }

pub fn Game.stars(self) -> Int { @rounds.sum(played => played.stars) }

pub fn Game.solved_count(self) -> Int { @rounds.count(played => played.is_solved()) }

// Whether there are puzzles left to solve, but all of them are closed.
pub fn Game.needs_smaller_pieces(self) -> Bool {
  @solved_count() < @rounds.size
    and @rounds.all(played => played.is_solved() or not played.share.puzzle.is_open(@row_end))
}

// `now` is when the key was pressed, as the time since the program started.
pub fn Game.act(edit self, action: Action, now: Duration) {
  spec is_playing = (old @page) is :puzzle and not old @is_leaving
  spec cut = (old self).share().pieces
  claim if not is_playing and not old @is_leaving { self == Game { ..old self, page: :puzzle } }
  claim if action is not :give {
    every at, was in old @rounds { @rounds[at].stars == was.stars }
  }

  claim @row_end == old @row_end
  claim if action is not :next_level | :previous_level { @level == old @level }
  claim if action is not :give | :take_back | :start_over | :hint { @rounds == old @rounds }

  // Every action withdraws the question about quitting, and leaves the page that it covered.
  claim not @is_leaving
  claim if old @is_leaving { self == Game { ..old self, is_leaving: false } }

  claim if is_playing and action is :show_map {
    @page == :map(@level) and @selected == old @selected
  }

  // What each key does to the share on the screen.
  claim if is_playing and action is :give {
    is_accepted = (old self).share().refusal(old @selected) is none
    @share().pieces == if is_accepted { cut + [old @selected] } else { cut }
      and (is_accepted or @notice is some(:refused(piece, _)) and piece == old @selected)
  }

  claim if is_playing and action is :take_back and not cut.is_empty() {
    piece = match old @notice {
      some(:hinted(:take_back(blamed))) if blamed > @row_end => blamed
      else => if cut.has(old @selected) { old @selected } else { cut[cut.size - 1] }
    }

    @share().pieces == cut.filter(other => other != piece) and @notice == :took_back(piece)
  }

  claim if action is :take_back and cut.is_empty() { @rounds == old @rounds }
  claim if is_playing and action is :start_over { @share().pieces.is_empty() }
  claim if is_playing and action is :hint {
    @share().pieces == cut and @notice == :hinted(hint.advise(@share(), @row_end))
  }

  // A hint is paid for, and nothing else is.
  claim if @notice is some(:hinted(advice)) and is_playing {
    action is :hint and is_charged_for(advice, (old self).round(), @round())
  }

  claim if action is not :hint {
    every at, was in old @rounds { @rounds[at].stars_on_offer == was.stars_on_offer }
  }

  // A number is timed from the digit that began it, and only the very next key can join it.
  claim if is_playing and @tens is some(begun) {
    action == :digit(begun.digit) and begun.typed_at == now
  }

  // After stopping to think, a digit chooses what it would alone. The pause is written out so that
  // it doesn't follow `longest_pause_after_two`.
  claim if is_playing and action is :digit(digit) {
    alone = if digit == 0 { old @selected } else if digit == 1 { 10 } else { digit }
    @selected == match old @tens {
      some(first) if first.digit == 2 and now - first.typed_at > 1500ms => alone
      some(first) if first.digit * 10 + digit <= @row_end => first.digit * 10 + digit
      else => alone
    }
  }

  // Every key is answered.
  claim terminates
  claim never panics except ["deep recursion"]

  if @is_leaving {
    @is_leaving = false
    return
  }

  // A key that closes a page does nothing else, since the player couldn't see the puzzle.
  if @page is not :puzzle {
    @page = :puzzle
    return
  }

  // The helpers below rely on this, since the last notice may not be true of the next share.
  notice = @notice.take()
  tens = @tens.take()
  match action {
    :bigger => @select(@selected - 1)
    :smaller => @select(@selected + 1)
    :digit(digit) => @type_digit(tens, digit, now)
    :give => @give()
    :take_back => @take_back(notice)
    :start_over => @rounds[@level].start_over()
    :hint => @ask_for_hint()
    :next_level => @go_on()
    :previous_level => @go_to(@level - 1, :backward)
    :help => @page = :welcome
    :show_map => @page = :map(@level)
  }
}

// While this is true, keys go to `act_on_map` and not to `act`.
pub fn Game.is_on_map(self) -> Bool { @page is :map(_) and not @is_leaving }

pub fn Game.act_on_map(edit self, action: MapAction) {
  claim @rounds == old @rounds and @saved_stars == old @saved_stars and @row_end == old @row_end

  // The cursor moves one step, and stops at the edges of four rows of six.
  claim if old @page is :map(cursor) {
    (row, column) = (cursor / 6, cursor % 6)
    match action {
      :left => @page is :map(next) and next == row * 6 + max(column - 1, 0)
      :right => @page is :map(next) and next == row * 6 + min(column + 1, 5)
      :up => @page is :map(next) and next == max(row - 1, 0) * 6 + column
      :down => @page is :map(next) and next == min(row + 1, 3) * 6 + column
      :visit if not (old self).is_open(cursor) => self == old self
      :visit => @page is :puzzle and @level == cursor and @selected == 2
      :go_back => @page is :puzzle
    }
  }

  claim if action is not :visit { @level == old @level and @selected == old @selected }
  claim terminates
  claim never panics

  :map(cursor) = @page else return
  match action {
    :left => if cursor % per_place > 0 { @page = :map(cursor - 1) }
    :right => if cursor % per_place < per_place - 1 { @page = :map(cursor + 1) }
    :up => if cursor >= per_place { @page = :map(cursor - per_place) }
    :down => if cursor + per_place < @rounds.size { @page = :map(cursor + per_place) }
    :visit => if @is_open(cursor) {
      @notice = none
      @go_to(cursor)
      @page = :puzzle
    }
    :go_back => @page = :puzzle
  }
}

// A key that has no action still ends a number, so that 1, / and 4 don't make 14.
pub fn Game.end_number(edit self) {
  claim self == Game { ..old self, tens: none }

  @tens = none
}

// Returns whether to quit now. Q is beside the digits, so a player who has stars that aren't saved
// is asked instead, however often it comes.
pub fn Game.ask_to_quit(edit self) -> Bool {
  claim result == ((old self).stars() == old @saved_stars)
  claim if not result { @is_leaving }
  claim @rounds == old @rounds and @level == old @level and @page == old @page

  // No number of Qs loses the stars, since each leaves the player as safe from the next.
  claim if (old self).unsaved_stars() > 0 { not result and @unsaved_stars() > 0 }

  if @unsaved_stars() == 0 { return true }
  @is_leaving = true
  @tens = none
  false
}

fn Game.go_on(edit self) {
  proved require @notice is none

  if @has_seen_finale or @solved_count() < @rounds.size { return @go_to(@level + 1) }
  @page = :finale
  @has_seen_finale = true
}

// This passes over any closed puzzles.
fn Game.go_to(edit self, level: Int, direction: Direction = :forward) {
  proved require @notice is none, -1 <= level <= @rounds.size

  @level = levels.first_open(level, direction, @row_end)
  @selected = bread.fewest_parts
}

// A number that isn't in the row leaves the chosen size as it was.
fn Game.select(edit self, parts: Int) {
  proved require @notice is none

  if bread.fewest_parts <= parts <= @row_end { @selected = parts }
}

// Each digit picks a size at once, so 2 picks 1/2, and a 4 straight after it picks 1/24.
fn Game.type_digit(edit self, tens: Tens?, digit: Digit, now: Duration) {
  proved require @notice is none

  if tens is some(first) and first.is_waiting(now) and first.digit * 10 + digit <= @row_end {
    @selected = first.digit * 10 + digit
    return
  }

  if digit is 1 | 2 { @tens = Tens { digit, typed_at: now } }
  @select(if digit == 1 { 10 } else { digit })
}

fn Game.give(edit self) {
  proved require @notice is none

  @rounds[@level].give(@selected) catch reason { @notice = :refused(@selected, reason) }
}

// Takes back the piece that a hint has just named, since one that's beyond the row can't be
// selected. Otherwise it's the selected size if that's in the share, or else the latest piece.
fn Game.take_back(edit self, last_notice: Notice?) {
  proved require @notice is none
  proved require if last_notice is some(:hinted(:take_back(blamed))) { @share().pieces.has(blamed) }

  latest = @share().pieces.last() else {
    @notice = :nothing_to_take_back
    return
  }

  piece = match last_notice {
    some(:hinted(:take_back(blamed))) => blamed
    else => if @share().pieces.has(@selected) { @selected } else { latest }
  }

  @select(piece)
  @rounds[@level].take_back(piece)
  @notice = :took_back(piece)
}

// A hint selects its piece, so that one more key follows it.
fn Game.ask_for_hint(edit self) {
  proved require @notice is none

  advice = @rounds[@level].ask_for_hint(@row_end)
  if advice is :give(piece) | :take_back(piece) { @select(piece) }
  @notice = :hinted(advice)
}

// When the game is saved, which of its stars are safe, and what Q does about the rest.
import ./bread { RowEnd, least_playable_row_end }
import ./game { Action, Game, MapAction }
import ./record { Record }
import ./round { Progress, Round }
import ./scribe { Name }

pub port Records {
  // With `out_of_reach`, the folder itself can't be reached, so the record may well be safe there.
  save(name: Name, saved: Record) keeps within forever -> saved | failed | out_of_reach

  // Reads the record as it is now. It's `unusable` if it's gone, damaged or unreadable.
  look(name: Name) readonly within forever -> usable(Record) | unusable
}

pub type Command = play(Action) | on_map(MapAction)

// A game, from when the program starts until it ends, with what's known of its record.
pub type Sitting {
  pub readonly game: Game,
  // Whether the question about quitting covers the game's page.
  pub readonly is_leaving: Bool = false,
  // This is false until a save works, if the last one failed or there was nowhere to save at first.
  pub readonly is_saved: Bool,
  // What this sitting last saved, or else the record that it began with, if there was one.
  last_saved: Record? = none,
  // How many of the stars in that are still in the record, as far as this sitting knows.
  saved_stars: Int = 0,
}
  // The game has every star that it last saved.
  claim if @last_saved is some(left) {
    left.puzzles.size == @game.rounds.size
      and every at, was in left.puzzles { was.stars <= @game.rounds[at].stars }
  }

pub fn Sitting.new(take name: Name, can_save: Bool) -> Sitting {
  Sitting { game: Game.new(name), is_saved: can_save }
}

// Picks up where the record left off. Returns none if it breaks the game's rules.
pub fn Sitting.restore(take name: Name, take saved: Record, can_save: Bool) -> Sitting? {
  claim result?.game == Game.restore(name, saved)
  claim if result is some(sitting) { sitting.unsaved_stars() == 0 }

  game = try Game.restore(name, saved)
  saved_stars = game.stars()
  Sitting { game, is_saved: can_save, last_saved: saved, saved_stars }
}

pub fn Sitting.unsaved_stars(self) -> Int { @game.stars() - @saved_stars }

// Whether some stars that had been saved are no longer in the record.
pub fn Sitting.has_lost_stars(self) -> Bool {
  @last_saved is some(left) and @saved_stars < left.puzzles.sum(played => played.stars)
}

pub fn Sitting.is_on_map(self) -> Bool { @game.page is :map(_) and not @is_leaving }

// This doesn't save, so if it moves on from a closed puzzle, the record keeps the old place.
pub fn Sitting.set_row_end(edit self, row_end: RowEnd) {
  proved require row_end >= least_playable_row_end
  claim self == Sitting { ..old self, game: @game }
  claim @game.row_end == row_end and @game.rounds == old @game.rounds

  @game.set_row_end(row_end)
}

pub fn Sitting.end_number(edit self) {
  claim self == Sitting { ..old self, game: @game } and @game.record() == (old @game).record()

  @game.end_number()
}

// `now` is when the key was pressed, as the time since the program started.
pub fn Sitting.act(edit self, command: Command, now: Duration) {
  // By the time that a change can be drawn, it's been saved or the game is marked as not saved.
  claim if @is_saved {
    old @is_saved and @game.record() == (old @game).record()
      or last Records.save(@game.name, @game.record()) returned :saved
  }

  // Only a save makes a star count as saved.
  claim @saved_stars == old @saved_stars
    or last Records.save(@game.name, @game.record()) returned :saved

  // Every command withdraws the question about quitting, and leaves the page that it covered.
  claim not @is_leaving
  claim if old @is_leaving { self == Sitting { ..old self, is_leaving: false } }

  if @is_leaving {
    @is_leaving = false
    return
  }

  before = @game.record()
  match command {
    :play(action) => @game.act(action, now)
    :on_map(action) => @game.act_on_map(action)
  }

  if @game.record() != before { _ = @save() }
}

// Answers Q, and returns whether to quit now. Q is beside the digits, so a player who has stars
// that can't be saved is asked instead, however often it comes.
pub fn Sitting.ask_to_quit(edit self) -> Bool {
  claim @game.record() == (old @game).record()
  claim @game.rounds == old @game.rounds and @game.page == old @game.page

  // No number of Qs loses the stars, since each leaves them as safe from the next.
  claim result == (@game.stars() == @saved_stars) and result == (@unsaved_stars() == 0)
  claim if not result { @is_leaving }

  // I leave only with every star in my record, unless there's no reaching it to find out.
  claim if result and @game.stars() > 0 {
    last Records.save(@game.name, @game.record()) returned :saved
      or last Records.look(@game.name) returned :usable(now) and now.has_stars_of(@game.record())
      or last Records.save returned :out_of_reach and (old self).unsaved_stars() == 0
  }

  // Only a save, or the sight of the record, makes a star count as saved.
  claim @saved_stars == old @saved_stars
    or @saved_stars == 0
    or last Records.save(@game.name, @game.record()) returned :saved
    or last Records.look(@game.name) returned :usable(_)

  // Nobody is asked about stars that are saved, and a record that's in order isn't written.
  claim if Records.save returned :saved { result }
  claim if last Records.look returned :usable(now)
      and now == old @last_saved
      and now == @game.record() {
    result and Records.save never called
  }

  seen = Records.look(@game.name)
  if @is_up_to_date(seen) {
    @saved_stars = @stars_still_in(seen)
  } else {
    match @save() {
      :saved => {}
      // Seeing no record proves nothing while its folder is out of reach, so the count stands.
      :out_of_reach if seen is not :usable(_) => {}
      else => @saved_stars = @stars_still_in(seen)
    }
  }

  if @unsaved_stars() == 0 { return true }
  @is_leaving = true
  @game.end_number()
  false
}

fn Sitting.save(edit self) -> Records.save {
  current = @game.record()
  outcome = Records.save(@game.name, current)
  @is_saved = outcome is :saved
  if @is_saved { (@last_saved, @saved_stars) = (current, @game.stars()) }
  outcome
}

// Whether the record is as the game left it, and the game has nothing to add. One that began with
// no record has nothing to put right until it's played, even if a record has turned up since.
fn Sitting.is_up_to_date(self, seen: Records.look) -> Bool {
  left = @last_saved else return @game.record() == Game.new(@game.name).record()
  seen is :usable(now) and now == left and (@is_saved or @game.record() == left)
}

// How many stars were in the last save, and are in the record too.
fn Sitting.stars_still_in(self, seen: Records.look) -> Int {
  claim if seen is not :usable(_) or @last_saved is none { result == 0 }
  claim if seen is :usable(now) and result == @game.stars() and result > 0 {
    now.has_stars_of(@game.record())
  }

  claim if seen is :usable(now) and now == @last_saved and now == @game.record() {
    result == @game.stars()
  }

  (some(left), :usable(now)) = (@last_saved, seen) else return 0
  proof equal_totals_mean_no_new_stars(left.puzzles, @game.rounds)
  left.stars_kept_in(now)
}

// Since no puzzle has lost a star, the totals are equal only if none has gained one.
proof fn equal_totals_mean_no_new_stars(saved: [Progress], rounds: [Round]) {
  require saved.size == rounds.size, every at, was in saved { was.stars <= rounds[at].stars }
  claim saved.sum(was => was.stars) <= rounds.sum(played => played.stars)
  claim (saved.sum(was => was.stars) == rounds.sum(played => played.stars))
    == every at, was in saved { was.stars == rounds[at].stars }

  if saved.size > 0 {
    equal_totals_mean_no_new_stars(saved[..saved.size - 1], rounds[..rounds.size - 1])
  }
}

// When the game is saved.
import ./game { Action, Game, MapAction }
import ./record { Record }
import ./scribe { Name }

pub port Records {
  // With `out_of_reach`, the folder itself can't be reached, so the record may well be safe there.
  save(name: Name, saved: Record) keeps within forever -> saved | failed | out_of_reach

  // Reads the record as it is now. It's `unusable` if it's gone, damaged or unreadable.
  look(name: Name) readonly within forever -> usable(Record) | unusable
}

pub fn act(edit game: Game, action: Action, now: Duration) {
  // By the time that a change can be drawn, it's been saved or the game is marked as not saved.
  claim if game.is_saved {
    old game.is_saved and game.record() == (old game).record()
      or last Records.save(game.name, game.record()) returned :saved
  }

  // Only a save makes a star count as saved.
  claim game.saved_stars == old game.saved_stars
    or last Records.save(game.name, game.record()) returned :saved

  before = game.record()
  game.act(action, now)
  if game.record() != before { save(edit game) }
}

pub fn act_on_map(edit game: Game, action: MapAction) {
  // These are the same rules as for `act`.
  claim if game.is_saved {
    old game.is_saved and game.record() == (old game).record()
      or last Records.save(game.name, game.record()) returned :saved
  }

  claim game.saved_stars == old game.saved_stars
    or last Records.save(game.name, game.record()) returned :saved

  before = game.record()
  game.act_on_map(action)
  if game.record() != before { save(edit game) }
}

// Returns whether to quit now, after looking at the record and trying to put it right.
pub fn ask_to_quit(edit game: Game) -> Bool {
  claim game.record() == (old game).record()

  // No number of Qs loses the stars, since each leaves them as safe from the next.
  claim result == (game.unsaved_stars() == 0)

  // I leave only with every star in my record, unless there's no reaching it to find out.
  claim if result and game.stars() > 0 {
    last Records.save(game.name, game.record()) returned :saved
      or last Records.look(game.name) returned :usable(now) and now.has_stars_of(game.record())
      or last Records.save returned :out_of_reach and (old game).unsaved_stars() == 0
  }

  // Only a save, or the sight of the record, makes a star count as saved.
  claim game.saved_stars == old game.saved_stars
    or game.saved_stars == 0
    or last Records.save(game.name, game.record()) returned :saved
    or last Records.look(game.name) returned :usable(_)

  // Nobody is asked about stars that are saved, and a record that's in order isn't written.
  claim if Records.save returned :saved { result }
  claim if last Records.look returned :usable(now)
      and now == old game.last_saved
      and now == game.record() {
    result and Records.save never called
  }

  found: Record? = if Records.look(game.name) is :usable(saved) { saved } else { none }
  if game.is_up_to_date(found) {
    game.note_record(found)
  } else {
    outcome = Records.save(game.name, game.record())
    if found is not none or outcome is not :out_of_reach { game.note_record(found) }
    game.note_save(has_worked: outcome is :saved)
  }

  game.ask_to_quit()
}

fn save(edit game: Game) {
  game.note_save(has_worked: Records.save(game.name, game.record()) is :saved)
}

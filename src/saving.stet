// When the game is saved.
import ./game { Action, Game, MapAction }
import ./record { Record }
import ./scribe { Name }

pub port Records {
  save(name: Name, saved: Record) keeps within forever -> saved | failed
}

pub fn act(edit game: Game, action: Action, now: Duration) {
  // By the time that a change can be drawn, it's been saved or the game is marked as not saved.
  claim if game.is_saved {
    old game.is_saved and game.record() == (old game).record()
      or last Records.save(game.name, game.record()) returned :saved
  }

  // Only a save makes a star count as saved.
  claim game.saved_stars == old game.saved_stars
    or last Records.save(game.name, game.record()) returned :saved

  before = game.record()
  game.act(action, now)
  if game.record() != before { save(edit game) }
}

pub fn act_on_map(edit game: Game, action: MapAction) {
  // These are the same rules as for `act`.
  claim if game.is_saved {
    old game.is_saved and game.record() == (old game).record()
      or last Records.save(game.name, game.record()) returned :saved
  }

  claim game.saved_stars == old game.saved_stars
    or last Records.save(game.name, game.record()) returned :saved

  before = game.record()
  game.act_on_map(action)
  if game.record() != before { save(edit game) }
}

// Returns whether to quit now, after trying again if the last save failed.
pub fn ask_to_quit(edit game: Game) -> Bool {
  claim game.record() == (old game).record()

  // No number of Qs loses the stars, since each saves them or leaves them as safe from the next.
  claim if (old game).unsaved_stars() > 0 {
    not result and game.unsaved_stars() > 0
      or last Records.save(game.name, game.record()) returned :saved
  }

  // Nobody is asked about stars that are saved.
  claim if (old game).unsaved_stars() == 0 or Records.save returned :saved { result }

  if not game.is_saved { save(edit game) }
  game.ask_to_quit()
}

fn save(edit game: Game) {
  game.note_save(has_worked: Records.save(game.name, game.record()) is :saved)
}

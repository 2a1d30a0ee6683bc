// When the game is saved.
import ./game { Game }
import ./record { Record }
import ./scribe { Name }

pub port Records {
  save(name: Name, saved: Record) keeps within forever -> saved | failed
}

// Makes a change, and saves the game if that changed what its record keeps.
pub fn change(edit game: Game, make: fn(edit Game)) {
  before = game.record()
  make(edit game)
  if game.record() != before { save(edit game) }
}

// Returns whether to quit now, after trying again if the last save failed.
pub fn ask_to_quit(edit game: Game) -> Bool {
  if not game.is_saved { save(edit game) }
  game.ask_to_quit()
}

fn save(edit game: Game) {
  game.note_save(has_worked: Records.save(game.name, game.record()) is :saved)
}

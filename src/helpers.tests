// Shares and games for tests to start from.
import ./bread { Piece }
import ./game { Action, Game }
import ./puzzle { Puzzle }
import ./share { Share }

pub fn share_of(loaves: Int, workers: Int, pieces: [Piece]) -> Share {
  var built = Share.new(Puzzle.of(loaves, workers) else panic("that isn't a puzzle"))
  for piece in pieces { built.give(piece) }
  built
}

// Hands out each size in turn, and passes over any that's refused.
pub fn share_after_trying(puzzle: Puzzle, sizes: [Int]) -> Share {
  var built = Share.new(puzzle)
  for size in sizes {
    built.give(size) catch _ {}
  }

  built
}

// Amira's game, once she has left the rules page and done these.
pub fn played(actions: [Action]) -> Game {
  var game = Game.new("Amira")
  game.act(:give, 0s)
  for action in actions { game.act(action, 0s) }
  game
}

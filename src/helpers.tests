import ./bread { Piece }
import ./puzzle { Puzzle }
import ./share { Share }

pub fn share_of(loaves: Int, workers: Int, pieces: [Piece]) -> Share {
  var built = Share.new(Puzzle.of(loaves, workers) else panic("that isn't a puzzle"))
  for piece in pieces { built.give(piece) }
  built
}

// Every level is checked against a plain model, which works in ordinary fractions. It knows nothing
// of specks, and calls none of the game's code.
import ./bread
import ./hint
import ./share { Share }

// Counts the greedy method's pieces, finding each by trying a half, a third and so on.
fn model_greedy_count(loaves: Int, workers: Int) -> Int {
  var top = loaves, bottom = workers, count = 0, parts = 2
  while bottom % top != 0 {
    while top * parts < bottom { parts += 1 }
    (top, bottom) = (top * parts - bottom, bottom * parts)
    count += 1
  }

  count + 1  // What's left is a unit fraction.
}

// Lists every choice of up to `most` different sizes.
fn model_choices(most: Int) -> List<List<Int>> {
  var choices: List<List<Int>> = [[]]
  for size in 2..=24 {
    choices += choices.filter(choice => choice.size < most).map(choice => choice + [size])
  }

  choices
}

fn model_is_exact(sizes: [Int], loaves: Int, workers: Int) -> Bool {
  var top = 0, bottom = 1
  for size in sizes { (top, bottom) = (top * size + bottom, bottom * size) }
  top * workers == bottom * loaves
}

fn model_wins(loaves: Int, workers: Int) -> List<List<Int>> {
  choices = model_choices(model_greedy_count(loaves, workers) - 1)
  choices.filter(choice => model_is_exact(choice, loaves, workers))
}

fn follow_hints(edit share: Share) {
  // Each piece goes back at most once, and then each piece of a win is handed out.
  for _ in 0..share.pieces.size + share.puzzle.greedy.size {
    match hint.advise(share) {
      :give(piece) => share.give(piece)
      :take_back(piece) => share.take_back(piece)
      :already_won => return
    }
  }

  panic("the hints go on too long")
}

test "the first level is the spec's, and no level is repeated" {
  expect all[0].puzzle.loaves == 9 and all[0].puzzle.workers == 20
  expect Set.of(all.map(each_level => each_level.puzzle.portion)).size == all.size
}

test "every level can be won, and its hints agree with the model after any two pieces" {
  set_time_limit(120s)
  puzzle = all[each(0..all.size)].puzzle
  wins = model_wins(puzzle.loaves, puzzle.workers)
  expect not wins.is_empty()
  expect puzzle.greedy.size == model_greedy_count(puzzle.loaves, puzzle.workers)

  for cut in model_choices(2) {
    var share = Share.new(puzzle)
    for piece in cut {
      share.give(piece) catch _ {}
    }

    reachable = wins.filter(win => share.pieces.all(piece => win.has(piece)))
    match hint.advise(share) {
      :give(piece) => expect not share.pieces.has(piece) and reachable.any(win => win.has(piece))
      :take_back(piece) => expect share.pieces.has(piece) and reachable.is_empty()
      :already_won => expect wins.has(share.pieces.map(piece => Int(piece)))
    }
  }
}

test "following the hints wins from any pieces" (choice: u8, cut: List<bread.Piece>) {
  puzzle = all[choice % all.size].puzzle
  var share = Share.new(puzzle)
  for piece in cut {
    share.give(piece) catch _ {}
  }

  follow_hints(edit share)

  sizes = share.pieces.map(piece => Int(piece))
  expect model_is_exact(sizes, puzzle.loaves, puzzle.workers)
  expect sizes.size < model_greedy_count(puzzle.loaves, puzzle.workers)
  expect Set.of(sizes).size == sizes.size
}

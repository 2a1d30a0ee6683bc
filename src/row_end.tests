// Playing with a row of sizes that ends early, as --smallest makes it.
import ./bread
import ./levels
import ./player { FakeRecords, Pair, Player, SmallestOption, loaves_in, rows_of, tablets_in }
import ./saving { Records }

with Records = FakeRecords {}

const all_solved = "Every puzzle for these sizes is solved. Smaller pieces open more."

type Cut = List<bread.Piece> where it.size <= 5

// Choosing a size

test "the right arrow stops at the end of any row" {
  row_end = each(10..=24)
  var pair = Pair.with_row_end(row_end)
  pair.press("→".repeat(row_end))
  expect pair.game().selected == row_end
}

test "two digits join only if they make a size in the row" {
  (row_end, typed, size) = each(
    (12, "12", 12),
    (12, "13", 3),
    (12, "20", 2),
    (12, "212", 12),
    (10, "10", 10),
    (10, "11", 10),
    (10, "12", 2),
    (20, "20", 20),
    (20, "21", 10),
    (23, "24", 4),
  )
  var pair = Pair.with_row_end(row_end)
  pair.press(typed)
  expect pair.game().selected == size
}

test "with fifteenths in the smallest window, 1 and 5 join, but 1 and 6 don't" {
  var pair = Pair.with_row_end(15)
  pair.press("15\r")
  expect pair.model.pieces() == [15] and pair.shows("short by 23/60 of")
  pair.press("16\r")
  expect pair.model.pieces() == [15, 6]
  expect pair.shows("short by 13/60 of")
}

// Refusals at the row's end

test "typing the greedy method's crumb says where the sizes stop" {
  (row_end, refusal) = each((24, "1/18 is too big by 1/20."), (12, "1/8 is too big by 43/360."))
  var pair = Pair.with_row_end(row_end)
  pair.press("3\r9\r180\r")
  expect pair.game().share().pieces == [3, 9] and pair.shows("short by 1/180 of")
  expect pair.shows(refusal) and pair.shows("The sizes stop at 1/{row_end}.")
}

test "other refusals don't say where the sizes stop" {
  (typed, refusal) = each(
    ("2\r", "Not enough bread! 1/2 is too big by 1/20."),
    ("3\r9\r\r", "already used 1/9"),
    ("5\r6\r11\r", "too big by 1/132."),   // It's short by just the smallest piece.
    ("5\r6\r12\r9\r", "too big by 1/9."),  // It isn't short at all.
    ("4\r5\r9\r", "too big by 1/9."),
  )
  var pair = Pair.with_row_end(each(12, 24))
  pair.press(typed)
  expect pair.shows(refusal) and not pair.shows("sizes stop")
}

test "a long refusal, the row's end and the most loaves all fit at any height" {
  Records.is_failing = true  // The warning takes a row.
  var player = Player.new((76, each(20..=40)))
  _ = player.press("p{List.filled_by(23, at => "{24 - at}\r").join("")}")
  frame = player.press("9\r")
  expect rows_of(frame).has("The sizes stop at 1/24.") and loaves_in(frame) == 34
  expect rows_of(frame).any(row => row.starts_with("Not enough bread!") and row.ends_with("."))
}

// Closed puzzles

test "N and P go round just the puzzles that the row's sizes can win" {
  set_time_limit(120s)
  var pair = Pair.with_row_end(each(10..=24))
  pair.press("{each("n", "p").repeat(24)}m")
}

test "with twelfths, nine puzzles are open" {
  var pair = Pair.with_row_end(12)
  for number in [2, 3, 4, 5, 7, 8, 9, 10, 1] {
    pair.press("n")
    expect pair.game().level + 1 == number
  }
}

test "the map marks a closed puzzle, says why, and won't go there" {
  var pair = Pair.with_row_end(12)
  pair.press("m→→→→→\r ")
  frame = pair.player.frame()
  expect pair.game().page == :map(5) and tablets_in(frame)[0] == "1 2 3 4 5 6 ×"
  expect rows_of(frame).last()
    == "←↑↓→ move × needs a piece smaller than 1/12 M or Esc go back Q quit"
  pair.press("←")
  expect pair.shows("Enter or Space go there")
  pair.press("\r")
  expect pair.game().level == 4
}

test "a scribe who left off in a closed puzzle starts in the next open one, and loses nothing" {
  (left_at, starts_at) = each((5, 6), (23, 0))
  var pair = Pair.new()
  pair.press("{"n".repeat(left_at)}h")
  pair.win()
  before = pair.game().rounds
  pair.restart(row_end: 12)
  expect pair.game().level == starts_at and pair.game().stars() == 2
  pair.restart()
  expect pair.game().level == left_at

  pair.restart(row_end: 12)
  pair.press("nm")
  pair.restart()
  expect pair.game().level == starts_at + 1 and pair.game().rounds == before
}

// Solving every open puzzle

test "solving every open puzzle doesn't earn the finale" {
  var pair = Pair.with_row_end(10)
  for _ in 0..9 {
    pair.win()
    pair.press("n")
  }

  game = pair.game()
  expect game.page is :puzzle and game.level == 0 and game.stars() == 27
}

test "with twelfths, the ninth win says that every puzzle for these sizes is solved" {
  var pair = Pair.with_row_end(12)
  for _ in 0..8 {
    pair.win()
    expect pair.shows("Press N to go on") and not pair.shows(all_solved)
    pair.press("n")
  }

  for (typed, title) in [("2\r7\r10\r", "Puzzle 10 of"), ("n", "Puzzle 1 of")] {
    pair.press(typed)
    expect pair.shows(title) and pair.shows("You beat the greedy method")
    expect pair.shows(all_solved) and not pair.shows("Press N to go on")
  }

  pair.restart()
  expect pair.shows("Puzzle 1 of") and pair.shows("Press N to go on") and not pair.shows(all_solved)
}

test "any shorter row says when it's finished, beside any notice, but only of a winning share" {
  set_time_limit(120s)
  var pair = Pair.with_row_end(each(10..=23))
  pair.set_saving_fails(true)  // The warning takes a row.
  pair.win_every_open_puzzle()
  for typed in ["p", "h", "\r"] {
    pair.press(typed)
    expect pair.shows(all_solved)
  }

  pair.press("u")
  expect not pair.shows(all_solved)
}

test "smaller pieces aren't promised to open more once all 24 are solved" {
  var pair = Pair.new()
  pair.win_every_open_puzzle()
  pair.restart(row_end: 12)
  expect pair.shows("Press N to go on") and not pair.shows(all_solved)
}

// Hints, and pieces from beyond the row

test "a piece from beyond the row can be taken back, but not handed out again" {
  var pair = Pair.back_after("5\r17\r", row_end: 12)
  expect pair.game().share().pieces == [5, 17]
  pair.press("9u\r")
  expect pair.game().share().pieces == [5, 9]
}

test "Backspace follows a hint about a piece beyond the row, while that hint shows" {
  (typed, kept) = each(("hu", 5), ("5hu", 5), ("h/u", 5), ("h→u", 17))
  var pair = Pair.back_after("17\r5\r", row_end: 12)
  pair.press(typed)
  expect pair.game().share().pieces == [kept]
}

test "a hint never suggests a size beyond the row, but builds on one that's cut" {
  // 31/72 is 1/3 + 1/18 + 1/24 or 1/4 + 1/8 + 1/18.
  var pair = Pair.back_after("ppppp3\r24\r", row_end: 18)
  pair.press("h\r")
  expect pair.game().share().pieces == [3, 24, 18] and pair.game().stars() == 2
  pair.press("uuh")
  expect pair.game().notice == :hinted(:take_back(3))
}

test "every open puzzle can be won by its hints, with any row" {
  set_time_limit(120s)
  var pair = Pair.with_row_end(each(10..=24))
  while not pair.game().round().is_solved() {
    while not pair.game().round().is_solved() { pair.press("h\r") }
    pair.press("n")
  }

  game = pair.game()
  for at, played in game.rounds { expect played.is_solved() == game.is_open(at) }
}

test "doing as the hints say wins, whatever was cut with a longer row" (
  level: u8,
  cut: Cut,
  option: SmallestOption,
) {
  set_time_limit(120s)
  (row, column) = (level / 6 % 4, level % 6)
  typed = "m{"↓".repeat(row)}{"→".repeat(column)}\r{cut.map(size => "{size}\r").join("")}"
  puzzle = levels.all[row * 6 + column].puzzle
  var pair = Pair.back_after(typed, row_end: max(option, puzzle.row_end_needed))
  for _ in 0..cut.size + puzzle.greedy.size { pair.obey_hint() }
  expect pair.game().share().standing() is :won
}

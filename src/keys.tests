// What each key does in a puzzle.
import ./bread
import ./player {
  FakeRecords, Pair, Player, game_after, rows_after_pause, rows_of, screen_after, sitting_after,
}
import ./saving { Records }

with Records = FakeRecords {}

type Digits = List<game.Digit> where it.size <= 3

// Choosing a size

test "the arrows stop at both ends" {
  expect game_after("←").selected == 2
  expect game_after("→".repeat(30)).selected == 24
  expect game_after("9←").selected == 8
}

test "typing a number picks that size" {
  size = each(2..=24)
  expect game_after("{size}").selected == size
}

test "typing a size as the screen writes it picks that size" {
  size = each(2..=24)
  expect game_after("1/{size}").selected == size
}

test "digits that don't make a size start a new number" {
  expect game_after("25").selected == 5
  expect game_after("124").selected == 4
  expect game_after("712").selected == 12
  expect game_after("70").selected == 7
  expect game_after("2\r4").selected == 4
}

test "a stray 0 isn't the start of a number" { expect game_after("024").selected == 24 }

// Only a 1 or a 2 can be the start of a size. The escapes are Alt-H and Ctrl-R.
test "a typed size is chosen, unless the key just before it was 1 or 2" (
  earlier: Digits,
  size: bread.Piece,
) {
  set_time_limit(120s)
  key = each("0", "3", "9", "/", "x", "\t", "↑", "\x1bh", "\x12", "→", "\r", "h", "n", "??")
  expect game_after("{earlier.map(digit => "{digit}").join("")}{key}{size}").selected == size
}

// Pausing between digits

test "a 2 from before the player stopped to think doesn't join the next digit" {
  rows = rows_after_pause("2", 3s, "3\r")
  expect rows.has("Your share: 1/3 1 piece")
  expect rows.has("Each worker is still short by 7/60 of a loaf.")
}

test "a 2 waits a second and a half for its second digit, and a 1 as long as it takes" {
  (first, pause, second, size, shortfall) = each(
    ("2", 500ms, "4", 24, "49/120"),
    ("2", 1500ms, "4", 24, "49/120"),
    ("2", 1501ms, "4", 4, "1/5"),
    ("2", 3s, "15", 15, "23/60"),
    ("2", 3s, "24", 24, "49/120"),
    ("1", 3s, "2", 12, "11/30"),
    ("1", 24h, "2", 12, "11/30"),
  )
  rows = rows_after_pause(first, pause, "{second}\r")
  expect rows.has("Your share: 1/{size} 1 piece")
  expect rows.has("Each worker is still short by {shortfall} of a loaf.")
}

test "a 0 after a 2 and a pause leaves a half chosen" {
  rows = rows_after_pause("2", 3s, "0\r")
  expect rows.has("Your share: 0 pieces") and rows.has("Not enough bread! 1/2 is too big by 1/20.")
}

test "waiting before and after a size doesn't change it" {
  var player = Player.new()
  _ = player.wait(3s)
  _ = player.press("23")
  _ = player.wait(3s)
  rows = rows_of(player.press("\r"))
  expect rows.has("Your share: 1/23 1 piece")
  expect rows.has("Each worker is still short by 187/460 of a loaf.")
}

test "any two digits, with any pause between them, choose what the plain model does" {
  set_time_limit(120s)
  var pair = Pair.new()
  pair.wait(3s)  // It's the time since the first digit that counts, and not since the start.
  pair.press("{each(0..=9)}")
  pair.wait(each(0s, 1500ms, 1501ms, 24h))
  pair.press("{each(0..=9)}4")  // The 4 shows whether the second digit began a new number.
}

// Taking back, and following a hint

test "Backspace takes back the selected size, or else the latest" {
  expect game_after("5\r6\r12\r6⌫").share().pieces == [5, 12]
  expect game_after("5\r6\r12\r9⌫").share().pieces == [5, 6]
  expect game_after("5\r6\r12\ruU").share().pieces == [5]
  expect screen_after("⌫").contains("nothing to take back")
}

test "the size that's named is the one that went back" {
  expect screen_after("5\r6\r12\r6u").contains("You took back 1/6.")
  expect screen_after("5\r6\r12\r9u").contains("You took back 1/12.")
}

test "R takes back every piece" { expect game_after("5\r6\rr").share().pieces.is_empty() }

test "R clears the puzzle on the screen, and no other" {
  var pair = Pair.new()
  pair.press("4\rn7\rn8\rprpnn")
  expect pair.game().rounds[..3].map(played => played.share.pieces) == [[4], [], [8]]
}

test "one key follows a hint" {
  expect screen_after("7\r5\rh").contains("must go back. Press Backspace to take back 1/7.")
  expect screen_after("7\r5\rh⌫h").contains("hand out 1/4")
  expect game_after("7\r5\rh⌫h\r").share().standing() == :won
}

// Other forms of a key

test "capitals work as small letters do, and Delete as Backspace does" {
  (key, same_as) =
    each(("U", "u"), ("R", "r"), ("H", "h"), ("N", "n"), ("P", "p"), ("\x1b[3~", "⌫"))
  expect sitting_after("5\r6\r{key}") == sitting_after("5\r6\r{same_as}")
  expect sitting_after("5\r6\r{key}") != sitting_after("5\r6\r")
}

test "Backspace follows a hint on a terminal that sends it as Ctrl-H" {
  expect game_after("7\rh\x08").share().pieces.is_empty()
}

test "a key does the same in each form that terminals send it" {
  (form, usual) = each(
    ("\x1bOD", "←"),
    ("\x1bOC", "→"),
    ("\x1bOM", "\r"),  // This is the keypad's Enter.
    ("\x08", "⌫"),
  )
  before = each("5\r6", "5\r6?")
  expect sitting_after("{before}{form}") == sitting_after("{before}{usual}")
  expect sitting_after("{before}{form}") != sitting_after(before)
}

test "other keys do nothing" {
  // Letters, Up, Tab, Ctrl-R, Alt-H and Alt-Q.
  var player = Player.new()
  _ = player.press("5\r6{each("x", "y", "Y", "↑", "\t", "\x12", "\x1bh", "\x1bq")}")
  expect player.sitting == sitting_after("5\r6") and not player.session.has_quit()
}

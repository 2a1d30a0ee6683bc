// What a puzzle's screen and the rules page show.
import ./plain_math
import ./player { FakeRecords, Pair, Player, rows_of, screen_after, whole_loaves }
import ./saving { Records }

with Records = FakeRecords {}

// The task and the sentences

test "every puzzle shows its own task, and the whole of the greedy answer" {
  at = each(0..24)
  level = levels.all[at]
  (loaf_count, crew_size) = (level.puzzle.loaves, level.puzzle.workers)
  greedy = plain_math.greedy(loaf_count, crew_size)

  var player = Player.new(each((76, 20), (120, 40)))
  rows = rows_of(player.press("n".repeat(at)))
  expect rows.has(
    "Share {loaf_count} loaves among {crew_size} {level.crew}, in fewer than {greedy.size} pieces each."
  )
  sum = greedy.map(size => "1/{size}").join(" + ")
  expect rows.has("Greedy method: {sum} {greedy.size} pieces")

  // The greedy bar is the row under that one, and has an edge for each piece.
  title_row = rows.find_where(row => row.starts_with("Greedy method:")) else panic("it's missing")
  expect rows[title_row + 1].count("▏") == greedy.size
}

test "the screen shows what's owed, and the greedy answer" {
  expect screen_after("").contains("Each worker is owed 9/20 of a loaf.")
  expect screen_after("").contains("1/3 + 1/9 + 1/180")
}

test "a quarter and a fifth beat the greedy method" {
  expect screen_after("→→\r→ ").contains("2 pieces instead of 3!")
}

test "the screen says exactly how short a share is" {
  expect screen_after("3\r9\r").contains("still short by 1/180 of a loaf")
  expect screen_after("7\r11\r13\r17\r19\r").contains("still short by 180127/6466460 of a loaf")
}

test "a share of many small pieces still says exactly what's missing" {
  var pair = Pair.new()
  pair.press("p")
  for size in reverse 2..=24 { pair.press("{size}\r") }
  expect pair.model.pieces().size == 15
}

test "whatever is pressed, the screen says exactly what's missing" (actions: List<game.Action>) {
  var player = Player.new()
  for action in actions {
    player.sitting.act(:play(action), 0s)
    if player.game().page is not :puzzle { continue }

    // This works in ordinary fractions, and not in specks.
    share = copy player.game().share()
    var top = share.puzzle.loaves, bottom = share.puzzle.workers
    for piece in share.pieces {
      (top, bottom) = (top * piece - bottom, bottom * piece)
      common = top.gcd(bottom)
      (top, bottom) = (top / common, bottom / common)
    }

    screen = player.frame().text()
    expect top >= 0 and screen.contains(" {top}/{bottom} of a loaf") == (top > 0)
    expect screen.contains("You beat")
      == (top == 0 and share.pieces.size < share.puzzle.greedy.size)
  }
}

test "a tie with the greedy method isn't a win" {
  expect screen_after("5\r6\r12\r").contains("it took 3 pieces. You need fewer than 3.")
}

test "a refusal says why, until the next key" {
  expect screen_after("5\r\r").contains("already used 1/5")
  expect screen_after("\r").contains("1/2 is too big by 1/20.")
  expect screen_after("3\r9\r24\r").contains("1/24 is too big by 13/360.")
  expect not screen_after("\r→").contains("too big")
}

test "a hint doesn't say that 1/8 must go back when the player can win with it" {
  begun = "ppppp24\r8\r4\rh"  // This is 31/72, which 1/4 + 1/8 + 1/18 wins.
  expect screen_after("{begun}24u18\r").contains("You beat")
  expect screen_after(begun).contains("must go back")
  expect not screen_after(begun).contains("1/8 must go back")
}

// The pictures

test "the picker marks the sizes that are used, and highlights the selected one" {
  var player = Player.new()
  frame = player.press("5\r17")
  expect frame.text().contains(" 1  1  1  ✓  1 ")
  expect frame.runs().any(row => row.any(run => run.style.reverse and run.text.trim() == "17"))
}

test "the picker dims just the sizes that are too big" {
  var player = Player.new()
  frame = player.press("5\r6\r")  // 1/12 is left.
  dimmed = frame.runs()[frame.rows - 2].filter(run => run.style.dim)
  expect dimmed.map(run => run.text).join(" ").words().list().join(" ") == "2 3 4 7 8 9 10 11"
}

test "the player's bar shows the share on the screen, and the selected size" {
  var player = Player.new()
  rows = rows_of(player.press("n4\r14"))
  title_row = rows.find("Your share: 1/4 1 piece") else panic("it's missing")

  // Of 11/28 in 76 cells, 1/4 is 48 and 1/14 is 14.
  expect rows[title_row + 1] == "▏ 1/4 ▒▒▒▒ 1/14? ▒▒▒{"░".repeat(14)}"
}

test "every loaf and every worker is drawn, and a win leaves no bread" {
  at = each(0..24)
  puzzle = levels.all[at].puzzle
  var player = Player.new(each((76, 20), (120, 40)))
  frame = player.press("n".repeat(at))
  expect whole_loaves(frame) == puzzle.loaves
  expect frame.text().count("Λ") == puzzle.workers

  while player.game().share().standing() is not :won { _ = player.press("h\r") }
  expect not player.shows("▇")
}

test "the workers cheer only for a win, and keep moving" {
  expect not screen_after("5\r6\r12\r").contains("Y  Y")
  var player = Player.new()
  first = player.press("4\r5\r").text()
  player.session.advance(cheering_beat)
  expect first.contains("Y  Y") and player.frame().text() != first
}

// The rules page

test "the game opens on the rules, which fit the smallest window" {
  can_save = each(true, false)
  var player = Player.on_welcome_page((least_columns, least_rows), can_save: can_save)
  rules = player.frame().text()
  expect rules.contains("Not saved") != can_save and rules.contains("Press Enter to play.")
  expect rules.contains("No size may be used twice") and not rules.contains("…")
  expect player.press("\r").text().contains("is owed 9/20") and player.game().notice is none
}

test "? shows the rules again, and the share is still there afterwards" {
  expect screen_after("4\r?").contains("No size may be used twice")
  expect screen_after("4\r?\r").contains("still short by 1/5")
}

// The window's size

test "every level fits the smallest window, and can be won there by hints" {
  var player = Player.new((least_columns, least_rows))
  _ = player.press("n".repeat(each(0..24)))
  while player.game().share().standing() is not :won {
    expect not player.press("h").text().contains("…")
    expect not player.press("\r").text().contains("…")
  }
}

test "the longest hint fits the smallest window" {
  var player = Player.new((least_columns, least_rows))
  expect player.press("24\rh").text().contains("Press Backspace to take back 1/24.")
}

test "the puzzle with the most loaves fits at any height" {
  Records.is_failing = each(false, true)  // The warning takes a row.
  var player = Player.new((76, each(20..=40)))
  frame = player.press("p")
  expect whole_loaves(frame) == 34
  expect rows_of(frame).has("Each worker is owed 34/35 of a loaf.")
}

test "a window that's too small says so, and the game waits" {
  var player = Player.new(each((75, 24), (80, 19)))
  expect player.press("4\r").text().contains("at least 76 by 20")
  player.session.resize((76, 20))
  expect player.shows("is owed 9/20")
}

test "a screen of any size can be drawn" (columns: u8, rows: u8) {
  set_time_limit(120s)
  var player = Player.new((Int(columns), Int(rows)))
  _ = player.press("3\r9\rh")
  _ = player.press("?")
  _ = player.press("\rm")
}

// These tests play the game by its keys, with no terminal.
import ./plain_math
import ./player {
  FakeRecords, Pair, Player, every_key, game_after, loaves_in, rows_after_pause, rows_of,
  screen_after, tablets_in, whole_loaves,
}
import ./saving { Records }

with Records = FakeRecords {}

test "every puzzle shows its own task, and the whole of the greedy answer" {
  at = each(0..24)
  level = levels.all[at]
  (loaf_count, crew_size) = (level.puzzle.loaves, level.puzzle.workers)
  greedy = plain_math.greedy(loaf_count, crew_size)

  var player = Player.new(each((76, 20), (120, 40)))
  rows = rows_of(player.press("n".repeat(at)))
  expect rows.has(
    "Share {loaf_count} loaves among {crew_size} {level.crew}, in fewer than {greedy.size} pieces each."
  )
  sum = greedy.map(size => "1/{size}").join(" + ")
  expect rows.has("Greedy method: {sum} {greedy.size} pieces")

  // The greedy bar is the row under that one, and has an edge for each piece.
  title_row = rows.find_where(row => row.starts_with("Greedy method:")) else panic("it's missing")
  expect rows[title_row + 1].count("▏") == greedy.size
}

test "the screen shows what's owed, and the greedy answer" {
  expect screen_after("").contains("Each worker is owed 9/20 of a loaf.")
  expect screen_after("").contains("1/3 + 1/9 + 1/180")
}

test "a quarter and a fifth beat the greedy method" {
  expect screen_after("→→\r→ ").contains("2 pieces instead of 3!")
}

test "the screen says exactly how short a share is" {
  expect screen_after("3\r9\r").contains("still short by 1/180 of a loaf")
  expect screen_after("7\r11\r13\r17\r19\r").contains("still short by 180127/6466460 of a loaf")
}

test "a tie with the greedy method isn't a win" {
  expect screen_after("5\r6\r12\r").contains("it took 3 pieces. You need fewer than 3.")
}

test "a refusal says why, until the next key" {
  expect screen_after("5\r\r").contains("already used 1/5")
  expect screen_after("\r").contains("1/2 is too big by 1/20.")
  expect screen_after("3\r9\r24\r").contains("1/24 is too big by 13/360.")
  expect not screen_after("\r→").contains("too big")
}

test "the arrows stop at both ends" {
  expect game_after("←").selected == 2
  expect game_after("→".repeat(30)).selected == 24
  expect game_after("9←").selected == 8
}

test "typing a number picks that size" {
  size = each(2..=24)
  expect game_after("{size}").selected == size
}

test "digits that don't make a size start a new number" {
  expect game_after("25").selected == 5
  expect game_after("124").selected == 4
  expect game_after("712").selected == 12
  expect game_after("70").selected == 7
  expect game_after("2\r4").selected == 4
}

test "typing a size as the screen writes it picks that size" {
  size = each(2..=24)
  expect game_after("1/{size}").selected == size
}

test "a stray 0 isn't the start of a number" { expect game_after("024").selected == 24 }

type Digits = List<game.Digit> where it.size <= 3

// Only a 1 or a 2 can be the start of a size. The escapes are Alt-H and Ctrl-R.
test "a typed size is chosen, unless the key just before it was 1 or 2" (
  earlier: Digits,
  size: bread.Piece,
) {
  set_time_limit(120s)
  key = each("0", "3", "9", "/", "x", "\t", "↑", "\x1bh", "\x12", "→", "\r", "h", "n", "??")
  expect game_after("{earlier.map(digit => "{digit}").join("")}{key}{size}").selected == size
}

test "a 2 from before the player stopped to think doesn't join the next digit" {
  rows = rows_after_pause("2", 3s, "3\r")
  expect rows.has("Your share: 1/3 1 piece")
  expect rows.has("Each worker is still short by 7/60 of a loaf.")
}

test "a 2 waits a second and a half for its second digit, and a 1 as long as it takes" {
  (first, pause, second, size, shortfall) = each(
    ("2", 500ms, "4", 24, "49/120"),
    ("2", 1500ms, "4", 24, "49/120"),
    ("2", 1501ms, "4", 4, "1/5"),
    ("2", 3s, "15", 15, "23/60"),
    ("2", 3s, "24", 24, "49/120"),
    ("1", 3s, "2", 12, "11/30"),
    ("1", 24h, "2", 12, "11/30"),
  )
  rows = rows_after_pause(first, pause, "{second}\r")
  expect rows.has("Your share: 1/{size} 1 piece")
  expect rows.has("Each worker is still short by {shortfall} of a loaf.")
}

test "a 0 after a 2 and a pause leaves a half chosen" {
  rows = rows_after_pause("2", 3s, "0\r")
  expect rows.has("Your share: 0 pieces") and rows.has("Not enough bread! 1/2 is too big by 1/20.")
}

test "waiting before and after a size doesn't change it" {
  var player = Player.new()
  _ = player.wait(3s)
  _ = player.press("23")
  _ = player.wait(3s)
  rows = rows_of(player.press("\r"))
  expect rows.has("Your share: 1/23 1 piece")
  expect rows.has("Each worker is still short by 187/460 of a loaf.")
}

test "Backspace takes back the selected size, or else the latest" {
  expect game_after("5\r6\r12\r6⌫").share().pieces == [5, 12]
  expect game_after("5\r6\r12\r9⌫").share().pieces == [5, 6]
  expect game_after("5\r6\r12\ruU").share().pieces == [5]
  expect screen_after("⌫").contains("nothing to take back")
}

test "R takes back every piece" { expect game_after("5\r6\rr").share().pieces.is_empty() }

test "capitals work as small letters do, and Delete as Backspace does" {
  (key, same_as) =
    each(("U", "u"), ("R", "r"), ("H", "h"), ("N", "n"), ("P", "p"), ("\x1b[3~", "⌫"))
  expect game_after("5\r6\r{key}") == game_after("5\r6\r{same_as}")
  expect game_after("5\r6\r{key}") != game_after("5\r6\r")
}

test "Backspace follows a hint on a terminal that sends it as Ctrl-H" {
  expect game_after("7\rh\x08").share().pieces.is_empty()
}

test "a key does the same in each form that terminals send it" {
  (form, usual) = each(
    ("\x1bOD", "←"),
    ("\x1bOC", "→"),
    ("\x1bOM", "\r"),  // This is the keypad's Enter.
    ("\x08", "⌫"),
  )
  before = each("5\r6", "5\r6?")
  expect game_after("{before}{form}") == game_after("{before}{usual}")
  expect game_after("{before}{form}") != game_after(before)
}

test "other keys do nothing" {
  // Letters, Up, Tab, Ctrl-R, Alt-H and Alt-Q.
  var player = Player.new()
  _ = player.press("5\r6{each("x", "y", "Y", "↑", "\t", "\x12", "\x1bh", "\x1bq")}")
  expect player.game == game_after("5\r6") and not player.session.has_quit()
}

test "one key follows a hint" {
  expect screen_after("7\r5\rh").contains("must go back. Press Backspace to take back 1/7.")
  expect screen_after("7\r5\rh⌫h").contains("hand out 1/4")
  expect game_after("7\r5\rh⌫h\r").share().standing() == :won
}

test "a hint doesn't say that 1/8 must go back when the player can win with it" {
  begun = "ppppp24\r8\r4\rh"  // This is 31/72, which 1/4 + 1/8 + 1/18 wins.
  expect screen_after("{begun}24u18\r").contains("You beat")
  expect screen_after(begun).contains("must go back")
  expect not screen_after(begun).contains("1/8 must go back")
}

test "the longest hint fits the smallest window" {
  var player = Player.new((least_columns, least_rows))
  expect player.press("24\rh").text().contains("Press Backspace to take back 1/24.")
}

test "the puzzle says Not saved from when a save fails until one works" {
  var player = Player.new((least_columns, least_rows))
  expect not player.press("4\r").text().contains("Not saved")
  Records.is_failing = true
  expect player.press("5\r").text().contains("Not saved") and player.game.stars() == 3
  Records.is_failing = false
  expect player.press("→\r").text().contains("Not saved")  // That piece is refused.
  expect not player.press(each("n", "p", "u", "r", "h")).text().contains("Not saved")
  expect Records.kept == player.game.record()
}

test "Q quits" {
  var player = Player.new()
  _ = player.press(each("q", "Q"))
  expect player.session.has_quit()
}

test "Q quits at once if the stars are saved, even if the pieces aren't" {
  var player = Player.new()
  _ = player.press("4\r5\r")
  Records.is_failing = each(false, true)
  _ = player.press("n4\rq")
  expect player.session.has_quit()
}

test "Q tries to save again, even while its question shows" {
  Records.is_failing = true
  var player = Player.new()
  _ = player.press(each("4\r5\r", "4\r5\rq", "h"))
  Records.is_failing = false
  _ = player.press("q")
  expect player.session.has_quit() and Records.kept == player.game.record()
}

test "Q writes nothing when there's nothing to put right" {
  var pair = Pair {}
  pair.press(each("", "4\r5\r", "p"))
  if each(true, false) { pair.restart(smallest: 12) }  // This moves on from puzzle 24.
  saves = Records.save.calls.size
  pair.press("q")
  expect pair.model.has_quit and Records.save.calls.size == saves
}

test "Q leaves alone a record that came late, if nothing was played" {
  theirs = game_after("3\r").record()
  var player = Player.new()
  player.game.note_save(has_worked: false)
  Records.kept = theirs
  _ = player.press("q")
  expect player.session.has_quit() and Records.kept == theirs
}

test "Q stops asking once the record is put back, and needn't write it" {
  var player = Player.new()
  _ = player.press("4\r5\r")
  whole = replace(edit Records.kept, none)
  Records.is_failing = true
  expect player.press("q").text().contains("Your 3 stars won't be kept")
  Records.kept = whole
  saves = Records.save.calls.size
  _ = player.press("q")
  expect player.session.has_quit() and Records.save.calls.size == saves
}

test "stars that Q found to be lost stay lost when the folder goes out of reach" {
  var player = Player.new()
  _ = player.press("4\r5\r")
  Records.kept = none
  Records.save.answer_next(:failed)
  Records.save.answer_next(:out_of_reach)
  expect player.press("qq").text().contains("Your 3 stars") and not player.session.has_quit()
}

test "the question says why the stars are at risk, in the smallest window" {
  var pair = Pair {}
  pair.press("4\r5\r")
  pair.set_saving_fails(true)
  pair.press("n4\r7\rq")
  expect pair.has_row("That's what you've won since the game was last able to save.")
  pair.delete_record()
  pair.press("q")
  expect pair.has_row("Your record is gone, damaged or changed, and the game couldn't save.")
}

test "Q asks first if there are stars to lose" {
  var player = Player.with_unsaved_win()
  expect player.press("q").text().contains("Your 3 stars won't be kept")
  expect player.press("\r").text().contains("You beat") and not player.session.has_quit()
  _ = player.press(each("qy", "QY"))
  expect player.session.has_quit()
}

test "withdrawing the question returns to the rules, if Q was pressed there" {
  var pair = Pair.with_unsaved_win()
  pair.press("?q\r")
  expect pair.shows("No size may be used twice")
}

test "holding Q down doesn't answer its own question" {
  var player = Player.with_unsaved_win()
  screen = player.press("q".repeat(30)).text()
  expect not player.session.has_quit() and screen.contains("Your 3 stars won't be kept")
}

test "Y answers the question, N withdraws it, and Y does nothing at other times" {
  var player = Player.with_unsaved_win()
  won = player.frame().text()
  expect player.press("y").text() == won and not player.session.has_quit()
  expect player.press("q".repeat(30)).text().contains("Press Y to quit, or Enter to keep playing.")
  expect player.press("n").text() == won and not player.session.has_quit()
  expect won.contains("Puzzle 1 of 24 · Solved ★★★") and won.contains("1/4 + 1/5")
  _ = player.press("qy")
  expect player.session.has_quit()
}

test "in a window that's too small, Y quits only while the question shows" {
  var player = Player.with_unsaved_win()
  player.session.resize((60, 15))
  question = player.press("q").text()
  expect question.contains("lose your 3 stars")
  request = player.press("\r").text()
  expect request.contains("Please make the window at least 76 by 20")
  expect player.press("y").text() == request and not player.session.has_quit()
  expect player.press("q\r").text() == request
  expect player.press("q").text() == question and not player.session.has_quit()
  expect player.press("qq").text() == question and not player.session.has_quit()
  _ = player.press("Y")
  expect player.session.has_quit()
}

test "in a window of any size, Q keeps asking, Enter withdraws the question and Y answers it" (
  columns: u8,
  rows: u8,
) {
  set_time_limit(120s)
  var player = Player.with_unsaved_win()
  won = player.game
  player.session.resize((Int(columns), Int(rows)))
  _ = player.press("qQq")
  expect player.game.is_leaving and not player.session.has_quit()
  _ = player.press("\ry")
  expect player.game == won and not player.session.has_quit()
  _ = player.press("qy")
  expect player.session.has_quit()
}

test "other keys leave the question showing" {
  // A letter, Up, Escape, Ctrl-Y, Alt-Y and a pasted Y.
  key = each("x", "↑", "⎋", "\x19", "\x1by", "\x1b[200~y\x1b[201~")
  var player = Player.with_unsaved_win()
  player.session.resize(each((80, 24), (60, 15)))
  _ = player.press("q{key}")
  expect player.game.is_leaving and not player.session.has_quit()
}

test "Q quits in a window that's too small" {
  var player = Player.new((20, 5))
  _ = player.press("q")
  expect player.session.has_quit()
}

test "Q asks first in a window that's too small, if there are stars to lose" {
  var player = Player.with_unsaved_win()
  player.session.resize(each((40, 10), (75, 24), (80, 19), (20, 5)))
  expect player.press(each("q", "Q")).text().words().list().join(" ")
    == "Press Y to quit and lose your 3 stars, or Enter to keep playing."
  expect not player.session.has_quit()
  _ = player.press("y")
  expect player.session.has_quit()
}

test "a player who was asked in a small window can make it bigger and keep playing" {
  var player = Player.with_unsaved_win()
  player.session.resize((40, 10))
  _ = player.press("q")
  player.session.resize((80, 24))
  expect player.shows("LEAVING ALREADY?")
  expect player.press("\r").text().contains("Solved ★★★") and not player.session.has_quit()
}

test "the picker marks the sizes that are used, and highlights the selected one" {
  var player = Player.new()
  frame = player.press("5\r17")
  expect frame.text().contains(" 1  1  1  ✓  1 ")
  expect frame.runs().any(row => row.any(run => run.style.reverse and run.text.trim() == "17"))
}

test "the picker dims just the sizes that are too big" {
  var player = Player.new()
  frame = player.press("5\r6\r")  // 1/12 is left.
  dimmed = frame.runs()[frame.rows - 2].filter(run => run.style.dim)
  expect dimmed.map(run => run.text).join(" ").words().list().join(" ") == "2 3 4 7 8 9 10 11"
}

test "every loaf and every worker is drawn, and a win leaves no bread" {
  at = each(0..24)
  puzzle = levels.all[at].puzzle
  var player = Player.new(each((76, 20), (120, 40)))
  frame = player.press("n".repeat(at))
  expect whole_loaves(frame) == puzzle.loaves
  expect frame.text().count("Λ") == puzzle.workers

  while player.game.share().standing() is not :won { _ = player.press("h\r") }
  expect not player.shows("▇")
}

test "the puzzle with the most loaves fits at any height" {
  Records.is_failing = each(false, true)  // The warning takes a row.
  var player = Player.new((76, each(20..=40)))
  frame = player.press("p")
  expect whole_loaves(frame) == 34
  expect rows_of(frame).has("Each worker is owed 34/35 of a loaf.")
}

test "the player's bar shows the share on the screen, and the selected size" {
  var player = Player.new()
  rows = rows_of(player.press("n4\r14"))
  title_row = rows.find("Your share: 1/4 1 piece") else panic("it's missing")

  // Of 11/28 in 76 cells, 1/4 is 48 and 1/14 is 14.
  expect rows[title_row + 1] == "▏ 1/4 ▒▒▒▒ 1/14? ▒▒▒{"░".repeat(14)}"
}

test "a window that's too small says so, and the game waits" {
  var player = Player.new(each((75, 24), (80, 19)))
  expect player.press("4\r").text().contains("at least 76 by 20")
  player.session.resize((76, 20))
  expect player.shows("is owed 9/20")
}

test "a screen of any size can be drawn" (columns: u8, rows: u8) {
  set_time_limit(120s)
  var player = Player.new((Int(columns), Int(rows)))
  _ = player.press("3\r9\rh")
  _ = player.press("?")
  _ = player.press("\rm")
}

test "a win earns three stars, less one for each hint, but never none" {
  expect game_after("4\r5\r").stars() == 3
  expect game_after("h\r5\r").stars() == 2
  expect game_after("h\rh\r").stars() == 1
  expect game_after("3\rh⌫h\rh\r").stars() == 1
  expect game_after("5\r6\r12\r").stars() == 0
}

test "hearing the same hint again is free, but starting over doesn't refund it" {
  expect game_after("hhh\r5\r").stars() == 2
  expect game_after("hr4\r5\r").stars() == 2
  expect screen_after("hr").contains("Worth 2 stars")
}

test "stars are earned once, and kept" {
  expect game_after("4\r5\r⌫\r").stars() == 3
  expect game_after("4\r5\rrh\rh\r").stars() == 3
  expect screen_after("h\r5\rr").contains("Solved ★★☆")
}

test "each level keeps its pieces while the player is away" {
  expect screen_after("4\rn").contains("Share 11 loaves among 28 farmers")
  expect game_after("4\rn").share().pieces.is_empty()
  expect game_after("4\rn7\rp").share().pieces == [4]
  expect game_after("p").level == 23 and game_after("pn").level == 0
}

test "three wins make a pupil an apprentice" {
  expect screen_after("4\r5\rn4\r7\rn").contains("Pupil · ★ 6")
  expect screen_after("4\r5\rn4\r7\rn5\r8\r").contains("Apprentice · ★ 9")
}

test "every level fits the smallest window, and can be won there by hints" {
  var player = Player.new((least_columns, least_rows))
  _ = player.press("n".repeat(each(0..24)))
  while player.game.share().standing() is not :won {
    expect not player.press("h").text().contains("…")
    expect not player.press("\r").text().contains("…")
  }
}

test "the workers cheer only for a win, and keep moving" {
  expect not screen_after("5\r6\r12\r").contains("Y  Y")
  var player = Player.new()
  first = player.press("4\r5\r").text()
  player.session.advance(cheering_beat)
  expect first.contains("Y  Y") and player.frame().text() != first
}

test "the map shows every puzzle, its stars, what's begun and the cursor" {
  var player = Player.new(each((76, 20), (80, 24), (121, 40)))
  Records.is_failing = each(false, true)
  frame = player.press("4\r5\rnh{each("m", "M")}")
  tablets = tablets_in(frame)
  expect tablets[..4]
    == ["1 2 3 4 5 6", "9/20 ► 11/28 13/40 13/42 14/45 5/21", "★★★ ☆☆☆ ☆☆☆ ☆☆☆ ☆☆☆ ☆☆☆", "begun"]
  expect tablets[12..14] == ["19 20 21 22 23 24", "22/45 31/72 27/55 33/70 32/35 34/35"]

  screen = frame.text()
  expect screen.contains("The Village  ╰───────╯ ╚ begun ╝") and screen.count("begun") == 1
  expect ["The River", "The Temple", "The Pyramid"].all(place => screen.contains(place))
  expect rows_of(frame)[0] == "Abcdefghijkl's map · 1 of 24 solved Pupil · ★ 3"
  expect screen.contains("Not saved") == Records.is_failing and not screen.contains("…")
}

test "each row of the map is one place" {
  (one, other) = (each(0..24), each(0..24))
  expect (levels.all[one].place == levels.all[other].place) == (one / 6 == other / 6)
}

test "a puzzle is begun only while it's unsolved, and has pieces or a paid hint" {
  expect screen_after(each("4\rm", "hm", "4\rhrm", "5\r6\r12\rm")).contains("begun")
  expect not screen_after(each("4m", "\rm", "4\rum", "h\r5\rm", "4\r5\rum")).contains("begun")
}

test "M or Escape leaves the map, with the same size chosen" {
  expect game_after("n4\r9m{each("m", "M", "⎋")}") == game_after("n4\r9")
}

test "the key line and the rules mention the map, in the smallest window" {
  var player = Player.new((least_columns, least_rows))
  expect rows_of(player.frame()).last()
    == "←→ size Enter hand out Backspace take back H hint N next M map ? help"
  expect rows_of(player.press("?")).has("M see all the puzzles on a map")
}

test "the game opens on the rules, which fit the smallest window" {
  var player = Player.on_welcome_page((least_columns, least_rows))
  is_saved = each(true, false)
  player.game.note_save(has_worked: is_saved)
  rules = player.frame().text()
  expect rules.contains("Not saved") != is_saved and rules.contains("Press Enter to play.")
  expect rules.contains("No size may be used twice") and not rules.contains("…")
  expect player.press("\r").text().contains("is owed 9/20") and player.game.notice is none
}

test "? shows the rules again, and the share is still there afterwards" {
  expect screen_after("4\r?").contains("No size may be used twice")
  expect screen_after("4\r?\r").contains("still short by 1/5")
}

test "solving every level leads to the finale, once" {
  var player = Player.new()
  for level in 0..24 {
    expect player.game.page == :puzzle and player.game.level == level
    while player.game.share().standing() is not :won { _ = player.press("h\r") }
    _ = player.press("n")
  }

  finale = player.frame().text()
  expect finale.contains("Royal Scribe") and finale.contains("24 of 72 stars")
  expect player.press("\rn").text().contains("Puzzle 1 of 24")
}

test "whatever is pressed, the screen says exactly what's missing" (actions: List<game.Action>) {
  var player = Player.new()
  for action in actions {
    player.game.act(action, 0s)
    if player.game.page is not :puzzle { continue }

    // This works in ordinary fractions, and not in specks.
    share = copy player.game.share()
    var top = share.puzzle.loaves, bottom = share.puzzle.workers
    for piece in share.pieces {
      (top, bottom) = (top * piece - bottom, bottom * piece)
      common = top.gcd(bottom)
      (top, bottom) = (top / common, bottom / common)
    }

    screen = player.frame().text()
    expect top >= 0 and screen.contains(" {top}/{bottom} of a loaf") == (top > 0)
    expect screen.contains("You beat")
      == (top == 0 and share.pieces.size < share.puzzle.greedy.size)
  }
}

test "the rank and the stars are right at every step of a whole game" {
  var pair = Pair {}
  for level in 0..24 {
    if level == 23 { pair.set_saving_fails(true) }
    pair.press(["", "h", "h\rh", "24\r23\rhuhuh"][level % 4])
    pair.win()
    pair.press("hn")
  }

  expect pair.model.page is :finale
  pair.press("qq\r")
  expect pair.model.page is :finale
  (is_failing, typed) = each((false, "q"), (false, "yq"), (true, "\rnnq\rqqy"))
  pair.set_saving_fails(is_failing)
  pair.press(typed)
  expect pair.model.has_quit
  pair.restart()
  pair.press("n")
}

test "R clears the puzzle on the screen, and no other" {
  var pair = Pair {}
  pair.press("4\rn7\rn8\rprpnn")
  expect pair.player.game.rounds[..3].map(played => played.share.pieces) == [[4], [], [8]]
}

test "the size that's named is the one that went back" {
  expect screen_after("5\r6\r12\r6u").contains("You took back 1/6.")
  expect screen_after("5\r6\r12\r9u").contains("You took back 1/12.")
}

test "a digit from before the question about quitting doesn't join one after it" {
  var pair = Pair.with_unsaved_win()
  pair.press("1q\r2")
  expect pair.player.game.selected == 2
}

test "any two digits, with any pause between them, choose what the plain model does" {
  set_time_limit(120s)
  var pair = Pair {}
  pair.wait(3s)  // It's the time since the first digit that counts, and not since the start.
  pair.press("{each(0..=9)}")
  pair.wait(each(0s, 1500ms, 1501ms, 24h))
  pair.press("{each(0..=9)}4")  // The 4 shows whether the second digit began a new number.
}

test "the map's cursor stops at the edges, and only Enter leaves the puzzle behind" {
  var pair = Pair {}
  pair.press("4\r5\rnhm↑←←")
  on_first = pair.player.game
  pair.press("ruh5")
  expect on_first.page == :map(0) and pair.player.game == on_first
  pair.press("↓↓→→\r")
  expect pair.shows("Puzzle 15 of") and pair.shows("Each worker is owed 7/45")
  pair.press("9m↓↓")
  expect pair.player.game.page == :map(20)
  pair.press("⎋\r")
  expect pair.player.game.level == 14 and pair.has_row("Your share: 1/9 1 piece")
  expect pair.has_row("Each worker is still short by 2/45 of a loaf.")
}

test "every key does on the map what the plain model does" {
  set_time_limit(120s)
  var pair = Pair {}
  pair.press("7\r9m{each("", "↓→", "↓↓↓→→→→→")}")
  typed = each(every_key)
  if each(true, false) { pair.press_in_small_window(typed) } else { pair.press(typed) }
  pair.press("\r")
}

test "other keys do nothing on the map" {
  // Backspace, Ctrl-H, Delete, Tab, Alt-M, Shift-Down and a pasted M.
  key = each("⌫", "\x08", "\x1b[3~", "\t", "\x1bm", "\x1b[1;2B", "\x1b[200~m\x1b[201~")
  expect game_after("5\rm{key}") == game_after("5\rm")
}

test "a share of many small pieces still says exactly what's missing" {
  var pair = Pair {}
  pair.press("p")
  for size in reverse 2..=24 { pair.press("{size}\r") }
  expect pair.model.pieces().size == 15
}

test "N and P go round just the puzzles that the row's sizes can win" {
  set_time_limit(120s)
  var pair = Pair.with_row_end(each(10..=24))
  pair.press("{each("n", "p").repeat(24)}m")
}

test "with twelfths, nine puzzles are open" {
  var pair = Pair.with_row_end(12)
  for number in [2, 3, 4, 5, 7, 8, 9, 10, 1] {
    pair.press("n")
    expect pair.player.game.level + 1 == number
  }
}

test "the map marks a closed puzzle, says why, and won't go there" {
  var pair = Pair.with_row_end(12)
  pair.press("m→→→→→\r ")
  frame = pair.player.frame()
  expect pair.player.game.page == :map(5) and tablets_in(frame)[0] == "1 2 3 4 5 6 ×"
  expect rows_of(frame).last()
    == "←↑↓→ move × needs a piece smaller than 1/12 M or Esc go back Q quit"
  pair.press("←")
  expect pair.shows("Enter or Space go there")
  pair.press("\r")
  expect pair.player.game.level == 4
}

test "a scribe who left off in a closed puzzle starts in the next open one, and loses nothing" {
  (left_at, starts_at) = each((5, 6), (23, 0))
  var pair = Pair {}
  pair.press("{"n".repeat(left_at)}h")
  pair.win()
  before = pair.player.game.rounds
  pair.restart(smallest: 12)
  expect pair.player.game.level == starts_at and pair.player.game.stars() == 2
  pair.restart()
  expect pair.player.game.level == left_at

  pair.restart(smallest: 12)
  pair.press("nm")
  pair.restart()
  expect pair.player.game.level == starts_at + 1 and pair.player.game.rounds == before
}

test "solving every open puzzle doesn't earn the finale" {
  var pair = Pair.with_row_end(10)
  for _ in 0..9 {
    pair.win()
    pair.press("n")
  }

  game = pair.player.game
  expect game.page is :puzzle and game.level == 0 and game.stars() == 27
}

const all_solved = "Every puzzle for these sizes is solved. Smaller pieces open more."

test "with twelfths, the ninth win says that every puzzle for these sizes is solved" {
  var pair = Pair.with_row_end(12)
  for _ in 0..8 {
    pair.win()
    expect pair.shows("Press N to go on") and not pair.shows(all_solved)
    pair.press("n")
  }

  for (typed, title) in [("2\r7\r10\r", "Puzzle 10 of"), ("n", "Puzzle 1 of")] {
    pair.press(typed)
    expect pair.shows(title) and pair.shows("You beat the greedy method")
    expect pair.shows(all_solved) and not pair.shows("Press N to go on")
  }

  pair.restart()
  expect pair.shows("Puzzle 1 of") and pair.shows("Press N to go on") and not pair.shows(all_solved)
}

test "any shorter row says when it's finished, beside any notice, but only of a winning share" {
  set_time_limit(120s)
  var pair = Pair.with_row_end(each(10..=23))
  pair.set_saving_fails(true)  // The warning takes a row.
  pair.win_every_open_puzzle()
  for typed in ["p", "h", "\r"] {
    pair.press(typed)
    expect pair.shows(all_solved)
  }

  pair.press("u")
  expect not pair.shows(all_solved)
}

test "smaller pieces aren't promised to open more once all 24 are solved" {
  var pair = Pair {}
  pair.win_every_open_puzzle()
  pair.restart(smallest: 12)
  expect pair.shows("Press N to go on") and not pair.shows(all_solved)
}

test "typing the greedy method's crumb says where the sizes stop" {
  (smallest, refusal) = each((24, "1/18 is too big by 1/20."), (12, "1/8 is too big by 43/360."))
  var pair = Pair.with_row_end(smallest)
  pair.press("3\r9\r180\r")
  expect pair.player.game.share().pieces == [3, 9] and pair.shows("short by 1/180 of")
  expect pair.shows(refusal) and pair.shows("The sizes stop at 1/{smallest}.")
}

test "other refusals don't say where the sizes stop" {
  (typed, refusal) = each(
    ("2\r", "Not enough bread! 1/2 is too big by 1/20."),
    ("3\r9\r\r", "already used 1/9"),
    ("5\r6\r11\r", "too big by 1/132."),   // It's short by just the smallest piece.
    ("5\r6\r12\r9\r", "too big by 1/9."),  // It isn't short at all.
    ("4\r5\r9\r", "too big by 1/9."),
  )
  var pair = Pair.with_row_end(each(12, 24))
  pair.press(typed)
  expect pair.shows(refusal) and not pair.shows("sizes stop")
}

test "a long refusal, the row's end and the most loaves all fit at any height" {
  Records.is_failing = true  // The warning takes a row.
  var player = Player.new((76, each(20..=40)))
  _ = player.press("p{List.filled_by(23, at => "{24 - at}\r").join("")}")
  frame = player.press("9\r")
  expect rows_of(frame).has("The sizes stop at 1/24.") and loaves_in(frame) == 34
  expect rows_of(frame).any(row => row.starts_with("Not enough bread!") and row.ends_with("."))
}

test "the right arrow stops at the end of any row" {
  smallest = each(10..=24)
  var pair = Pair.with_row_end(smallest)
  pair.press("→".repeat(smallest))
  expect pair.player.game.selected == smallest
}

test "two digits join only if they make a size in the row" {
  (smallest, typed, size) = each(
    (12, "12", 12),
    (12, "13", 3),
    (12, "20", 2),
    (12, "212", 12),
    (10, "10", 10),
    (10, "11", 10),
    (10, "12", 2),
    (20, "20", 20),
    (20, "21", 10),
    (23, "24", 4),
  )
  var pair = Pair.with_row_end(smallest)
  pair.press(typed)
  expect pair.player.game.selected == size
}

test "with fifteenths in the smallest window, 1 and 5 join, but 1 and 6 don't" {
  var pair = Pair.with_row_end(15)
  pair.press("15\r")
  expect pair.model.pieces() == [15] and pair.shows("short by 23/60 of")
  pair.press("16\r")
  expect pair.model.pieces() == [15, 6]
  expect pair.shows("short by 13/60 of")
}

test "a piece from beyond the row can be taken back, but not handed out again" {
  var pair = Pair.back_after("5\r17\r", smallest: 12)
  expect pair.player.game.share().pieces == [5, 17]
  pair.press("9u\r")
  expect pair.player.game.share().pieces == [5, 9]
}

test "Backspace follows a hint about a piece beyond the row, while that hint shows" {
  (typed, kept) = each(("hu", 5), ("5hu", 5), ("h/u", 5), ("h→u", 17))
  var pair = Pair.back_after("17\r5\r", smallest: 12)
  pair.press(typed)
  expect pair.player.game.share().pieces == [kept]
}

test "a hint never suggests a size beyond the row, but builds on one that's cut" {
  // 31/72 is 1/3 + 1/18 + 1/24 or 1/4 + 1/8 + 1/18.
  var pair = Pair.back_after("ppppp3\r24\r", smallest: 18)
  pair.press("h\r")
  expect pair.player.game.share().pieces == [3, 24, 18] and pair.player.game.stars() == 2
  pair.press("uuh")
  expect pair.player.game.notice == :hinted(:take_back(3))
}

test "every open puzzle can be won by its hints, with any row" {
  set_time_limit(120s)
  var pair = Pair.with_row_end(each(10..=24))
  while not pair.player.game.round().is_solved() {
    while not pair.player.game.round().is_solved() { pair.press("h\r") }
    pair.press("n")
  }

  game = pair.player.game
  for at, played in game.rounds { expect played.is_solved() == game.is_open(at) }
}

type Cut = List<bread.Piece> where it.size <= 5

test "doing as the hints say wins, whatever was cut with a longer row" (
  level: u8,
  cut: Cut,
  row_end: bread.Smallest,
) {
  set_time_limit(120s)
  (row, column) = (level / 6 % 4, level % 6)
  typed = "m{"↓".repeat(row)}{"→".repeat(column)}\r{cut.map(size => "{size}\r").join("")}"
  puzzle = levels.all[row * 6 + column].puzzle
  var pair = Pair.back_after(typed, smallest: max(row_end, puzzle.smallest_needed))
  for _ in 0..cut.size + puzzle.greedy.size { pair.obey_hint() }
  expect pair.player.game.share().standing() is :won
}

fn key_chosen_by(choice: u8) -> Text { every_key[choice % every_key.size] }

test "every key does to the question about quitting what the plain model does" {
  set_time_limit(120s)
  var pair = Pair.with_unsaved_win()
  pair.press(each("", "m↓"))
  typed = "q{each(every_key)}{each("q", "y", "u")}"
  if each(true, false) { pair.press_in_small_window(typed) } else { pair.press(typed) }
}

// Single keys seldom get far, so some moves are several of them.
type Move =
  | key(u8)
  | hand_out(bread.Piece)
  | take_back(bread.Piece)
  | obey_hint
  | win
  | next
  | wait(tenths_of_a_second: u8)
  | type_slowly(bread.Piece, tenths_of_a_second: u8)
  | in_small_window(u8, u8)
  | set_saving_fails(Bool)
  | delete_record
  | quit
  | restart
  | restart_with(bread.Smallest)
  | on_map(u8, u8, u8)

type Moves = List<Move> where it.size <= 25

test "whatever is played, the screen agrees with the plain model" (
  start: u8,
  is_failing_at_first: Bool,
  moves: Moves,
) {
  set_time_limit(120s)
  var pair = Pair {}
  pair.set_saving_fails(is_failing_at_first)
  pair.press(if start % 24 < 12 { "n".repeat(start % 24) } else { "p".repeat(24 - start % 24) })
  for move in moves {
    match move {
      :key(choice) => pair.press(key_chosen_by(choice))
      :hand_out(size) => pair.press("{size}\r")
      :take_back(size) => pair.press("{size}u")
      :obey_hint => pair.obey_hint()
      :win => pair.win()
      :next => pair.press("n")
      :in_small_window(first, second) =>
        pair.press_in_small_window(key_chosen_by(first) + key_chosen_by(second))
      :set_saving_fails(is_failing) => pair.set_saving_fails(is_failing)
      :on_map(first, second, third) => pair.press(
        "m{["←", "→", "↑", "↓"][first % 4]}{key_chosen_by(second)}{key_chosen_by(third)}"
      )
      :delete_record => pair.delete_record()
      :quit => pair.press("q")
      :restart => pair.restart()
      :restart_with(smallest) => pair.restart(smallest)
      :wait(tenths) => pair.wait(100ms * tenths)
      :type_slowly(size, tenths) => for digit in "{size}".chars {
        pair.press("{digit}")
        pair.wait(100ms * tenths)
      }
    }
  }
}

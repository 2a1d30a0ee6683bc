// What the map shows, and what each key does there.
import ./player {
  FakeRecords, Pair, Player, every_key, rows_of, screen_after, sitting_after, tablets_in,
}
import ./saving { Records }

with Records = FakeRecords {}

test "the map shows every puzzle, its stars, what's begun and the cursor" {
  var player = Player.new(each((76, 20), (80, 24), (121, 40)))
  Records.is_failing = each(false, true)
  frame = player.press("4\r5\rnh{each("m", "M")}")
  tablets = tablets_in(frame)
  expect tablets[..4]
    == ["1 2 3 4 5 6", "9/20 ► 11/28 13/40 13/42 14/45 5/21", "★★★ ☆☆☆ ☆☆☆ ☆☆☆ ☆☆☆ ☆☆☆", "begun"]
  expect tablets[12..14] == ["19 20 21 22 23 24", "22/45 31/72 27/55 33/70 32/35 34/35"]

  screen = frame.text()
  expect screen.contains("The Village  ╰───────╯ ╚ begun ╝") and screen.count("begun") == 1
  expect ["The River", "The Temple", "The Pyramid"].all(place => screen.contains(place))
  expect rows_of(frame)[0] == "Abcdefghijkl's map · 1 of 24 solved Pupil · ★ 3"
  expect screen.contains("Not saved") == Records.is_failing and not screen.contains("…")
}

test "each row of the map is one place" {
  (one, other) = (each(0..24), each(0..24))
  expect (levels.all[one].place == levels.all[other].place) == (one / 6 == other / 6)
}

test "a puzzle is begun only while it's unsolved, and has pieces or a paid hint" {
  expect screen_after(each("4\rm", "hm", "4\rhrm", "5\r6\r12\rm")).contains("begun")
  expect not screen_after(each("4m", "\rm", "4\rum", "h\r5\rm", "4\r5\rum")).contains("begun")
}

test "the key line and the rules mention the map, in the smallest window" {
  var player = Player.new((76, 20))
  expect rows_of(player.frame()).last()
    == "←→ size Enter hand out Backspace take back H hint N next M map ? help"
  expect rows_of(player.press("?")).has("M see all the puzzles on a map")
}

test "M or Escape leaves the map, with the same size chosen" {
  expect sitting_after("n4\r9m{each("m", "M", "⎋")}") == sitting_after("n4\r9")
}

test "the map's cursor stops at the edges, and only Enter leaves the puzzle behind" {
  var pair = Pair.new()
  pair.press("4\r5\rnhm↑←←")
  on_first = pair.player.sitting
  pair.press("ruh5")
  expect on_first.game.page == :map(0) and pair.player.sitting == on_first
  pair.press("↓↓→→\r")
  expect pair.shows("Puzzle 15 of") and pair.shows("Each worker is owed 7/45")
  pair.press("9m↓↓")
  expect pair.game().page == :map(20)
  pair.press("⎋\r")
  expect pair.game().level == 14 and pair.has_row("Your share: 1/9 1 piece")
  expect pair.has_row("Each worker is still short by 2/45 of a loaf.")
}

test "every key does on the map what the plain model does" {
  set_time_limit(120s)
  var pair = Pair.new()
  pair.press("7\r9m{each("", "↓→", "↓↓↓→→→→→")}")
  typed = each(every_key)
  if each(true, false) { pair.press_in_small_window(typed) } else { pair.press(typed) }
  pair.press("\r")
}

test "other keys do nothing on the map" {
  // Backspace, Ctrl-H, Delete, Tab, Alt-M, Shift-Down and a pasted M.
  key = each("⌫", "\x08", "\x1b[3~", "\t", "\x1bm", "\x1b[1;2B", "\x1b[200~m\x1b[201~")
  expect sitting_after("5\rm{key}") == sitting_after("5\rm")
}

// "Not saved", and what Q does. src/sittings.tests tries them with a disk.
import ./player { FakeRecords, Pair, Player, every_key, game_after }

with Records = FakeRecords {}

// When the game saves, and when Q quits at once

test "the puzzle says Not saved from when a save fails until one works" {
  var player = Player.new((76, 20))
  expect not player.press("4\r").text().contains("Not saved")
  Records.is_failing = true
  expect player.press("5\r").text().contains("Not saved") and player.game().stars() == 3
  Records.is_failing = false
  expect player.press("→\r").text().contains("Not saved")  // That piece is refused.
  expect not player.press(each("n", "p", "u", "r", "h")).text().contains("Not saved")
  expect Records.kept == player.game().record()
}

test "Q quits" {
  var player = Player.new()
  _ = player.press(each("q", "Q"))
  expect player.session.has_quit()
}

test "Q quits at once if the stars are saved, even if the pieces aren't" {
  var player = Player.new()
  _ = player.press("4\r5\r")
  Records.is_failing = each(false, true)
  _ = player.press("n4\rq")
  expect player.session.has_quit()
}

test "Q tries to save again, even while its question shows" {
  Records.is_failing = true
  var player = Player.new()
  _ = player.press(each("4\r5\r", "4\r5\rq", "h"))
  Records.is_failing = false
  _ = player.press("q")
  expect player.session.has_quit() and Records.kept == player.game().record()
}

test "Q writes nothing when there's nothing to put right" {
  var pair = Pair.new()
  pair.press(each("", "4\r5\r", "p"))
  if each(true, false) { pair.restart(row_end: 12) }  // This moves on from puzzle 24.
  saves = Records.save.calls.size
  pair.press("q")
  expect pair.model.has_quit and Records.save.calls.size == saves
}

test "Q leaves alone a record that came late, if nothing was played" {
  theirs = game_after("3\r").record()
  var player = Player.on_welcome_page((80, 24), can_save: false)
  _ = player.press("\r")
  Records.kept = theirs
  _ = player.press("q")
  expect player.session.has_quit() and Records.kept == theirs
}

test "Q stops asking once the record is put back, and needn't write it" {
  var player = Player.new()
  _ = player.press("4\r5\r")
  whole = replace(edit Records.kept, none)
  Records.is_failing = true
  expect player.press("q").text().contains("Your 3 stars won't be kept")
  Records.kept = whole
  saves = Records.save.calls.size
  _ = player.press("q")
  expect player.session.has_quit() and Records.save.calls.size == saves
}

test "stars that Q found to be lost stay lost when the folder goes out of reach" {
  var player = Player.new()
  _ = player.press("4\r5\r")
  Records.kept = none
  Records.save.answer_next(:failed)
  Records.save.answer_next(:out_of_reach)
  expect player.press("qq").text().contains("Your 3 stars") and not player.session.has_quit()
}

// The question about quitting

test "Q asks first if there are stars to lose" {
  var player = Player.with_unsaved_win()
  expect player.press("q").text().contains("Your 3 stars won't be kept")
  expect player.press("\r").text().contains("You beat") and not player.session.has_quit()
  _ = player.press(each("qy", "QY"))
  expect player.session.has_quit()
}

test "the question says why the stars are at risk, in the smallest window" {
  var pair = Pair.new()
  pair.press("4\r5\r")
  pair.set_saving_fails(true)
  pair.press("n4\r7\rq")
  expect pair.has_row("That's what you've won since the game was last able to save.")
  pair.delete_record()
  pair.press("q")
  expect pair.has_row("Your record is gone, damaged or changed, and the game couldn't save.")
}

test "holding Q down doesn't answer its own question" {
  var player = Player.with_unsaved_win()
  screen = player.press("q".repeat(30)).text()
  expect not player.session.has_quit() and screen.contains("Your 3 stars won't be kept")
}

test "Y answers the question, N withdraws it, and Y does nothing at other times" {
  var player = Player.with_unsaved_win()
  won = player.frame().text()
  expect player.press("y").text() == won and not player.session.has_quit()
  expect player.press("q".repeat(30)).text().contains("Press Y to quit, or Enter to keep playing.")
  expect player.press("n").text() == won and not player.session.has_quit()
  expect won.contains("Puzzle 1 of 24 · Solved ★★★") and won.contains("1/4 + 1/5")
  _ = player.press("qy")
  expect player.session.has_quit()
}

test "withdrawing the question returns to the rules, if Q was pressed there" {
  var pair = Pair.with_unsaved_win()
  pair.press("?q\r")
  expect pair.shows("No size may be used twice")
}

test "other keys leave the question showing" {
  // A letter, Up, Escape, Ctrl-Y, Alt-Y and a pasted Y.
  key = each("x", "↑", "⎋", "\x19", "\x1by", "\x1b[200~y\x1b[201~")
  var player = Player.with_unsaved_win()
  player.session.resize(each((80, 24), (60, 15)))
  _ = player.press("q{key}")
  expect player.sitting.is_leaving and not player.session.has_quit()
}

test "a digit from before the question about quitting doesn't join one after it" {
  var pair = Pair.with_unsaved_win()
  pair.press("1q\r2")
  expect pair.game().selected == 2
}

test "every key does to the question about quitting what the plain model does" {
  set_time_limit(120s)
  var pair = Pair.with_unsaved_win()
  pair.press(each("", "m↓"))
  typed = "q{each(every_key)}{each("q", "y", "u")}"
  if each(true, false) { pair.press_in_small_window(typed) } else { pair.press(typed) }
}

// Q in a window that's too small

test "Q quits in a window that's too small" {
  var player = Player.new((20, 5))
  _ = player.press("q")
  expect player.session.has_quit()
}

test "Q asks first in a window that's too small, if there are stars to lose" {
  var player = Player.with_unsaved_win()
  player.session.resize(each((40, 10), (75, 24), (80, 19), (20, 5)))
  expect player.press(each("q", "Q")).text().words().list().join(" ")
    == "Press Y to quit and lose your 3 stars, or Enter to keep playing."
  expect not player.session.has_quit()
  _ = player.press("y")
  expect player.session.has_quit()
}

test "in a window that's too small, Y quits only while the question shows" {
  var player = Player.with_unsaved_win()
  player.session.resize((60, 15))
  question = player.press("q").text()
  expect question.contains("lose your 3 stars")
  request = player.press("\r").text()
  expect request.contains("Please make the window at least 76 by 20")
  expect player.press("y").text() == request and not player.session.has_quit()
  expect player.press("q\r").text() == request
  expect player.press("q").text() == question and not player.session.has_quit()
  expect player.press("qq").text() == question and not player.session.has_quit()
  _ = player.press("Y")
  expect player.session.has_quit()
}

test "a player who was asked in a small window can make it bigger and keep playing" {
  var player = Player.with_unsaved_win()
  player.session.resize((40, 10))
  _ = player.press("q")
  player.session.resize((80, 24))
  expect player.shows("LEAVING ALREADY?")
  expect player.press("\r").text().contains("Solved ★★★") and not player.session.has_quit()
}

test "in a window of any size, Q keeps asking, Enter withdraws the question and Y answers it" (
  columns: u8,
  rows: u8,
) {
  set_time_limit(120s)
  var player = Player.with_unsaved_win()
  won = player.sitting
  player.session.resize((Int(columns), Int(rows)))
  _ = player.press("qQq")
  expect player.sitting.is_leaving and not player.session.has_quit()
  _ = player.press("\ry")
  expect player.sitting == won and not player.session.has_quit()
  _ = player.press("qy")
  expect player.session.has_quit()
}

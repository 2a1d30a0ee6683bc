// Stars, ranks and the finale.
import ./player { FakeRecords, Pair, Player, game_after, screen_after }
import ./saving { Records }

with Records = FakeRecords {}

test "a win earns three stars, less one for each hint, but never none" {
  expect game_after("4\r5\r").stars() == 3
  expect game_after("h\r5\r").stars() == 2
  expect game_after("h\rh\r").stars() == 1
  expect game_after("3\rh⌫h\rh\r").stars() == 1
  expect game_after("5\r6\r12\r").stars() == 0
}

test "hearing the same hint again is free, but starting over doesn't refund it" {
  expect game_after("hhh\r5\r").stars() == 2
  expect game_after("hr4\r5\r").stars() == 2
  expect screen_after("hr").contains("Worth 2 stars")
}

test "stars are earned once, and kept" {
  expect game_after("4\r5\r⌫\r").stars() == 3
  expect game_after("4\r5\rrh\rh\r").stars() == 3
  expect screen_after("h\r5\rr").contains("Solved ★★☆")
}

test "each level keeps its pieces while the player is away" {
  expect screen_after("4\rn").contains("Share 11 loaves among 28 farmers")
  expect game_after("4\rn").share().pieces.is_empty()
  expect game_after("4\rn7\rp").share().pieces == [4]
  expect game_after("p").level == 23 and game_after("pn").level == 0
}

test "three wins make a pupil an apprentice" {
  expect screen_after("4\r5\rn4\r7\rn").contains("Pupil · ★ 6")
  expect screen_after("4\r5\rn4\r7\rn5\r8\r").contains("Apprentice · ★ 9")
}

test "solving every level leads to the finale, once" {
  var player = Player.new()
  for level in 0..24 {
    expect player.game().page == :puzzle and player.game().level == level
    while player.game().share().standing() is not :won { _ = player.press("h\r") }
    _ = player.press("n")
  }

  finale = player.frame().text()
  expect finale.contains("Royal Scribe") and finale.contains("24 of 72 stars")
  expect player.press("\rn").text().contains("Puzzle 1 of 24")
}

test "the rank and the stars are right at every step of a whole game" {
  var pair = Pair.new()
  for level in 0..24 {
    if level == 23 { pair.set_saving_fails(true) }
    pair.press(["", "h", "h\rh", "24\r23\rhuhuh"][level % 4])
    pair.win()
    pair.press("hn")
  }

  expect pair.model.page is :finale
  pair.press("qq\r")
  expect pair.model.page is :finale
  (is_failing, typed) = each((false, "q"), (false, "yq"), (true, "\rnnq\rqqy"))
  pair.set_saving_fails(is_failing)
  pair.press(typed)
  expect pair.model.has_quit
  pair.restart()
  pair.press("n")
}

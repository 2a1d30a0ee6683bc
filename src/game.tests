import ./helpers { played }
import ./hint { Hint }
import ./round { Progress }

// A record in which only puzzle 1, which is 9/20, has been touched.
fn record_of(stars: round.Stars, pieces: [Piece], hints: [Hint]) -> Record {
  var record = played([]).record()
  record.puzzles[0] = Progress { stars, pieces, hints }
  record
}

test "a game comes back as it was left, on the rules page with a half chosen" (
  actions: List<Action>,
) {
  set_time_limit(120s)
  left = played(actions)
  back = Game.restore("AMIRA", left.record()) else panic("it was refused")
  expect back.rounds == left.rounds and back.level == left.level and back.name == "AMIRA"
  expect back.page is :welcome and back.selected == 2 and back.notice is none
}

test "a record that play could have made is accepted" {
  record = each(
    record_of(0, [9, 6], []),
    record_of(0, [5, 6, 12], [:take_back(6)]),
    record_of(3, [], []),
    record_of(3, [5, 4], [:already_won, :give(4), :give(5)]),
    record_of(2, [4, 5], [:give(4), :already_won]),
    record_of(1, [4, 5], [:take_back(3), :give(4), :give(5)]),
  )
  expect Game.restore("Amira", record)?.record() == record
}

test "a puzzle's record that breaks a rule is refused" {
  record = each(
    record_of(0, [5, 5], []),              // A size is used twice.
    record_of(0, [3, 4], []),              // There isn't that much bread.
    record_of(0, [4, 5], []),              // A win has no stars.
    record_of(2, [4, 5], []),              // A star is missing, though no hint was given.
    record_of(2, [4, 5], [:already_won]),  // That hint came after the win.
    record_of(0, [], [:already_won]),
    record_of(0, [], [:give(4), :give(4)]),
    record_of(0, [], [:give(3)]),  // No win has a third.
    record_of(0, [], [:give(2)]),
    record_of(0, [], [:take_back(2)]),  // A half can't be handed out.
  )
  expect Game.restore("Amira", record) is none
}

test "a record with the wrong puzzles, or a finale that wasn't earned, is refused" {
  fair = record_of(3, [4, 5], [])
  record = each(
    Record { ..fair, puzzles: fair.puzzles[..23] },
    Record { ..fair, puzzles: fair.puzzles + fair.puzzles[23..] },
    Record { ..fair, level: 24 },
    Record { ..fair, has_seen_finale: true },
  )
  expect Game.restore("Amira", record) is none
}

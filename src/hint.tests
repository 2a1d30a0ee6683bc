import ./helpers { share_of }

test "a hint carries on from the pieces that are cut" {
  expect advise(share_of(9, 20, []), 24) == :give(4)
  expect advise(share_of(9, 20, [5]), 24) == :give(4)
  expect advise(share_of(9, 20, [4]), 24) == :give(5)
  expect advise(share_of(9, 20, [4, 5]), 24) == :already_won
}

test "where there are two ways to win, a hint follows the one that the player began" {
  expect advise(share_of(31, 72, [18, 3]), 24) == :give(24)
  expect advise(share_of(31, 72, [18, 8]), 24) == :give(4)
}

test "a hint can build a win around a small piece" {
  // 1/5 + 1/8 + 1/10 + 1/16 and 1/3 + 1/16 + 1/20 + 1/24 both beat five pieces.
  expect advise(share_of(39, 80, [24]), 24) == :give(3)
  expect advise(share_of(39, 80, [10]), 24) == :give(5)
}

test "the piece that has to go back needn't be the last" {
  expect advise(share_of(9, 20, [3]), 24) == :take_back(3)
  expect advise(share_of(19, 20, [7, 2, 4]), 24) == :take_back(7)
  expect advise(share_of(19, 20, [2, 7, 4]), 24) == :take_back(7)
}

test "pieces from two different wins can't both stay" {
  expect advise(share_of(31, 72, [24, 8]), 24) == :take_back(8)
}

test "a share that could be made exact, but not in few enough pieces, has to go back" {
  expect advise(share_of(9, 20, [5, 6]), 24) == :take_back(6)
  expect advise(share_of(9, 20, [5, 6, 12]), 24) == :take_back(6)
}

test "a hint keeps to the sizes in the row" {
  // 31/72 is 1/3 + 1/18 + 1/24 or 1/4 + 1/8 + 1/18.
  expect advise(share_of(31, 72, []), 24) == :give(3)
  expect advise(share_of(31, 72, []), 23) == :give(4)
  expect advise(share_of(31, 72, [18, 3]), 23) == :take_back(3)
}

test "a piece from beyond the row can stay, and so can those that win with it" {
  expect advise(share_of(31, 72, [24]), 18) == :give(3)
  expect advise(share_of(31, 72, [3, 24]), 18) == :give(18)
  expect advise(share_of(31, 72, [3, 20, 24]), 18) == :take_back(20)
}

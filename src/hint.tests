import ./helpers { share_of }

test "a hint carries on from the pieces that are cut" {
  expect advise(share_of(9, 20, [])) == :give(4)
  expect advise(share_of(9, 20, [5])) == :give(4)
  expect advise(share_of(9, 20, [4])) == :give(5)
  expect advise(share_of(9, 20, [4, 5])) == :already_won
}

test "where there are two ways to win, a hint follows the one that the player began" {
  expect advise(share_of(31, 72, [18, 3])) == :give(24)
  expect advise(share_of(31, 72, [18, 8])) == :give(4)
}

test "a hint can build a win around a small piece" {
  // 1/5 + 1/8 + 1/10 + 1/16 and 1/3 + 1/16 + 1/20 + 1/24 both beat five pieces.
  expect advise(share_of(39, 80, [24])) == :give(3)
  expect advise(share_of(39, 80, [10])) == :give(5)
}

test "the piece that has to go back needn't be the last" {
  expect advise(share_of(9, 20, [3])) == :take_back(3)
  expect advise(share_of(19, 20, [7, 2, 4])) == :take_back(7)
  expect advise(share_of(19, 20, [2, 7, 4])) == :take_back(7)
}

test "pieces from two different wins can't both stay" {
  expect advise(share_of(31, 72, [24, 8])) == :take_back(8)
}

test "a share that could be made exact, but not in few enough pieces, has to go back" {
  expect advise(share_of(9, 20, [5, 6])) == :take_back(6)
  expect advise(share_of(9, 20, [5, 6, 12])) == :take_back(6)
}

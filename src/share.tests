import ./helpers { share_of }

test "a quarter and a fifth win, in either order" {
  expect share_of(9, 20, [4, 5]).standing() == :won
  expect share_of(9, 20, [5, 4]).standing() == :won
}

test "a share that's short by a speck is unfinished" {
  expect share_of(9, 20, [3, 9]).standing() == :short(bread.loaf / 180)
  expect share_of(14, 45, [4, 17]).standing() == :short(bread.loaf / 3060 * 7)
}

test "an exact share in as many pieces as the greedy method doesn't win" {
  expect share_of(9, 20, [4, 12, 15, 20]).standing() == :too_many_pieces
  expect share_of(9, 20, [5, 6, 12]).standing() == :too_many_pieces
}

test "a size can't be used twice, and there has to be bread for it" {
  var share = share_of(9, 20, [5])
  expect share.give(5) fails :already_used
  expect share.give(3) fails :too_big(specks(12))
  expect share.pieces == [5]
}

test "any piece can be taken back, and then used again" {
  var share = share_of(9, 20, [5, 6, 12])
  share.take_back(6)
  expect share.pieces == [5, 12] and share.gap == specks(6)
  share.give(6)
  expect share.gap == 0
}

import ./helpers { share_of }

fn picture(share: Share, size: (Int, Int)) -> Text {
  var frame = Frame.new(size)
  draw(edit frame, share)
  frame.text()
}

test "twenty quarters use up five loaves of the nine" {
  (even, odd, whole) = ("▆▆▅▅▆▆▅▅", "▅▅▆▆▅▅▆▆", "▇▇▇▇▇▇▇▇")
  expect picture(share_of(9, 20, [4]), (8, 9)).lines()
    == [even, odd, even, odd, even, whole, whole, whole, whole]
}

test "loaves that don't fit in one column are set side by side" {
  expect picture(share_of(5, 21, []), (8, 3)).lines() == ["▇▇▇  ▇▇▇", "▇▇▇  ▇▇▇", "▇▇▇"]
}

test "a speck that's left over can be seen, and a finished share leaves nothing" {
  expect picture(share_of(34, 35, [2, 3, 13, 17]), (72, 9)).count("▇") == 1
  expect picture(share_of(34, 35, [2, 3, 14, 15]), (72, 9)).count("▇") == 0
}

test "every loaf is drawn at its full thickness" {
  drawn = picture(share_of(each(26, 34), 35, []), (72, each(7..=40)))
  expect drawn.count("█") % drawn.count("▇") == 0
}

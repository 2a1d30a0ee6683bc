import ./helpers { share_of }
import ./levels

fn picture(share: Share, size: (Int, Int)) -> Text {
  var frame = Frame.new(size)
  draw(edit frame, share)
  frame.text()
}

test "twenty quarters use up five loaves of the nine" {
  (even, odd, whole) = ("▆▆▅▅▆▆▅▅", "▅▅▆▆▅▅▆▆", "▇▇▇▇▇▇▇▇")
  expect picture(share_of(9, 20, [4]), (8, 9)).lines()
    == [even, odd, even, odd, even, whole, whole, whole, whole]
}

test "loaves that don't fit in one column are set side by side" {
  expect picture(share_of(5, 21, []), (8, 3)).lines() == ["▇▇▇  ▇▇▇", "▇▇▇  ▇▇▇", "▇▇▇"]
}

test "a speck that's left over can be seen, and a finished share leaves nothing" {
  expect picture(share_of(34, 35, [2, 3, 13, 17]), (72, 9)).count("▇") == 1
  expect picture(share_of(34, 35, [2, 3, 14, 15]), (72, 9)).count("▇") == 0
}

test "every loaf is drawn, at its full thickness" {
  puzzle = levels.all[each(0..24)].puzzle
  for rows in 7..=40 {
    drawn = picture(Share.new(puzzle), (72, rows))
    expect drawn.words().filter(word => word.starts_with("▇")).size == puzzle.loaves
    expect drawn.count("█") % drawn.count("▇") == 0
  }
}

import ./helpers { share_of }

fn share_bar(share: Share, selected: Piece, width: Int) -> Text {
  var frame = Frame.new((width, 1))
  draw_share(edit frame, share, selected)
  frame.text().trim_end()
}

test "a bar shows the pieces, the selected size and what would still be missing" {
  expect share_bar(share_of(9, 20, [5]), 6, 27) == "▏    1/5    ▒▒ 1/6? ▒▒░░░░░"
}

test "a size that can't be handed out has no preview" {
  expect share_bar(share_of(9, 20, [5]), each(5, 3), 9) == "▏1/5░░░░░"
}

test "a share that's short by a speck doesn't look full" {
  expect share_bar(share_of(34, 35, [2, 3, 13, 17]), 2, 72).ends_with("░")
  expect share_bar(share_of(11, 28, [3, 17]), 2, 72).ends_with("░")  // 1/1428 is missing.
  expect share_bar(share_of(11, 28, [3]), 17, 72).ends_with("▒░")
}

test "the greedy method's crumbs can be seen" {
  var frame = Frame.new((72, 1))
  draw_greedy(edit frame, [2, 3, 13, 249, 75_530])
  expect frame.text().count("▏") == 5
}

test "the greedy method's bar is to scale" {
  var frame = Frame.new((81, 1))
  draw_greedy(edit frame, [3, 9, 180])
  cells = frame.text().char_list()
  expect cells.find('▏') == 0 and cells[60] == '▏' and cells[80] == '▏'
}

test "every amount gets a cell, and together they fill the bar" (first: u32, others: List<u32>) {
  amounts = [Int(first) + 1] + others.first_items(23).map(amount => Int(amount))
  edges = [0] + right_edges(amounts, 72)
  for at in 1..edges.size { expect edges[at - 1] < edges[at] }
  expect edges.last() == 72
}

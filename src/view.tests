test "the screen shows the greedy answer" {
  var session = ui.Session.new((80, 24))
  frame = session.render((edit provider) => with ui.View = edit provider { show() })
  expect frame.text().contains("1/3 + 1/9 + 1/180")
}

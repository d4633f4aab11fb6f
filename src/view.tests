// A Session runs the view with no terminal.

test "the screen names the field" {
  var app = App.new(7), session = ui.Session.new((80, 24))
  frame = session.render((edit provider) => with ui.View = edit provider { show(edit app) })
  expect frame.text().contains("field 7")
}

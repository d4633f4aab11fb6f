import extra/tui

test "filler between frames changes nothing on the screen" (styles: List<tui.Style>) {
  var display = tui.Display.new(tui.Modes {})
  var plain = tui.Pane.new(10, 2, 0), filled = tui.Pane.new(10, 2, 0)
  for index, style in styles {
    var frame = tui.Frame.new((10, 2))
    frame.put(index % 10, index % 2, "sand", style)
    output = display.draw(frame)
    _ = plain.push(output)
    _ = filled.push(filler + output)
    expect filled.frame(0).runs() == plain.frame(0).runs()
  }
}

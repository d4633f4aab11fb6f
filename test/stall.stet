// Stops reading the built program's terminal, to see how much the real system's buffer hides.
import tasks
import extra/tui
import ./program { quit, start, wait_for }

fn main() {
  // With no rows for the scene and the brakes on, almost nothing on the screen changes.
  child = start(80, 6)
  terminal = Exec.stream(child, :input) else panic("it has no terminal")
  var screen = tui.Pane.new(80, 6, 0)
  wait_for(terminal, edit screen, "SIX WHEELS")
  terminal.add("\r".bytes)
  _ = tasks.sleep(6s)
  terminal.add("l".bytes)
  wait_for(terminal, edit screen, "with 116.0 m to go")

  // Two seconds are three minutes on Mars.
  log = screen.frame(0).text()
  if not [0, 1, 2, 3].any(minute => log.contains("It's 12:0{minute}")) { panic("it ran on: {log}") }
  quit(child, terminal)
}

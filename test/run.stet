// Types into the built program, PROGRAM, on a terminal of its own, and checks what it draws.
//
// Keep this to starting, a key or two and quitting. Test whole screens with a ui.Session.
import io
import extra/tui
import /src/controls { Controls }
import /src/trip { Trip }
import /src/win { Win }
import ./program { quit, start, wait_for }

// Saves a steady win on field 186, and half of one for field 7.
fn save_bests() {
  var trip = Trip.new(186, :summer)
  trip.controls = Controls { throttle: 5 }
  while trip.outcome() is none { trip.step() }
  saved = (Win.of(186, trip) else panic("steady didn't get across")).encode()
  folder: Path = "data/six-wheels"
  io.make_folders(folder)
  io.save("{folder}/186.best", saved)
  io.save("{folder}/7.best", saved[..saved.size / 2])
}

fn main() {
  save_bests()
  child = start(80, 24)
  terminal = Exec.stream(child, :input) else panic("it has no terminal")
  var screen = tui.Pane.new(80, 24, 0)
  wait_for(terminal, edit screen, "SIX WHEELS")
  terminal.add("\r".bytes)
  wait_for(terminal, edit screen, "The brakes are on")

  // All the power on the front pair digs it in.
  terminal.add("12dddddddddd".bytes)
  wait_for(terminal, edit screen, "Dug in! Press 4")
  terminal.add("4".bytes)
  wait_for(terminal, edit screen, "Dug in! Set the throttle to 6")
  terminal.add("l".bytes)
  wait_for(terminal, edit screen, "Deepest rut")

  // The bests are read from real files, within the program's limits.
  wait_for(terminal, edit screen, "Can't read the saved best for field 7.")
  terminal.add("b".bytes)
  wait_for(terminal, edit screen, "186  3:25.04  summer")
  terminal.add("\r".bytes)
  wait_for(terminal, edit screen, "m behind your best")

  // v, with the marker as far right as it goes.
  terminal.add("l{"d".repeat(70)}vl".bytes)
  wait_for(terminal, edit screen, "Started 5.0 m from the ridge. Not timed. Best 3:25.04")
  quit(child, terminal)
}

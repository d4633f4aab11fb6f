// Which screen is shown, and what each key does.
import extra/term_ui as ui
import ./app { App }
import ./controls { Controls }
import ./dashboard
import ./scene
import ./units { ticks_per_second }

const ticks_per_frame = 2

pub fn show(edit app: App) {
  dashboard.header(app.trip)
  ui.canvas((edit frame) => scene.draw(edit frame, app.trip))
  dashboard.instruments(app.trip)
  dashboard.key_line([
    ("←→", "throttle"),
    ("space", "brake"),
    ("r", "reverse"),
    ("123", "pairs"),
    ("4", "all"),
    ("q", "quit"),
  ])
  driving_keys(edit app.trip.controls)
  if ui.every("frame", 1s * ticks_per_frame / ticks_per_second) {
    for _ in 0..ticks_per_frame { app.trip.step() }
  }

  if is_typed('q') { ui.quit() }
}

fn driving_keys(edit controls: Controls) {
  if ui.is_pressed(:right) or ui.is_pressed(:up) or is_typed('d') { controls.nudge_throttle(1) }
  if ui.is_pressed(:left) or ui.is_pressed(:down) or is_typed('a') { controls.nudge_throttle(-1) }
  if ui.is_pressed(:char(' ')) { controls.throttle = 0 }
  if is_typed('r') { controls.reverse() }
  if ui.is_pressed(:char('1')) { controls.toggle(:rear) }
  if ui.is_pressed(:char('2')) { controls.toggle(:middle) }
  if ui.is_pressed(:char('3')) { controls.toggle(:front) }
  if ui.is_pressed(:char('4')) { controls.powered = [true; 3] }
}

// Whether a letter was pressed, with or without Caps Lock.
fn is_typed(letter: Char) -> Bool {
  ui.is_pressed(:char(letter)) or ui.is_pressed(:char(letter.upper_ascii()))
}

// Which screen is shown, and what each key does.
import extra/term_ui as ui
import extra/tui { Key }
import ./app { App, Screen }
import ./best_list
import ./briefing
import ./controls { Controls }
import ./dashboard
import ./pace { frame_time, ticks_per_frame, wait_for_terminal }
import ./scene
import ./text_styles { bold, key_line, warning }
import ./trip_log

// How long the end of a run stays on the screen before the log opens.
const time_to_linger = 3s

// How many columns of sand an arrow moves the log's close-up by.
const scroll_step = 20

// The pages of instructions are laid out for this size.
const page_columns = 80
const page_rows = 24

pub fn show(edit app: App) {
  match copy app.screen {
    :briefing => page(() => briefing_screen(edit app))
    :help => page(() => help_screen(edit app))
    :driving => driving_screen(edit app)
    :log(focus) => page(() => log_screen(edit app, focus))
    :bests(selected, back) => page(() => bests_screen(edit app, selected, back))
  }

  if is_typed('q') { ui.quit() }
}

// Shows `contents`, below a notice if the terminal is small enough to cut some of it off.
fn page(contents: fn()) {
  ui.with_size((columns, rows) => {
    if columns < page_columns or rows < page_rows {
      ui.label(" Enlarge to {page_columns} by {page_rows}.", style: warning)
    }

    contents()
  })
}

fn briefing_screen(edit app: App) {
  briefing.show(app.seed, app.trip.season, app.bests)
  key_line([("enter", "drive"), ("s", "season"), ("b", "bests"), ("q", "quit")])
  if is_page_closed() { app.start_over(app.seed, app.trip.season) }
  if is_typed('s') { app.choose_season(app.trip.season.next()) }
  if is_typed('b') { app.open_bests() }
}

fn help_screen(edit app: App) {
  briefing.show(app.seed, app.trip.season, app.bests)
  key_line([("enter", "drive"), ("q", "quit")])
  if is_page_closed() { app.screen = :driving }
}

fn is_page_closed() -> Bool {
  keys: List<Key> = [:enter, :escape, :char(' '), :char('?'), :char('p')]
  keys.any(key => ui.is_pressed(key))
}

fn driving_screen(edit app: App) {
  dashboard.header(app.trip)
  ui.canvas((edit frame) => scene.draw(edit frame, app.trip, app.ghost))
  if app.trip.outcome() is none {
    dashboard.instruments(app.trip, app.ghost)
    key_line([
      ("←→", "throttle"),
      ("space", "brake"),
      ("r", "reverse"),
      ("123", "pairs"),
      ("4", "all"),
      ("l", "log"),
      ("?", "help"),
      ("q", "quit"),
    ])
    driving_keys(edit app.trip.controls)
    if ui.every("frame", frame_time) and wait_for_terminal() {
      for _ in 0..ticks_per_frame { app.step() }
    }
  } else {
    ui.canvas(height: :fixed(6), (edit frame) => {
      headline = trip_log.headline(app.trip)
      frame.put_row((frame.columns - headline.size) / 2, 2, [bold(headline)])
    })

    if ui.after("ending", time_to_linger) { app.open_log() }
  }

  if is_typed('l') { app.open_log() }
  if ui.is_pressed(:char('?')) or is_typed('p') { app.screen = :help }
}

fn log_screen(edit app: App, focus: Int) {
  trip_log.show(app.trip, app.seed, focus, app.bests, app.verdict)
  var keys: List<(Str, Str)> = [
    ("←→", "look along"),
    ("t", "try again"),
    ("n", "next field"),
    ("s", "season"),
    ("b", "bests"),
    ("q", "quit"),
  ]
  if app.trip.outcome() is none {
    keys.insert(0, ("l", "drive on"))
    if is_typed('l') or ui.is_pressed(:escape) { app.screen = :driving }
  }

  key_line([("v", "start again 5 m before the marker")])
  key_line(keys)
  if ui.is_pressed(:right) or is_typed('d') { app.scroll_log(scroll_step) }
  if ui.is_pressed(:left) or is_typed('a') { app.scroll_log(-scroll_step) }
  if is_typed('v') { app.start_before(focus) }
  if is_typed('t') { app.start_over(app.seed, app.trip.season) }
  if is_typed('n') { app.start_over(app.seed +% 1, app.trip.season) }
  if is_typed('s') { app.start_over(app.seed, app.trip.season.next()) }
  if is_typed('b') { app.open_bests() }
}

fn bests_screen(edit app: App, selected: Size, back: Screen) {
  chosen = best_list.show(app.bests, app.seed, selected)
  app.screen = :bests(chosen, back)
  var keys: List<(Str, Str)> = [("escape", "back"), ("q", "quit")]
  drive = "drive it in {app.trip.season.name}"
  if app.bests.fields().get(chosen) is some(seed) {
    keys = [("↑↓", "choose"), ("enter", drive)] + keys
    if ui.is_pressed(:enter) { app.start_over(seed, app.trip.season) }
  }

  key_line(keys)
  if ui.is_pressed(:escape) { app.screen = back }
}

fn driving_keys(edit controls: Controls) {
  if ui.is_pressed(:right) or ui.is_pressed(:up) or is_typed('d') { controls.nudge_throttle(1) }
  if ui.is_pressed(:left) or ui.is_pressed(:down) or is_typed('a') { controls.nudge_throttle(-1) }
  if ui.is_pressed(:char(' ')) { controls.throttle = 0 }
  if is_typed('r') { controls.reverse() }
  if ui.is_pressed(:char('1')) { controls.toggle(:rear) }
  if ui.is_pressed(:char('2')) { controls.toggle(:middle) }
  if ui.is_pressed(:char('3')) { controls.toggle(:front) }
  if ui.is_pressed(:char('4')) { controls.powered = [true; 3] }
}

// Whether a letter was pressed, with or without Caps Lock.
fn is_typed(letter: Char) -> Bool {
  ui.is_pressed(:char(letter)) or ui.is_pressed(:char(letter.upper_ascii()))
}

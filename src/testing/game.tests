// Plays the game through its screens, with no terminal. A file that uses this says `with view`.
import extra/term_ui as ui
import ../app { App }
import ../season { Season }
import ../units { ticks_per_second }
import ../view
import ./keys { right }

pub data Game { app: App, session: ui.Session }

pub fn Game.on_briefing(seed: u32, season: Season, size: (Int, Int) = (80, 24)) -> Game {
  Game { app: App.new(seed, season), session: ui.Session.new(size) }
}

// A game that has just left the opening briefing, with the brakes still on.
pub fn Game.driving(seed: u32, season: Season, size: (Int, Int) = (80, 24)) -> Game {
  var game = Game.on_briefing(seed, season, size)
  game.press("\r")
  game
}

pub fn Game.screen(edit self) -> Text {
  @session.render((edit provider) => with ui.View = edit provider { view.show(edit @app) }).text()
}

// The rows of the screen that aren't blank, with single spaces.
pub fn Game.rows(edit self) -> List<Text> {
  screen = @screen()
  screen.lines().map(line => line.words().list().join(" ")).filter(row => not row.is_empty())
}

// The line of advice, which is just above the list of keys.
pub fn Game.line(edit self) -> Text {
  screen = @screen()
  rows = screen.lines()
  "{rows[rows.size - 2].trim()}"
}

pub fn Game.expect_to_show(edit self, parts: [Str]) {
  screen = @screen()
  for part in parts { expect screen.contains(part) }
}

pub fn Game.press(edit self, keys: Str) {
  @session.send_keys(keys)
  _ = @screen()
}

// Lets time pass, and draws each frame.
pub fn Game.wait(edit self, time: Duration) {
  for _ in 0..time.ms() / 40 {
    @session.advance(40ms)
    _ = @screen()
  }
}

// Lets time pass without drawing each frame.
pub fn Game.skip(edit self, time: Duration) {
  for _ in 0..time.ms() / 20 { @app.step() }
}

// Lets time pass until the run has lasted this long.
pub fn Game.skip_to(edit self, time: Duration) {
  @skip(time - 1s * @app.trip.ticks / ticks_per_second)
}

// Waits on the brakes for `delay`, and then holds forward 5 to the end of the run.
pub fn Game.drive_steady(edit self, delay: Duration = 0s) {
  @skip(delay)
  @press(right.repeat(5))
  @skip(6m)
}

// A Session runs the view with no terminal.
import ./pilots { careful_controls, drive, hold, pair_choices }
import ./trip { Trip }
import ./units { meter }

const right = "\x1b[C"
const left = "\x1b[D"

type Game { app: App, session: ui.Session }

// A game that has got past the briefing.
fn Game.new(size: (Int, Int) = (80, 24)) -> Game {
  var game = Game { app: App.new(7), session: ui.Session.new(size) }
  game.press("\r")
  game
}

fn Game.screen(edit self) -> Text {
  @session.render((edit provider) => with ui.View = edit provider { show(edit @app) }).text()
}

fn Game.press(edit self, keys: Str) {
  @session.send_keys(keys)
  _ = @screen()
}

fn Game.wait(edit self, time: Duration) {
  for _ in 0..time.ms() / 40 {
    @session.advance(40ms)
    _ = @screen()
  }
}

test "the briefing comes first, and no time passes while it's open" {
  var game = Game { app: App.new(7), session: ui.Session.new((80, 24)) }
  game.wait(1s)
  expect game.screen().contains("field 7") and game.screen().contains("~~~ soft drift   28%")
  game.press("\r")
  game.wait(200ms)
  game.press("?")
  game.wait(1s)
  expect game.app.screen is :briefing and game.app.trip.ticks == 10
}

test "the keys set the throttle and switch the pairs" {
  var game = Game.new()
  game.press("{right}{right}dD{left}13")
  expect game.app.trip.controls == Controls { throttle: 3, powered: [false, true, false] }
  game.press("r42")
  expect game.app.trip.controls == Controls { throttle: -3, powered: [true, false, true] }
  game.press(" ")
  expect game.app.trip.controls.is_braking()
}

test "the rover drives in real time" {
  var game = Game.new()
  game.press("ddddd")
  before = game.screen()
  game.wait(2s)
  expect game.app.trip.ticks == 100 and game.app.trip.rover.traveled > meter
  expect game.screen() != before
}

test "the dashboard shows the time, the distance and each pair" {
  var game = Game.new()
  game.press("dddddddddd2")
  game.wait(200ms)
  screen = game.screen()
  for part in ["12:00", "116 m", "rear   SPIN", "middle off", "crust", "forward 10", "Ease off!"] {
    expect screen.contains(part)
  }
}

test "a narrow terminal leaves out the numbers that it would cut off" {
  var wide = Game.new(), narrow = Game.new((60, 18))
  expect wide.screen().contains("load 1114") and wide.screen().contains("0/802")
  expect narrow.screen().contains("2 middle on") and not narrow.screen().contains("load")
}

test "the gauges of a rover that's dug in show far too much pull" {
  var game = Game.new()
  hold(edit game.app.trip, Controls { throttle: 10 }, 30s)
  expect game.screen().count("█!!!!!!!!") == 3
}

test "the log pauses the run, which goes on with its ruts as they were" {
  var game = Game.new()
  game.press("dddddddddd2")
  game.wait(1s)
  game.press("l")
  paused = game.app.trip
  game.wait(1s)
  expect game.screen().contains("Deepest rut")
  game.press("{right}l")
  expect game.app.screen is :driving and game.app.trip == paused
}

test "the end of a run opens the log, from which it can't be resumed" {
  var game = Game.new()
  game.app.trip = drive(7, now => careful_controls(now, pair_choices))
  expect game.screen().contains("You reached the sunny ridge")
  game.wait(4s)
  game.press("l")
  expect game.screen().contains("Trip log, field 7. You reached the sunny ridge")
}

test "the log starts the same field afresh, or the next one" {
  (key, seed) = each(("t", u32(7)), ("n", u32(8)))
  var game = Game.new()
  game.press("dddddddddd")
  game.wait(200ms)
  game.press("l{key}")
  expect game.app.trip == Trip.new(seed) and game.app.seed == seed and game.app.screen is :driving
}

test "it draws at any size" {
  var game = Game.new((each(0, 1, 30, 200), each(0, 1, 2, 9, 60)))
  game.press("dddddddddd")
  game.wait(80ms)
  game.press("l{left}{left}{left}{left}")
  expect game.app.trip.ticks == 4 and game.app.screen == :log(0)
}

// Each step draws the screen, so there aren't many.
type Choices = List<u8> where it.size <= 60

test "any keys leave the game able to draw and to quit" (choices: Choices) {
  var game = Game.new((40, 14))
  for choice in choices {
    events = game.session.active_events()
    game.session.send_event(events[choice % events.size])
    game.wait(40ms)
  }

  game.press("q")
  expect game.session.has_quit()
}

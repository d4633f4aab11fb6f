// What the screen shows during a run.
import ../controls { Controls }
import ../testing/game { Game }
import ../testing/pilots { hold }
import ../units { meter }
import ../view

with view

test "the rover drives in real time" {
  var game = Game.driving(7, :autumn)
  game.press("ddddd")
  before = game.screen()
  game.wait(2s)
  expect game.app.trip.ticks == 100 and game.app.trip.rover.traveled > meter
  expect game.screen() != before
}

test "the dashboard shows the time, the distance and each pair" {
  var game = Game.driving(7, :autumn)
  game.press("dddddddddd2")
  game.wait(200ms)
  screen = game.screen()
  for part in ["12:00", "116 m", "rear   SPIN", "middle off", "crust", "forward 10", "Ease off!"] {
    expect screen.contains(part)
  }
}

test "the gauges of a rover that's dug in show far too much pull" {
  var game = Game.driving(7, :autumn)
  hold(edit game.app.trip, Controls { throttle: 10 }, 30s)
  expect game.screen().count("█!!!!!!!!") == 3
}

// Opening the trip log, looking along it and leaving it.
import ../controls { Controls }
import ../testing/game { Game }
import ../testing/keys { Press, left, right }
import ../testing/pilots { careful_controls, drive, hold, pair_choices }
import ../trip { Trip }
import ../view

with view

test "the log pauses the run, which goes on with its ruts as they were" {
  var game = Game.driving(7, :autumn)
  game.press("dddddddddd2")
  game.wait(1s)
  game.press("l")
  paused = game.app.trip
  game.wait(1s)
  expect game.screen().contains("Deepest rut")
  game.press("{right}l")
  expect game.app.screen is :driving and game.app.trip == paused
}

test "the log opens on the deepest rut, and the arrows look along from there" {
  var game = Game.driving(7, :autumn)
  hold(edit game.app.trip, Controls { throttle: 10, powered: [false, false, true] }, 2s)
  gains = game.app.trip.field.columns.map(column => column.gain())
  game.press("l")
  :log(focus) = game.app.screen else panic("the log didn't open")
  expect gains[focus] < 0 and gains[focus] == gains.min()

  // The ridge is at column 1220, and each column is a tenth of a meter.
  for (keys, moved) in [(right, 20), ("d", 40), (left, 20), ("a", 0)] {
    game.press(keys)
    tenths = 1220 - focus - moved
    expect game.screen().contains("{tenths / 10}.{tenths % 10} m from the ridge")
  }
}

test "the close-up stops at either end of the field, and comes straight back" {
  var game = Game.driving(186, :summer)
  game.press("l")
  for (keys, distance) in [
    (left.repeat(10), "122.0"),
    (right, "120.0"),
    (right.repeat(100), "9.9"),  // This is on the far side of the ridge.
    (left, "7.9"),
  ] {
    game.press(keys)
    game.expect_to_show([
      "Ruts and piles around v, {distance} m from the ridge, against the old surface",
    ])
  }
}

test "the end of a run opens the log, from which it can't be resumed" {
  var game = Game.driving(7, :autumn)
  game.app.trip = drive(7, :autumn, now => careful_controls(now, pair_choices))
  expect game.screen().contains("You reached the sunny ridge")
  game.wait(4s)
  game.press("l")
  expect game.screen().contains("Trip log, field 7, in autumn. You reached the sunny ridge")
}

test "after nightfall, no key but t, v, n or s starts the rover again" {
  var game = Game.driving(7, :autumn, (60, 14))
  for _ in 0..2 {
    hold(edit game.app.trip, Controls { throttle: 10 }, 4m)
    ended = game.app.trip
    game.wait(2s)
    expect game.app.screen is :driving and game.screen().contains("Night fell")
    game.wait(1200ms)
    expect game.app.screen is :log(_)

    for keys in Press.all.map(press => press.keys) + ["l", "?", "p", "\r"] {
      game.press(keys)
      game.wait(40ms)
    }

    expect game.app.trip == ended
    game.press("t")
  }
}

test "the log starts the same field afresh, or the next one" {
  (key, seed) = each(("t", u32(7)), ("n", u32(8)))
  var game = Game.driving(7, :autumn)
  game.press("dddddddddd")
  game.wait(200ms)
  game.press("l{key}")
  expect game.app.trip == Trip.new(seed, :autumn)
    and game.app.seed == seed
    and game.app.screen is :driving
}

// The driving keys, and what holds whichever keys are pressed.
import ../app { Screen }
import ../controls { Controls }
import ../dunes { start }
import ../field { column_width }
import ../testing/game { Game }
import ../testing/keys { Press, escape, left, right }
import ../testing/pilots { hold }
import ../trip { Trip, origin_before }
import ../view

with view

test "the keys set the throttle and switch the pairs" {
  var game = Game.driving(7, :autumn)
  game.press("{right}{right}dD{left}13")
  expect game.app.trip.controls == Controls { throttle: 3, powered: [false, true, false] }
  game.press("r42")
  expect game.app.trip.controls == Controls { throttle: -3, powered: [true, false, true] }
  game.press(" ")
  expect game.app.trip.controls.is_braking()
}

// What README.md says that a key does.
fn after_press(controls: Controls, press: Press) -> Controls {
  (throttle, [rear, middle, front]) = (controls.throttle, controls.powered)
  match press {
    :right_arrow | :up_arrow | :d => Controls { ..controls, throttle: min(throttle + 1, 10) }
    :left_arrow | :down_arrow | :a => Controls { ..controls, throttle: max(throttle - 1, -10) }
    :space => Controls { ..controls, throttle: 0 }
    :r => Controls { ..controls, throttle: -throttle }
    :one => Controls { throttle, powered: [not rear, middle, front] }
    :two => Controls { throttle, powered: [rear, not middle, front] }
    :three => Controls { throttle, powered: [rear, middle, not front] }
    :four => Controls { throttle, powered: [true, true, true] }
  }
}

test "each driving key does just what README.md says" {
  var game = Game.driving(7, :autumn, (40, 14))
  for throttle in [-10, 3, 10] {
    for powered in [[true, false, false], [false, true, true]] {
      for press in Press.all {
        game.app.trip.controls = Controls { throttle, powered }
        game.press(press.keys)
        expect game.app.trip.controls == after_press(Controls { throttle, powered }, press)
      }
    }
  }
}

test "escape starts the run from the briefing, and goes back to it from the help and the log" {
  var game = Game.on_briefing(186, :summer)
  game.press(escape)
  expect game.line() == "The brakes are on. Press → to drive."
  game.press("{right.repeat(3)}2")
  for (key, page) in [("?", "SIX WHEELS"), ("l", "Trip log")] {
    game.press(key)
    game.expect_to_show([page])
    game.press(escape)
    expect game.app.screen is :driving
    game.expect_to_show(["forward 3", "middle off"])
  }
}

test "the letters work with Caps Lock on" {
  var game = Game.driving(186, :summer)
  game.press("DDDAR")
  game.expect_to_show(["reverse 2"])
  game.press("P")
  expect game.app.screen is :help
  game.press("\r")
  expect game.app.screen is :driving
  game.press("L")
  game.expect_to_show(["Trip log, field 186"])
  for key in ["N", "T"] {
    game.press(key)
    expect game.app.screen is :driving
    game.press("L")
    game.expect_to_show(["Trip log, field 187"])
  }

  game.press("B")
  game.expect_to_show(["Your bests"])
  game.press("Q")
  expect game.session.has_quit()
}

test "s and b are shown just where they work, and the keys fit in 80 columns" {
  var game = Game.on_briefing(7, :summer)
  expect game.rows().last() == "enter drive s season b bests q quit"
  game.press("\rl")
  expect game.rows().last()
    == "l drive on ←→ look along t try again n next field s season b bests q quit"
  for (keys, screen) in [("l", Screen.driving), ("?", :help)] {
    game.press("{keys}b")
    expect game.app.screen == screen and not game.screen().contains("b bests")
  }
}

// Each step draws the screen, so there aren't many.
type Choices = List<u8> where it.size <= 60

test "no key gives a run more daylight, except by starting another" (choices: Choices) {
  var game = Game.driving(7, :autumn, (40, 14))
  hold(edit game.app.trip, Controls { throttle: 5 }, 1s)
  for choice in choices {
    var paused = copy game.app.trip
    events = game.session.active_events()
    event = events[choice % events.size]
    origin = match (game.app.screen, event) {
      (:log(focus), :key(:char('v' | 'V'), _)) => origin_before(focus * column_width)
      else => start
    }

    game.session.send_event(event)
    _ = game.screen()
    now = game.app.trip
    paused.controls = now.controls
    expect now == paused or now == Trip.new(game.app.seed, now.season, origin)
    game.wait(40ms)
  }
}

test "any keys leave the game able to draw and to quit" (choices: Choices) {
  var game = Game.driving(7, :autumn, (40, 14))
  for choice in choices {
    events = game.session.active_events()
    game.session.send_event(events[choice % events.size])
    game.wait(40ms)
  }

  game.press("q")
  expect game.session.has_quit()
}

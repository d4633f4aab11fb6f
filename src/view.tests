import ./dunes { goal, start }
import ./field { column_width }
import ./ground { Ground }
import ./season { Season }
import ./testing/game { Game }
import ./testing/keys { Press, down, escape, left, right, up }
import ./testing/pilots { as_told, careful_controls, drive, hold, pair_choices }
import ./testing/wins { best_file, bests_folder, data_home, steady_win, win_10s_late }
import ./trip { origin_before }
import ./units { meter, millimeter, ticks_per_second }

with view

test "the briefing comes first, and no time passes while it's open" {
  var game = Game.on_briefing(7, :summer)
  game.wait(1s)
  expect game.screen().contains("field 7") and game.screen().contains("~~~ soft drift   28%")
  game.press("\r")
  game.wait(200ms)
  game.press("?")
  game.wait(1s)
  expect game.app.screen is :help and game.app.trip.ticks == 10
}

test "the briefing, the header and the log follow the season" {
  (season, length, dark) = each(
    (Season.summer, "six", "21:00"),
    (Season.autumn, "four", "18:00"),
    (Season.winter, "three", "16:30"),
  )
  var game = Game.on_briefing(7, season)
  expect game.screen().contains("You have {length} minutes.")
  expect game.screen().contains("It's {season.name}, and dark at {dark}.")
  game.press("\r")
  expect game.screen().contains("dark at {dark}")
  game.press("l")
  expect game.screen().contains("Trip log, field 7, in {season.name}.")
}

test "the help fits in 80 by 24, with the way out of the harder holes" {
  var game = Game.driving(7, :autumn)
  game.press("?")
  page = game.screen().words().list().join(" ")
  expect page.contains(
    "back up at 7, for as much as a meter, and then charge, by turns within the gauges and at 6."
  )
  for ground in Ground.all { expect page.contains("{ground.title} {ground.friction}%") }
  for key in ["→ ← more", "space brakes", "r reverse", "1 2 3 switch", "4 switch", "l trip log"] {
    expect page.contains(key)
  }

  expect page.ends_with("? pause on this page enter drive q quit")

  // A larger terminal shows no more.
  var large = Game.driving(7, :autumn, (120, 40))
  large.press("?")
  expect large.screen().words().list().join(" ") == page
}

test "the keys set the throttle and switch the pairs" {
  var game = Game.driving(7, :autumn)
  game.press("{right}{right}dD{left}13")
  expect game.app.trip.controls == Controls { throttle: 3, powered: [false, true, false] }
  game.press("r42")
  expect game.app.trip.controls == Controls { throttle: -3, powered: [true, false, true] }
  game.press(" ")
  expect game.app.trip.controls.is_braking()
}

// What README.md says that a key does.
fn after_press(controls: Controls, press: Press) -> Controls {
  (throttle, [rear, middle, front]) = (controls.throttle, controls.powered)
  match press {
    :right_arrow | :up_arrow | :d => Controls { ..controls, throttle: min(throttle + 1, 10) }
    :left_arrow | :down_arrow | :a => Controls { ..controls, throttle: max(throttle - 1, -10) }
    :space => Controls { ..controls, throttle: 0 }
    :r => Controls { ..controls, throttle: -throttle }
    :one => Controls { throttle, powered: [not rear, middle, front] }
    :two => Controls { throttle, powered: [rear, not middle, front] }
    :three => Controls { throttle, powered: [rear, middle, not front] }
    :four => Controls { throttle, powered: [true, true, true] }
  }
}

test "each driving key does just what README.md says" {
  var game = Game.driving(7, :autumn, (40, 14))
  for throttle in [-10, 3, 10] {
    for powered in [[true, false, false], [false, true, true]] {
      for press in Press.all {
        game.app.trip.controls = Controls { throttle, powered }
        game.press(press.keys)
        expect game.app.trip.controls == after_press(Controls { throttle, powered }, press)
      }
    }
  }
}

test "the rover drives in real time" {
  var game = Game.driving(7, :autumn)
  game.press("ddddd")
  before = game.screen()
  game.wait(2s)
  expect game.app.trip.ticks == 100 and game.app.trip.rover.traveled > meter
  expect game.screen() != before
}

test "the dashboard shows the time, the distance and each pair" {
  var game = Game.driving(7, :autumn)
  game.press("dddddddddd2")
  game.wait(200ms)
  screen = game.screen()
  for part in ["12:00", "116 m", "rear   SPIN", "middle off", "crust", "forward 10", "Ease off!"] {
    expect screen.contains(part)
  }
}

test "the gauges of a rover that's dug in show far too much pull" {
  var game = Game.driving(7, :autumn)
  hold(edit game.app.trip, Controls { throttle: 10 }, 30s)
  expect game.screen().count("█!!!!!!!!") == 3
}

test "the log pauses the run, which goes on with its ruts as they were" {
  var game = Game.driving(7, :autumn)
  game.press("dddddddddd2")
  game.wait(1s)
  game.press("l")
  paused = game.app.trip
  game.wait(1s)
  expect game.screen().contains("Deepest rut")
  game.press("{right}l")
  expect game.app.screen is :driving and game.app.trip == paused
}

test "the help pauses the run, which goes on with its ruts and controls as they were" {
  var game = Game.driving(7, :autumn, (40, 14))
  hold(edit game.app.trip, Controls { throttle: 10, powered: [true, false, true] }, 2s)
  paused = game.app.trip
  game.press(each("?", "p"))
  game.wait(200ms)
  game.press("d1")
  expect game.app.screen is :help and paused.field.deepest_rut() is not none
  game.press(each("\r", " ", "?", "p"))
  expect game.app.screen is :driving and game.app.trip == paused
}

test "the log opens on the deepest rut, and the arrows look along from there" {
  var game = Game.driving(7, :autumn)
  hold(edit game.app.trip, Controls { throttle: 10, powered: [false, false, true] }, 2s)
  gains = game.app.trip.field.columns.map(column => column.gain())
  game.press("l")
  :log(focus) = game.app.screen else panic("the log didn't open")
  expect gains[focus] < 0 and gains[focus] == gains.min()

  // The ridge is at column 1220, and each column is a tenth of a meter.
  for (keys, moved) in [(right, 20), ("d", 40), (left, 20), ("a", 0)] {
    game.press(keys)
    tenths = 1220 - focus - moved
    expect game.screen().contains("{tenths / 10}.{tenths % 10} m from the ridge")
  }
}

test "after nightfall, no key but t, v, n or s starts the rover again" {
  var game = Game.driving(7, :autumn, (60, 14))
  for _ in 0..2 {
    hold(edit game.app.trip, Controls { throttle: 10 }, 4m)
    ended = game.app.trip
    game.wait(2s)
    expect game.app.screen is :driving and game.screen().contains("Night fell")
    game.wait(1200ms)
    expect game.app.screen is :log(_)

    for keys in Press.all.map(press => press.keys) + ["l", "?", "p", "\r"] {
      game.press(keys)
      game.wait(40ms)
    }

    expect game.app.trip == ended
    game.press("t")
  }
}

test "the end of a run opens the log, from which it can't be resumed" {
  var game = Game.driving(7, :autumn)
  game.app.trip = drive(7, :autumn, now => careful_controls(now, pair_choices))
  expect game.screen().contains("You reached the sunny ridge")
  game.wait(4s)
  game.press("l")
  expect game.screen().contains("Trip log, field 7, in autumn. You reached the sunny ridge")
}

test "the log starts the same field afresh, or the next one" {
  (key, seed) = each(("t", u32(7)), ("n", u32(8)))
  var game = Game.driving(7, :autumn)
  game.press("dddddddddd")
  game.wait(200ms)
  game.press("l{key}")
  expect game.app.trip == Trip.new(seed, :autumn)
    and game.app.seed == seed
    and game.app.screen is :driving
}

test "on the opening briefing, s goes round the seasons" {
  var game = Game.on_briefing(7, :summer)
  for season in ["autumn", "winter", "summer"] {
    game.press(each("s", "S"))
    expect game.screen().contains("It's {season}") and game.screen().contains("s season")
  }
}

test "s does nothing during a run, and in the log it starts over in the next season" {
  var game = Game.on_briefing(186, :summer)
  game.press("ss\r")
  game.press("s?s")
  expect game.screen().contains("It's winter") and not game.screen().contains("s season")
  game.press("\r")
  hold(edit game.app.trip, Controls { throttle: 10 }, 179s)
  game.press("s?s\r")
  game.wait(960ms)
  expect not game.screen().contains("Night fell")
  game.wait(40ms)
  expect game.screen().contains("Night fell") and game.screen().contains("16:30")

  game.press("ls")
  expect game.app.screen is :driving and game.app.trip == Trip.new(186, :summer)
  game.press("ln")
  expect game.app.trip == Trip.new(187, :summer)
}

test "s and b are shown just where they work, and the keys fit in 80 columns" {
  var game = Game.on_briefing(7, :summer)
  expect game.rows().last() == "enter drive s season b bests q quit"
  game.press("\rl")
  expect game.rows().last()
    == "l drive on ←→ look along t try again n next field s season b bests q quit"
  for (keys, screen) in [("l", Screen.driving), ("?", :help)] {
    game.press("{keys}b")
    expect game.app.screen == screen and not game.screen().contains("b bests")
  }
}

// Each step draws the screen, so there aren't many.
type Choices = List<u8> where it.size <= 60

test "no key gives a run more daylight, except by starting another" (choices: Choices) {
  var game = Game.driving(7, :autumn, (40, 14))
  hold(edit game.app.trip, Controls { throttle: 5 }, 1s)
  for choice in choices {
    var paused = copy game.app.trip
    events = game.session.active_events()
    event = events[choice % events.size]
    origin = match (game.app.screen, event) {
      (:log(focus), :key(:char('v' | 'V'), _)) => origin_before(focus * column_width)
      else => start
    }

    game.session.send_event(event)
    _ = game.screen()
    now = game.app.trip
    paused.controls = now.controls
    expect now == paused or now == Trip.new(game.app.seed, now.season, origin)
    game.wait(40ms)
  }
}

test "any keys leave the game able to draw and to quit" (choices: Choices) {
  var game = Game.driving(7, :autumn, (40, 14))
  for choice in choices {
    events = game.session.active_events()
    game.session.send_event(events[choice % events.size])
    game.wait(40ms)
  }

  game.press("q")
  expect game.session.has_quit()
}

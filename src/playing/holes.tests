// Digging in, and being talked out by the "Dug in!" line.
import ../controls { Controls }
import ../dunes { start }
import ../testing/game { Game }
import ../testing/keys { left, right }
import ../testing/pilots { as_told, hold }
import ../units { meter, millimeter, ticks_per_second }
import ../view

with view

const hint = " Still stuck? Press ? for another way."

// Field 42, after 20 seconds at full throttle.
fn Game.in_a_hole() -> Game {
  var game = Game.driving(42, :autumn)
  hold(edit game.app.trip, Controls { throttle: 10 }, 20s)
  expect game.line().starts_with("Dug in!")
  game
}

// Lets time pass until the rover digs in, and returns when that was.
fn Game.dig_in(edit self) -> Duration {
  while @app.trip.hole is none and @app.trip.outcome() is none { @app.step() }
  1s * @app.trip.ticks / ticks_per_second
}

// Reads the screen every 0.4 seconds, and presses just the keys that it asks for.
fn Game.expect_to_be_talked_out(edit self) {
  spot = @app.trip.hole?.spot else panic("it isn't in a hole")
  deadline = @app.trip.ticks + 90 * ticks_per_second
  while @app.trip.rover.x < spot + 3 * meter {
    line = @line()
    expect line.starts_with("Dug in!") and @app.trip.ticks < deadline
    if line.contains("Press 4") { @press("4") }
    if line.contains("Press r") { @press("r") }
    if line.contains("throttle to 6") {
      @press(if @app.trip.controls.throttle > 6 { left } else { right })
    }

    hold(edit @app.trip, @app.trip.controls, 400ms)
  }

  expect not @line().contains("Dug in!")
}

test "the first run in README.md goes as it says, however quickly the keys are pressed" {
  pause = each(0s, 200ms, 400ms, 1s)
  var game = Game.driving(42, :summer)
  expect game.line() == "The brakes are on. Press → to drive."
  for _ in 0..10 {
    game.press(right)
    game.skip(pause)
  }

  game.skip(10s)
  expect game.line() == "Dug in! Set the throttle to 6."
  game.press(left.repeat(4))
  game.expect_to_be_talked_out()
  game.press("l")
  game.expect_to_show(["Deepest rut"])
}

test "while I rock in a hole, the line is only about getting out" {
  var game = Game.in_a_hole()
  game.press(left.repeat(4))
  for _ in 0..8 {
    game.press("r")
    for _ in 0..8 {
      game.wait(200ms)
      expect game.line().starts_with("Dug in!")
    }
  }
}

test "doing only what the line says gets out of a hole, and then the line lets go" {
  var game = Game.in_a_hole()
  game.expect_to_be_talked_out()
}

test "with a pair off, the line asks for 4 and then for the throttle" {
  var game = Game.driving(42, :autumn)
  hold(edit game.app.trip, Controls { throttle: 10, powered: [true, true, false] }, 8s)
  expect game.line() == "Dug in! Press 4 to switch every pair on."
  game.press("4")
  expect game.line() == "Dug in! Set the throttle to 6."
  game.expect_to_be_talked_out()
}

test "the line asks for r until it's pressed, and then says to keep going" {
  var game = Game.in_a_hole()
  game.press(left.repeat(4))
  for (going, turn) in [("charging", "back up"), ("backing up", "charge")] {
    expect game.line() == "Dug in! Keep {going}."
    game.wait(2400ms)
    for keys in ["", "ll", "??"] {
      game.press(keys)
      expect game.line() == "Dug in! Press r to {turn}."
      game.wait(400ms)
    }

    game.press("r")
  }
}

test "the brakes, the help and the log don't end a hole" {
  var game = Game.in_a_hole()
  game.press(" ")
  game.wait(2s)
  expect game.line().starts_with("The brakes are on")
  game.press(each("l", "?").repeat(2))
  game.press(right)
  for _ in 0..10 {
    expect game.line().starts_with("Dug in!")
    game.wait(200ms)
  }
}

test "switching every pair off doesn't end a hole" {
  var game = Game.in_a_hole()
  game.press("123")
  game.wait(2s)
  expect game.line().starts_with("Every pair is switched off")
  game.press("4")
  expect game.line().starts_with("Dug in!")
}

test "backing away ends a hole after 8 meters" {
  var game = Game.in_a_hole()
  spot = game.app.trip.hole?.spot else panic("it's in a hole")
  expect (spot - start - 7500 * millimeter).abs() < 50 * millimeter
  while game.app.trip.rover.x > spot - 8 * meter {
    expect game.line().starts_with("Dug in!") and game.app.trip.ticks < 40 * ticks_per_second
    hold(edit game.app.trip, Controls { throttle: -5 }, 200ms)
  }

  expect not game.line().contains("Dug in!")
  game.wait(4s)
  expect game.line().starts_with("That's the lander.")
}

test "trying again or going to the next field ends a hole" {
  var game = Game.in_a_hole()
  game.press("l{each("t", "n")}{right.repeat(5)}")
  for _ in 0..10 {
    expect game.line() == ""
    game.wait(200ms)
  }
}

test "after 90 seconds in a hole the line points to the help, and a new hole counts from zero" {
  var game = Game.on_briefing(42, :summer)
  game.press("\r{right.repeat(10)}")
  expect game.dig_in() == 9240ms
  if each(false, true) {
    game.press("?")
    game.wait(1m)
    game.press("?")
  }

  game.skip_to(98s)
  expect game.line() == "Dug in! Set the throttle to 6."
  game.skip_to(100s)
  expect game.line() == "Dug in! Set the throttle to 6.{hint}"
  game.press("2")
  expect game.line() == "Dug in! Press 4 to switch every pair on.{hint}"

  game.expect_to_be_talked_out()
  game.press(right.repeat(20))
  _ = game.dig_in()
  for _ in 0..=89 {
    expect game.line() == "Dug in! Set the throttle to 6."
    game.skip(1s)
  }

  expect game.line().ends_with(hint)
}

test "a driver whom the line keeps rocking is pointed to the help" {
  var game = Game.on_briefing(281, :summer)
  game.press("\r{right.repeat(5)}")
  expect game.dig_in() == 167_840ms
  game.skip(4s)
  first = game.app.trip.ticks
  for tick in first..259 * ticks_per_second {
    if (tick - first) % 40 == 0 {  // every 0.8 seconds
      line = game.line()
      game.app.trip.controls = as_told(game.app.trip.controls, line)
    }

    if tick == 257 * ticks_per_second { expect not game.line().contains("Still stuck?") }
    game.app.step()
  }

  expect game.line().starts_with("Dug in!") and game.line().ends_with(hint)
}

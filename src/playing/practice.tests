// Starting again further along, with v in the trip log.
import ../best_files
import ../controls { Controls }
import ../dunes { goal, start }
import ../ground { Ground }
import ../season { Season }
import ../testing/game { Game }
import ../testing/keys { left, right }
import ../testing/pilots { careful_controls, pair_choices }
import ../testing/wins { steady_win }
import ../trip { Trip }
import ../units { meter }
import ../view { prevent_saving }

with view

// Field 186 in winter, after losing to the drift below the ridge and pressing v.
fn Game.below_the_ridge() -> Game {
  var game = Game.on_briefing(186, :winter)
  game.press("\r")
  game.drive_steady()
  game.press("l")
  game.expect_to_show(["Night fell with 6.6 m to go.", "around v, 7.4 m from the ridge"])
  game.press("v")
  game
}

test "v starts again at noon, 5 m before the deepest rut" {
  var game = Game.below_the_ridge()
  game.expect_to_show(["12:00", "dark at 16:30", " 13 m ", "The brakes are on"])
  expect game.app.trip.rover.contacts(game.app.trip.field).map(contact => contact.ground)
    == [Ground.rock, :rock, :drift]
  game.press("l")
  game.expect_to_show(["in winter", "Started 12.4 m from the ridge", "12.4 m to go", "No ruts"])
  expect game.rows()[2] == "Traveled 0.0 m"
}

test "the log after v is of that run alone, and v gets me out of its hole" {
  var game = Game.below_the_ridge()
  fresh = game.app.trip
  game.press(right.repeat(5))
  game.skip(20s)
  expect game.line() == "Dug in! Set the throttle to 6."
  game.press("2l")
  game.expect_to_show([
    "It's 12:30, with 7.1 m to go.",
    "Deepest rut 200 mm",
    "163 dug out, 163 piled up",
  ])
  for row, figure in ["Traveled 5.4 m", "rear 2.8 turns", "middle 3.2 turns", "front 6.5 turns"] {
    expect game.rows()[2 + row].starts_with(figure)
  }

  game.press(each("v", "V"))
  expect game.app.screen is :driving and game.app.trip == fresh
  expect fresh.field == Trip.new(186, :winter).field and fresh.controls == Controls {}
  expect fresh.hole is none
}

test "after v, I have the whole afternoon" {
  var game = Game.below_the_ridge()
  game.skip(179_980ms)
  expect game.app.trip.outcome() is none
  game.skip(20ms)
  game.expect_to_show(["Night fell with 12.4 m to go."])
}

test "v follows the marker, and I can back up past where I started" {
  var game = Game.driving(186, :autumn)
  game.press("l{right.repeat(30)}")
  game.expect_to_show(["around v, 56.0 m from the ridge"])
  game.press("vl")
  game.expect_to_show(["61.0 m to go"])
  game.press("l{left.repeat(4)}")
  game.skip(10s)
  game.press("l")
  game.expect_to_show(["67.2 m to go", "Started 61.0 m from the ridge"])
  expect game.rows()[2].starts_with("Traveled 6.2 m")
  game.press("tl")
  game.expect_to_show(["116.0 m to go"])
  expect not game.screen().contains("Started")
}

test "at or behind the usual start v is t, and further along there's no ghost" {
  _ = best_files.save(steady_win)
  var game = Game.driving(186, :autumn)
  usual = game.app
  game.press("l{each(left.repeat(4), "", right.repeat(2))}v")
  expect game.app == usual
  game.skip(5s)
  game.expect_to_show(["116 m", "3.6 m behind your best"])

  game.press("l{right.repeat(3)}v")
  game.skip(5s)
  expect game.app.trip.distance_left() == 115 * meter
  expect game.app.ghost is none and not game.screen().contains("your best")
  game.press("lt")
  expect game.app == usual
  game.expect_to_show(["Level with your best"])
}

test "with the marker on the ridge or past it, v leaves 5 m to go" {
  var game = Game.driving(186, :autumn)
  game.press("l{right.repeat(each(58, 59, 100))}v")
  game.skip(1m)
  expect game.app.trip.rover.x == goal - 5 * meter
  game.press("l")
  game.expect_to_show(["with 5.0 m to go"])
}

test "v is shown only in the log, and does nothing elsewhere" {
  _ = best_files.save(steady_win)
  var game = Game.on_briefing(186, :summer)
  game.press(each("", "\r", "\r?", "b", "\rl{right.repeat(30)}b", "\rl{right.repeat(30)}l"))
  (screen, before) = (game.screen(), game.app)
  game.press("v")
  expect game.app == before and game.screen() == screen and not screen.contains("marker")
}

test "the log shows v beside all its other keys, in 80 by 24" {
  var game = Game.driving(186, :autumn)
  game.press("l")
  expect game.rows().last_items(3) == [
    "Ruts and piles around v, 116.0 m from the ridge, against the old surface",
    "v start again 5 m before the marker",
    "l drive on ←→ look along t try again n next field s season b bests q quit",
  ]
}

test "after v, t, s, n and the list of bests begin at the usual start" {
  _ = best_files.save(steady_win)
  (keys, seed, season) = each(
    ("t", 186, Season.winter),
    ("s", 186, Season.summer),
    ("n", 187, Season.winter),
    ("b\r", 186, Season.winter),
  )
  var game = Game.below_the_ridge()
  game.press("l{keys}")
  expect game.app.trip == Trip.new(u32(seed), season) and game.app.trip.rover.x == start
}

test "reaching the ridge after v sets no best, and leaves mine as it was" {
  has_best = each(false, true)
  if has_best { _ = best_files.save(steady_win) }
  var game = Game.driving(186, :autumn)
  (files, bests) = (Fs.files, game.app.bests)
  game.press("l{right.repeat(100)}v")
  while game.app.trip.outcome() is none {
    game.app.trip.controls = careful_controls(game.app.trip, pair_choices)
    game.skip(500ms)
  }

  game.press("l")
  game.expect_to_show([
    "You reached the sunny ridge",
    "Started 5.0 m from the ridge. Not timed.",
    if has_best { "Best 3:25.04 in summer." } else { "No best yet." },
  ])
  expect Fs.files == files and game.app.bests == bests and game.app.verdict is none
}

test "the longest line about where I started fits in 80 columns" {
  prevent_saving(:no_home)
  var game = Game.driving(186, :autumn)
  game.drive_steady()
  game.press("ltl{right.repeat(3)}vl")
  expect game.rows()[1]
    == "Started 115.0 m from the ridge. Not timed. Best 3:25.04 in autumn, not saved."
}

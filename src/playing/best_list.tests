// The list of bests, which b opens.
import ../best_files
import ../testing/game { Game }
import ../testing/keys { down, escape, right, up }
import ../testing/pilots { careful_controls, drive, pair_choices }
import ../testing/wins { best_file, steady_win }
import ../trip { Trip }
import ../view
import ../win { Win }

with view

// Saves a careful driver's win on each of these fields.
fn save_wins(seeds: [u32]) {
  for seed in seeds {
    trip = drive(seed, :winter, now => careful_controls(now, pair_choices))
    _ = best_files.save(Win.of(seed, trip) else panic("care didn't get across"))
  }
}

test "b lists the bests by field, and escape goes back to the run as it was" {
  var game = Game.driving(7, :autumn)
  _ = best_files.save(steady_win)
  save_wins([7, 42])
  game.press("ddddd")
  game.wait(200ms)
  game.press("l{right}")
  (paused, log) = (game.app.trip, game.app.screen)
  game.press("b")
  game.wait(1s)
  expect game.rows() == [
    "Your bests",
    "Field Time Season",
    "> 7 2:35.10 winter",
    "42 2:39.80 winter",
    "186 3:25.04 summer",
    "↑↓ choose enter drive it in autumn escape back q quit",
  ]

  game.press(escape)
  expect game.app.screen == log and game.app.trip == paused
  game.press("b{down}{down}{up}\r")
  expect game.app.screen is :driving and game.app.seed == 42 and game.app.ghost?.win.seed == 42
  expect game.app.trip == Trip.new(42, :autumn)
}

test "the list scrolls to the last of 100 bests" {
  set_time_limit(120s)
  save_wins(List.filled_by(100, index => u32(index + 1)))
  var game = Game.on_briefing(7, :summer)
  game.press("b")
  expect not game.rows().any(row => row.starts_with("100 "))
  game.press(down.repeat(120))
  expect game.rows().any(row => row.starts_with("> 100 "))
  game.press("\r")
  expect game.app.seed == 100 and game.app.trip == Trip.new(100, :summer)
}

test "with no bests the list says so, and escape goes back to the opening briefing" {
  var game = Game.on_briefing(7, :summer)
  game.press("b{down}\r")
  expect game.rows()[1..]
    == ["There are none yet. Reach the ridge to set one.", "escape back q quit"]
  game.press(escape)
  expect game.app.screen is :briefing
}

test "the list has a best that isn't saved, and names one that can't be read" {
  Fs.files[best_file(186)] = []
  var game = Game.driving(186, :autumn)
  game.drive_steady()
  game.press("lb")
  expect game.rows()[1] == "Can't read the saved best for field 186."
  expect game.rows()[3] == "> 186 3:25.04 autumn not saved"
}

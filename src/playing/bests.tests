// Setting a best, and what the screens say of one that can't be saved or read.
import ../best_lines { run_time }
import ../testing/game { Game }
import ../testing/keys { right }
import ../testing/pilots { careful_controls, pair_choices }
import ../testing/wins { best_file, bests_folder, steady_win, win_10s_late }
import ../view { Obstacle, prevent_saving }

with view

test "a late start wins in summer" {
  var game = Game.on_briefing(186, :summer)
  game.expect_to_show(["summer", "six minutes", "No best yet"])
  game.press("\r")
  game.drive_steady(60s)
  game.press("l")
  game.expect_to_show(["ridge at 18:37!", "Time 4:25.04. First win here. Best 4:25.04 in summer."])
}

test "a run that's lost or abandoned never counts" {
  var game = Game.driving(186, :autumn)
  game.drive_steady(60s)
  game.expect_to_show(["18:00", "Night fell with 6.6 m to go."])
  game.press("l")
  game.expect_to_show(["No best yet"])

  game.press("t{right.repeat(5)}")
  game.skip(205s)
  game.press("ltl")
  game.expect_to_show(["No best yet"])
  expect Fs.files.is_empty() and not game.screen().contains("Time")
}

test "the log compares each win with the best" {
  var game = Game.driving(186, :autumn)
  for (delay, clock, line) in [
    (10s, "17:22", "Time 3:35.04. First win here. Best 3:35.04 in autumn."),
    (0s, "17:07", "Time 3:25.04. New best by 10.00 s. Best 3:25.04 in autumn."),
    (0s, "17:07", "Time 3:25.04. Tied with your best. Best 3:25.04 in autumn."),
    (10s, "17:22", "Time 3:35.04. 10.00 s off your best. Best 3:25.04 in autumn."),
  ] {
    game.drive_steady(delay)
    game.press("l")
    game.expect_to_show(["ridge at {clock}!", line])
    game.press("t")
  }

  game.press("l")
  expect not game.screen().contains("Time")
}

test "a best is saved on the frame that arrives, and lasts through a night in winter" {
  var game = Game.on_briefing(186, :summer)
  game.press("\r{right.repeat(5)}")
  game.skip(205s)
  expect Fs.files.is_empty()
  game.wait(40ms)
  saved = Fs.files[best_file(186)]

  var later = Game.on_briefing(186, :winter)
  later.expect_to_show(["Best 3:25.04 in summer."])
  later.press("\r")
  later.drive_steady()
  later.expect_to_show(["16:30", "Night fell with 6.6 m to go."])
  later.press("l")
  later.expect_to_show(["Best 3:25.04 in summer."])
  expect Fs.files[best_file(186)] == saved
}

test "a slower win in a second game replaces nothing, and its other bests are kept" {
  var first = Game.driving(186, :autumn), second = Game.driving(186, :autumn)
  first.drive_steady()
  second.drive_steady(10s)
  second.press("l")
  second.expect_to_show(["10.00 s off your best. Best 3:25.04"])

  second.press("n")
  while second.app.trip.outcome() is none {
    second.app.trip.controls = careful_controls(second.app.trip, pair_choices)
    second.skip(500ms)
  }

  for (seed, time) in [(186, "3:25.04"), (187, run_time(second.app.trip.ticks))] {
    var third = Game.on_briefing(u32(seed), :summer)
    third.expect_to_show(["Best {time} in autumn."])
  }
}

test "a best that's cut in half is reported and left as it is, and the game plays on" {
  whole = win_10s_late.encode()
  Fs.files[best_file(186)] = whole[..whole.size / 2]
  var game = Game.on_briefing(186, :summer)
  game.expect_to_show(["Can't read the saved best for field 186.", "No best yet"])
  game.press("\r")
  expect game.app.ghost is none
  game.drive_steady()
  game.press("l")
  game.expect_to_show(["Can't read the saved best for field 186.", "3:25.04 in summer, not saved"])
  expect Fs.files[best_file(186)] == whole[..whole.size / 2]
}

test "the briefing names this field if its best can't be read, and otherwise another" {
  for seed in [7, 42, 186] { Fs.files[best_file(u32(seed))] = [] }
  (seed, named) = each((42, 42), (43, 7))
  var game = Game.on_briefing(u32(seed), :summer)
  game.expect_to_show(["Can't read the saved best for field {named}, or for 2 more."])
}

test "the briefing says if the folder can't be read" {
  Fs.files[best_file(186)] = steady_win.encode()
  Fs.denied = [bests_folder]
  var game = Game.on_briefing(7, :summer)
  game.expect_to_show(["Can't read the folder of saved bests."])
}

test "bests are under XDG_DATA_HOME, or else LOCALAPPDATA, or else HOME, and only there" {
  Fs.files["/local/six-wheels/186.best"] = steady_win.encode()
  Fs.files["/home/me/.local/share/six-wheels/186.best"] = []
  (xdg, local, best, warnings) = each<(Text, Text, Str, List<Text>)>(
    ("", "/local", "Best 3:25.04 in summer.", []),
    ("/missing", "/local", "No best yet.", []),
    ("", "", "No best yet.", ["Can't read the saved best for field 186."]),
  )
  Env.vars = Map.of_pairs([("XDG_DATA_HOME", xdg), ("LOCALAPPDATA", local), ("HOME", "/home/me")])
  var game = Game.on_briefing(186, :summer)
  game.expect_to_show([best])
  expect game.rows().filter(row => row.contains("Can't read")) == warnings
}

test "where nothing can be saved, a best counts until I quit" {
  prevent_saving(each(Obstacle.all))
  var game = Game.driving(186, :autumn)
  game.drive_steady()
  game.press("l")
  game.expect_to_show(["First win here. Best 3:25.04 in autumn, not saved."])
  expect not game.screen().contains("Can't read")
  game.press("t")
  game.drive_steady(10s)
  game.press("l")
  game.expect_to_show(["10.00 s off your best. Best 3:25.04 in autumn, not saved."])

  var later = Game.on_briefing(186, :summer)
  later.expect_to_show(["No best yet"])
}

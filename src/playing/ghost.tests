// Racing the ghost of a best.
import ../best_files
import ../testing/game { Game }
import ../testing/keys { Press, escape, right }
import ../testing/wins { steady_win }
import ../view { prevent_saving }

with view

test "a new best is the ghost from the next run, even if it can't be saved" {
  if each(false, true) { prevent_saving(:no_home) }
  var game = Game.driving(186, :autumn)
  expect not game.screen().contains("your best")
  game.drive_steady(10s)
  expect game.app.ghost is none

  game.press("lt{right.repeat(5)}")
  game.skip(20s)
  game.expect_to_show(["6.8 m ahead of your best"])
  game.skip(6m)
  expect game.app.ghost?.win.ticks == 10_752

  game.press("lt{right.repeat(5)}")
  while game.app.trip.outcome() is none {
    game.expect_to_show(["Level with your best"])
    game.skip(2s)
  }
}

test "the ghost keeps to my clock, and waits at the ridge" {
  _ = best_files.save(steady_win)
  var game = Game.driving(186, :autumn)
  game.wait(5s)
  game.expect_to_show(["3.6 m behind your best", "The brakes are on", "▒▒▒▒▒▒▒▒"])
  game.skip(5s)
  game.press(right.repeat(5))
  game.skip(10s)
  game.expect_to_show(["6.8 m behind your best"])

  for (pause, time, resume) in [("?", 1m, "\r"), ("lb", 1s, "{escape}")] {
    game.press(pause)
    game.wait(time)
    game.press(resume)
  }

  game.press("l")
  game.expect_to_show(["6.8 m behind your best"])
  game.skip(190s)
  game.expect_to_show(["1.9 m behind your best"])
  expect game.app.ghost?.trip.outcome() == :arrived
}

test "a best that another game saves while I'm on the briefing is my ghost" {
  var game = Game.on_briefing(186, :summer)
  _ = best_files.save(steady_win)
  game.press("\r")
  game.expect_to_show(["Level with your best"])
}

type Keys = List<Press> where it.size <= 20

test "the same keys give the same run, advice and log with a ghost as without" (keys: Keys) {
  var alone = Game.driving(186, :autumn)
  _ = best_files.save(steady_win)
  var racing = Game.driving(186, :autumn)
  expect alone.app.ghost is none and racing.app.ghost is not none
  for press in [right.repeat(5)] + keys.map(key => "{key.keys}") + ["l"] {
    expect racing.line() == alone.line()
    alone.skip(3s)
    racing.skip(3s)
    alone.press(press)
    racing.press(press)
    expect racing.app.trip == alone.app.trip
  }

  expect racing.screen() == alone.screen()
}

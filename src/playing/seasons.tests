// Choosing a season, and how the screens show it.
import ../controls { Controls }
import ../season { Season }
import ../testing/game { Game }
import ../testing/pilots { hold }
import ../trip { Trip }
import ../view

with view

test "the briefing, the header and the log follow the season" {
  (season, length, dark) = each(
    (Season.summer, "six", "21:00"),
    (Season.autumn, "four", "18:00"),
    (Season.winter, "three", "16:30"),
  )
  var game = Game.on_briefing(7, season)
  expect game.screen().contains("You have {length} minutes.")
  expect game.screen().contains("It's {season.name}, and dark at {dark}.")
  game.press("\r")
  expect game.screen().contains("dark at {dark}")
  game.press("l")
  expect game.screen().contains("Trip log, field 7, in {season.name}.")
}

test "on the opening briefing, s goes round the seasons" {
  var game = Game.on_briefing(7, :summer)
  for season in ["autumn", "winter", "summer"] {
    game.press(each("s", "S"))
    expect game.screen().contains("It's {season}") and game.screen().contains("s season")
  }
}

test "s does nothing during a run, and in the log it starts over in the next season" {
  var game = Game.on_briefing(186, :summer)
  game.press("ss\r")
  game.press("s?s")
  expect game.screen().contains("It's winter") and not game.screen().contains("s season")
  game.press("\r")
  hold(edit game.app.trip, Controls { throttle: 10 }, 179s)
  game.press("s?s\r")
  game.wait(960ms)
  expect not game.screen().contains("Night fell")
  game.wait(40ms)
  expect game.screen().contains("Night fell") and game.screen().contains("16:30")

  game.press("ls")
  expect game.app.screen is :driving and game.app.trip == Trip.new(186, :summer)
  game.press("ln")
  expect game.app.trip == Trip.new(187, :summer)
}

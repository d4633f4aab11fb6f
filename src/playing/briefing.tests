// The opening briefing, and the help, which is the same page.
import ../controls { Controls }
import ../ground { Ground }
import ../testing/game { Game }
import ../testing/pilots { hold }
import ../view

with view

test "the briefing comes first, and no time passes while it's open" {
  var game = Game.on_briefing(7, :summer)
  game.wait(1s)
  expect game.screen().contains("field 7") and game.screen().contains("~~~ soft drift   28%")
  game.press("\r")
  game.wait(200ms)
  game.press("?")
  game.wait(1s)
  expect game.app.screen is :help and game.app.trip.ticks == 10
}

test "the help fits in 80 by 24, with the way out of the harder holes" {
  var game = Game.driving(7, :autumn)
  game.press("?")
  page = game.screen().words().list().join(" ")
  expect page.contains(
    "back up at 7, for as much as a meter, and then charge, by turns within the gauges and at 6."
  )
  for ground in Ground.all { expect page.contains("{ground.title} {ground.friction}%") }
  for key in ["→ ← more", "space brakes", "r reverse", "1 2 3 switch", "4 switch", "l trip log"] {
    expect page.contains(key)
  }

  expect page.ends_with("? pause on this page enter drive q quit")

  // A larger terminal shows no more.
  var large = Game.driving(7, :autumn, (120, 40))
  large.press("?")
  expect large.screen().words().list().join(" ") == page
}

test "the help pauses the run, which goes on with its ruts and controls as they were" {
  var game = Game.driving(7, :autumn, (40, 14))
  hold(edit game.app.trip, Controls { throttle: 10, powered: [true, false, true] }, 2s)
  paused = game.app.trip
  game.press(each("?", "p"))
  game.wait(200ms)
  game.press("d1")
  expect game.app.screen is :help and paused.field.deepest_rut() is not none
  game.press(each("\r", " ", "?", "p"))
  expect game.app.screen is :driving and game.app.trip == paused
}

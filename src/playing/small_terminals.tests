// Terminals that are smaller than 80 by 24.
import ../best_files
import ../testing/game { Game }
import ../testing/keys { down, left }
import ../testing/wins { steady_win }
import ../view

with view

const notice = "Enlarge to 80 by 24."

// The screens that have instructions, and the keys that reach them from the opening briefing.
table Page | keys: Str {
  briefing | ""
  help     | "\r?"
  log      | "\rl"
  bests    | "b"
}

fn Game.on_page(page: Page, size: (Int, Int)) -> Game {
  _ = best_files.save(steady_win)
  var game = Game.on_briefing(186, :summer, size)
  game.press(page.keys)
  game
}

test "a small terminal is asked to be enlarged, until it is" {
  (page, size) = (each(Page.all), each((79, 24), (80, 23), (40, 10), (21, 2)))
  var game = Game.on_page(page, size), usual = Game.on_page(page, (80, 24))
  game.expect_to_show([notice])
  game.session.resize((80, 24))
  expect game.screen() == usual.screen() and not game.screen().contains("Enlarge")
  game.session.resize(size)
  game.expect_to_show([notice])
}

test "on a small terminal enter still starts a run, and driving has no notice" {
  var game = Game.driving(7, :autumn, (70, 24))
  expect game.app.screen is :driving and not game.screen().contains("Enlarge")
}

test "a narrow terminal leaves out the numbers that it would cut off" {
  var wide = Game.driving(7, :autumn), narrow = Game.driving(7, :autumn, (60, 18))
  expect wide.screen().contains("load 1114") and wide.screen().contains("0/802")
  expect narrow.screen().contains("2 middle on") and not narrow.screen().contains("load")
}

type Columns = Int where 0 <= it <= 100
type Rows = Int where 0 <= it <= 30
type Resizes = List<(Columns, Rows, u8)> where it.size <= 12

test "at any size the keys work alike, and each page has room or says that it hasn't" (
  page: Page,
  steps: Resizes,
) {
  var game = Game.on_page(page, (80, 24)), usual = Game.on_page(page, (80, 24))
  for (columns, rows, choice) in steps {
    game.session.resize((columns, rows))
    keys = usual.session.active_events().filter(event => event is :key(_, _))
    key = keys[choice % keys.size]
    if key is :key(:char('q' | 'Q'), _) { continue }
    game.session.send_event(key)
    usual.session.send_event(key)
    (screen, _) = (game.screen(), usual.screen())
    expect game.app == usual.app

    if game.app.screen is :driving or (columns >= 80 and rows >= 24) {
      expect not screen.contains("Enlarge")
    } else if columns >= 21 and rows >= 2 {
      expect screen.contains(notice)
    }
  }
}

test "it draws at any size" {
  var game = Game.driving(7, :autumn, (each(0, 1, 30, 200), each(0, 1, 2, 9, 60)))
  game.press("dddddddddd")
  game.wait(80ms)
  game.press("l{left}{left}{left}{left}")
  expect game.app.trip.ticks == 4 and game.app.screen == :log(0)
  _ = best_files.save(steady_win)
  game.press("b{down}")
  expect game.app.screen is :bests(0, _)
}

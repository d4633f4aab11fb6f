// Playing over a link that stalls, or is too slow for the game.
import ../app { App }
import ../main { last_screen, play_on_terminal }
import ../testing/link { Link, OverWire, Wire }
import ../units { ticks_per_second }

with main

// What Linux holds for a terminal that isn't being read, at most.
const usual_room = 22_000

// Plays field 186 in winter until a key quits. The link is slow for `time`, from 2 seconds in.
fn play_over_link(rate: Size, time: Duration, room: Size = usual_room) -> App {
  run_as_written()
  slows_at = Clock.monotonic() + 2s
  var app = App.new(186, :winter)
  with Wire = Link { slows_at, recovers_at: slows_at + time, rate, room }, Stdout = OverWire {} {
    play_on_terminal(edit app)
  }

  app
}

fn time_used(app: App) -> Duration { 1s * app.trip.ticks / ticks_per_second }

test "a stalled terminal holds the afternoon, and a key that I press meanwhile still pauses it" {
  set_time_limit(120s)
  (key, page) = each(("l", "Trip log"), ("?", "SIX WHEELS"))
  Stdin.after(0s, "\rddddd")
  Stdin.after(5s, key)
  Stdin.after(195s, "q")
  app = play_over_link(0, 183s)
  expect app.trip.outcome() is none and "12:03" <= app.trip.clock() <= "12:07"
  expect last_screen().contains(page)
}

test "after a stall, the run carries on from where it was, at its usual pace" {
  later = each(0s, 4s)
  Stdin.after(0s, "\rddddd")
  Stdin.after(32s + later, "q")
  app = play_over_link(0, 30s)
  expect 2s + later <= time_used(app) <= 4s + later and app.screen is :driving
}

test "40 seconds on a slow link use at most 8 seconds of the afternoon" {
  set_time_limit(120s)
  Stdin.after(0s, "\rddddd")
  Stdin.after(42s, "q")
  expect 2s < time_used(play_over_link(each(25_000, 12_000, 7_000), 40s)) <= 2s + 8s
}

test "40 seconds on a link that keeps up use 40 seconds of the afternoon" {
  set_time_limit(120s)
  Stdin.after(0s, "\rddddd")
  Stdin.after(42_020ms, "q")
  expect time_used(play_over_link(1_000_000, 40s)) == 2s + 40s
}

// How the game is being played when the link goes bad. The less that changes on the screen, the
// longer the link's room lasts.
data Setting { columns: Columns, rows: Rows, has_color: Bool, throttle: Notches }
type Columns = Int where 1 <= it <= 80
type Rows = Int where 1 <= it <= 24
type Notches = Int where 0 <= it <= 10
type Seconds = Int where 1 <= it <= 20
type Room = Int where 0 <= it <= usual_room
type Rate = Int where 1 <= it <= 50

// How much of the afternoon is used during a bad spell. I quit as it ends.
fn time_lost(setting: Setting, rate: Size, time: Duration, room: Size) -> Duration {
  (Terminal.columns, Terminal.rows) = (setting.columns, setting.rows)
  if not setting.has_color { Env.vars["NO_COLOR"] = "1" }
  Stdin.after(0s, "\r{"d".repeat(setting.throttle)}")
  Stdin.after(2s + time, "q")
  time_used(play_over_link(rate, time, room)) - 2s
}

test "no stall costs over 2 seconds of daylight" (setting: Setting, seconds: Seconds, room: Room) {
  set_time_limit(120s)
  expect time_lost(setting, 0, 1s * seconds, room) <= 2s
}

test "a slower link never uses more of the afternoon" (setting: Setting, kilobytes: Rate) {
  set_time_limit(120s)
  time = 6_020ms  // This is between two frames, so that the q can't tie with one.
  expect time_lost(setting, 500 * kilobytes, time, 0)
    <= time_lost(setting, 1000 * kilobytes, time, 0)
}

import ./controls { Controls }
import ./field { column_at }
import ./season { Season }
import ./suspension { Stance }
import ./testing/pilots { hold }
import ./testing/wins { steady, steady_win }

fn gauge_text(pull: Int, grip: Int) -> Text { gauge(pull, grip, 12).map(run => run.text).join("") }

test gauge_text {
  0, 600     => "░░░░░░······"
  300, 600   => "███░░░······"
  600, 600   => "██████······"
  601, 600   => "██████!·····"
  2700, 600  => "██████!!!!!!"
  2700, 2000 => "███████████!"
}

type Force = Int where 0 <= it <= 3400
type Width = Int where 1 <= it <= 37

test "a gauge fills its width, and shows an excess just when the pull is past the grip" (
  pull: Force,
  grip: Force,
  width: Width,
) {
  text = gauge(pull, grip, width).map(run => run.text).join("")
  expect text.char_count() == width and text.contains("!") == (pull > grip)
}

test "a gauge turns yellow before its pair spins" {
  expect gauge(510, 600, 12)[0].style != warning
  expect gauge(each(511, 600, 601), 600, 12)[0].style == warning
}

fn lever_text(throttle: Throttle) -> Text {
  "{lever(throttle).map(run => run.text).join("").trim()}"
}

test lever_text {
  0   => "Throttle ··········|·········· brakes"
  3   => "Throttle ··········|>>>······· forward 3"
  -10 => "Throttle <<<<<<<<<<|·········· reverse 10"
}

// The header, and then the instruments.
fn rows_of(trip: Trip, ghost: Ghost? = none) -> List<Text> {
  var session = ui.Session.new((80, 6))
  frame = session.render((edit provider) => with ui.View = edit provider {
    header(trip)
    instruments(trip, ghost)
  })

  frame.text().lines().map(line => "{line.trim_end()}")
}

test "three pairs on three kinds of ground each have their own panel" {
  var trip = Trip.new(7, :autumn)
  while trip.rover.x < 9_500_000 { hold(edit trip, Controls { throttle: 4 }, 20ms) }
  hold(edit trip, Controls { throttle: 10, powered: [false, false, true] }, 1200ms)
  trip.controls = Controls { throttle: -3, powered: [true, false, true] }
  expect rows_of(trip)[1..] == [
    " 1 rear   on   load 1119   2 middle off  load 1110   3 front  SPIN load 1111",
    " ███████░░░░░░░░········   ░░░░░░░░░··············   █████!!················",
    " █ crust         405/805   █ sand            0/488   █ churned       405/288",
    " Throttle ·······<<<|·········· reverse 3   0.30 m/s",
    " The wheels are spinning. Ease off!",
  ]
}

type Moves = List<Controls> where it.size <= 20

test "each panel shows its own pair's state, load, ground, pull and grip" (
  seed: u32,
  moves: Moves,
) {
  var trip = Trip.new(seed, :autumn)
  hold(edit trip, Controls { throttle: 5 }, 5s)
  for controls in moves { hold(edit trip, controls, 2s) }

  rows = rows_of(trip).map(row => row.pad_end(80).char_list())
  loads = Stance.on(trip.field, trip.rover.x).loads()
  for index, name in ["rear", "middle", "front"] {
    panel = rows[1..4].map(row => row[26 * index..26 * (index + 1)].map(c => "{c}").join(""))
    ground = trip.field.columns[column_at(trip.rover.x) + 11 * (index - 1)].ground()
    grip = loads[index] * ground.friction / 100
    pull = trip.controls.pull(Pair.all[index], trip.rover.speed).abs()
    state = match (trip.controls.powered[index], trip.rover.wheels[index].slip) {
      (false, _) => "off"
      (true, 0) => "on"
      else => "SPIN"
    }

    expect panel[0].words().list().join(" ") == "{index + 1} {name} {state} load {loads[index]}"
    expect panel[1].trim() == gauge(pull, grip, 23).map(run => run.text).join("")
    expect panel[2].words().list().join(" ") == "█ {ground.title} {pull}/{grip}"
  }
}

test "the header tracks the daylight and the way to the ridge" {
  var trip = Trip.new(7, :autumn)
  hold(edit trip, Controls { throttle: 5 }, 30s)
  hold(edit trip, Controls {}, 90s)
  expect rows_of(trip)[0]
    == " 15:00 ━━━━━━━━━────────── dark at 18:00   96 m ━━━──────────────── to the ridge"
}

test "the daylight's track is half full halfway through any afternoon" {
  (season, time) = each((Season.summer, 180s), (Season.winter, 90s))
  var trip = Trip.new(7, season)
  hold(edit trip, Controls {}, time)
  expect rows_of(trip)[0].contains(" ━━━━━━━━━────────── dark at")
}

test "each panel's state has its own color" {
  var trip = Trip.new(7, :autumn), frame = Frame.new((30, 3))
  hold(edit trip, Controls { throttle: 10, powered: [false, false, true] }, 200ms)
  trip.controls.toggle(:middle)
  (pair, state, color) = each(
    (Pair.rear, "off", idle_color),
    (Pair.middle, "on ", driving_color),
    (Pair.front, "SPIN", spinning_color),
  )
  draw_pair(edit frame, trip, pair, 0, 23)
  expect frame.runs()[0]
    .any(run => run.text.starts_with(state) and run.style.color == color.color())
}

test "the speed has no sign in reverse" {
  var trip = Trip.new(7, :autumn)
  hold(edit trip, Controls { throttle: -5 }, 1s)
  speed = (F64(-trip.rover.speed) / 1e6).to_fixed(2)
  expect trip.rover.speed < 0 and rows_of(trip)[4].ends_with(" {speed} m/s")
}

test gap_line {
  0          => "Level with your best"
  99_999     => "Level with your best"
  -99_999    => "Level with your best"
  100_000    => "0.1 m ahead of your best"
  -100_000   => "0.1 m behind your best"
  100_001    => "0.2 m ahead of your best"
  -6_700_001 => "6.8 m behind your best"
}

test "the widest gap fits in 80 columns, and leaves the advice its line" {
  var trip = Trip.new(186, :summer)
  hold(edit trip, steady, 200s)
  hold(edit trip, Controls { throttle: -10, powered: [false; 3] }, 20ms)
  rows = rows_of(trip, Ghost.new(Frozen.of(steady_win)))
  expect rows[4].contains("reverse 10") and rows[4].ends_with(" m/s  114.2 m ahead of your best")
  expect rows[5] == " Every pair is switched off. Press 4 to power them all."
}

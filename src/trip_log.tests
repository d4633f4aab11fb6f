import ./controls { Controls }
import ./dunes { start }
import ./testing/fields { flat }
import ./testing/pilots { careful_controls, drive, hold, pair_choices }

fn log_of(trip: Trip) -> Text {
  var session = ui.Session.new((80, 23))
  session
    .render((edit provider) => with ui.View = edit provider {
      show(trip, 1, 100, Bests.new(), none)
    })
    .text()
}

test percent_spun {
  0, 0    => 0
  100, 75 => 25
  100, 0  => 100
  90, 100 => 0
}

test "a clean drive turns each wheel by just the distance" {
  var trip = Trip.new(1, :autumn)
  hold(edit trip, Controls { throttle: 4 }, 6s)
  log = log_of(trip)

  // A wheel that's 60 cm across goes 1.885 m in a turn.
  expect 3_800_000 < trip.rover.traveled <= 3_900_000
  expect log.count(" 3.9 m") == 4 and log.count(" 2.1 turns") == 3 and log.count(" 0% spun") == 3
  expect log.contains("No ruts") and not log.contains("▒") and not log.contains("xx")
}

test "a trap shows as wasted turns and churned ground" {
  var trip = Trip.new(1, :autumn)
  hold(edit trip, Controls { throttle: 10 }, 4m)
  log = log_of(trip)
  expect log.contains("Night fell") and log.contains("Deepest rut") and log.contains("xR")
  expect log.lines()[3..6].all(line => line.contains("▒▒▒▒▒▒▒▒▒▒") and line.contains(" 9"))
}

test "the summary counts the sand that was moved" {
  var field = flat(:sand)
  for _ in 0..6 { field.scoop(50, :forward) }
  expect field.deepest_rut() == 50
  expect ground_summary(field)
    == "Deepest rut 20 mm, 0.1 m churned. Sand units: 6 dug out, 6 piled up."
}

// Goes forward, backs up, and then spins the front pair forward and the middle one backward.
const mixed_drive: List<(Controls, Duration)> = [
  (Controls { throttle: 5 }, 8s),
  (Controls { throttle: -4 }, 6s),
  (Controls { throttle: 6, powered: [false, false, true] }, 6s),
  (Controls { throttle: -8, powered: [false, true, false] }, 3s),
  (Controls { throttle: 6, powered: [true, false, true] }, 1s),
]

// The number that's written just before `unit`.
fn figure(row: Str, unit: Str) -> F64 {
  word = row.cut_text(unit).0.words().last() else panic("nothing is before {unit} in {row}")
  word.to_float() else panic("no number is before {unit} in {row}")
}

// Whether `row` gives `length`, which is in micrometers, rounded up to a tenth of a meter.
fn gives_length(row: Str, length: Int) -> Bool {
  shown = (figure(row, " m ") * 1e6).round()
  shown - 100_000.0 < F64(length) <= shown
}

// Drives `legs`, and compares the log with a tally of its own, which reads neither odometer.
fn expect_true_log(legs: [(Controls, Duration)]) {
  var trip = Trip.new(7, :autumn), traveled = 0, rims = [0; 3]
  for (controls, time) in legs {
    for _ in 0..time.ms() / 20 {
      from = trip.rover.x
      hold(edit trip, controls, 20ms)
      moved = trip.rover.x - from
      traveled += moved.abs()
      for index, wheel in trip.rover.wheels { rims[index] += (moved + wheel.slip / 50).abs() }
    }
  }

  rows = log_of(trip).lines().map(line => "{line} ")
  expect rows[2].starts_with(" Traveled") and gives_length(rows[2], traveled)
  for index, name in ["rear", "middle", "front"] {
    (row, rim) = (rows[3 + index], rims[index])
    expect row.starts_with(" {name}") and gives_length(row, rim)

    // A wheel that's 60 cm across goes 1.885 m in a turn.
    expect (figure(row, " turns") - F64(rim) / 1_884_955.6).abs() <= 0.0501
    expect figure(row, "% spun") == F64(max(rim - traveled, 0) * 100 / max(rim, 1))
  }
}

test "the log agrees with a tally of a drive that backs up and spins two pairs" {
  expect_true_log(mixed_drive)
}

type Moves = List<Controls> where it.size <= 20

test "the log agrees with a tally of any drive" (moves: Moves) {
  expect_true_log(moves.map(controls => (controls, 2s)))
}

fn after_mixed_drive() -> Trip {
  var trip = Trip.new(7, :autumn)
  for (controls, time) in mixed_drive { hold(edit trip, controls, time) }
  trip
}

test "each pair has its own bar, and the distance includes backing up" {
  trip = after_mixed_drive()
  expect 3_700_000 <= trip.rover.x - start < 3_800_000
  expect log_of(trip).lines()[..6].map(line => "{line.trim_end()}") == [
    " Trip log, field 1, in autumn. It's 12:36, with 112.3 m to go.",
    " No best yet.",
    " Traveled               12.2 m  ▆▆▆▆▆▆▆▆▆▆▆▆▆▆▆",
    " rear     6.5 turns =   12.2 m  ▆▆▆▆▆▆▆▆▆▆▆▆▆▆▆              0% spun away",
    " middle  10.1 turns =   19.1 m  ▆▆▆▆▆▆▆▆▆▆▆▆▆▆▆▒▒▒▒▒▒▒▒▒     36% spun away",
    " front   11.6 turns =   21.9 m  ▆▆▆▆▆▆▆▆▆▆▆▆▆▆▆▒▒▒▒▒▒▒▒▒▒▒▒▒ 44% spun away",
  ]
}

test "the route marks just the churned columns, the rover and the close-up" {
  // At this width, each column of sand has a cell.
  trip = after_mixed_drive()
  var frame = Frame.new((trip.field.columns.size, 4))
  draw_route(edit frame, trip, 20)

  var marks = trip.field.columns.map(column => if column.is_churned() { "x" } else { " " })
  marks[trip.rover.x / column_width] = "R"
  rows = frame.runs().map(row => row.map(run => run.text).join(""))
  expect rows[3] == marks.join("").trim_end() and rows[3].count("x") >= 20
  expect rows[0].char_list()[20] == 'v'
}

test "a narrow route marks a cell if any of its columns is churned" {
  trip = after_mixed_drive()
  width = each(40, 80, 200)
  var frame = Frame.new((width, 4))
  draw_route(edit frame, trip, 0)

  marks = frame.text().lines()[3].pad_end(width).char_list()
  size = trip.field.columns.size
  for x, mark in marks {
    columns = trip.field.columns[x * size / width..(x + 1) * size / width]
    expect mark == 'R' or (mark == 'x') == columns.any(column => column.is_churned())
  }
}

test "the summary counts ground that has been leveled again as churned" {
  var field = flat(:sand)
  for _ in 0..6 { field.scoop(50, :forward) }
  for _ in 0..6 { field.scoop(45, :backward) }
  expect field.columns[45].gain() == 0 and field.columns[45].is_churned()
  expect ground_summary(field)
    == "Deepest rut 5 mm, 0.2 m churned. Sand units: 2 dug out, 2 piled up."
}

test "the headline says how the run ended" {
  var parked = Trip.new(1, :autumn)
  hold(edit parked, Controls {}, 4m)
  expect headline(parked) == "Night fell with 116.0 m to go."

  won = drive(1, :autumn, now => careful_controls(now, pair_choices))
  expect headline(won) == "You reached the sunny ridge at {won.clock()}!"
  expect won.rover.x > goal and won.distance_left() == 0
}

test "the close-up shows a rut below the old surface, and its pile above it" {
  var field = flat(:sand), frame = Frame.new((20, 5))
  for _ in 0..60 { field.scoop(50, :forward) }
  draw_close_up(edit frame, field, 50)

  // The old surface is between the second row and the third. The focus is in column 10.
  rows = frame.text().lines().map(line => line.pad_end(20).char_list())
  expect rows[0][5] != ' ' and rows[2][10] == ' '
  expect [0, 19].all(x => rows[1][x] == ' ' and rows[2][x] != ' ')
}

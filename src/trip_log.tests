import ./controls { Controls }
import ./helpers { flat }
import ./pilots { hold }

fn log_of(trip: Trip) -> Text {
  var session = ui.Session.new((80, 23))
  session.render((edit provider) => with ui.View = edit provider { show(trip, 1, 100) }).text()
}

test percent_spun {
  0, 0    => 0
  100, 75 => 25
  100, 0  => 100
  90, 100 => 0
}

test meters {
  0         => "0.0 m"
  1         => "0.1 m"
  1_200_000 => "1.2 m"
}

test "a clean drive turns each wheel by just the distance" {
  var trip = Trip.new(1)
  hold(edit trip, Controls { throttle: 4 }, 6s)
  log = log_of(trip)

  // A wheel that's 60 cm across goes 1.885 m in a turn.
  expect 3_800_000 < trip.rover.traveled <= 3_900_000
  expect log.count(" 3.9 m") == 4 and log.count(" 2.1 turns") == 3 and log.count(" 0% spun") == 3
  expect log.contains("No ruts") and not log.contains("▒") and not log.contains("xx")
}

test "a trap shows as wasted turns and churned ground" {
  var trip = Trip.new(1)
  hold(edit trip, Controls { throttle: 10 }, 4m)
  log = log_of(trip)
  expect log.contains("Night fell") and log.contains("Deepest rut") and log.contains("xR")
  expect log.lines()[3..6].all(line => line.contains("▒▒▒▒▒▒▒▒▒▒") and line.contains(" 9"))
}

test "the summary counts the sand that was moved" {
  var field = flat(:sand)
  for _ in 0..6 { field.scoop(50, :forward) }
  expect field.deepest_rut() == 50
  expect ground_summary(field)
    == "Deepest rut 20 mm, 0.1 m churned. Sand units: 6 dug out, 6 piled up."
}

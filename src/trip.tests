import random
import ./advice { advise }
import ./field { column_width }
import ./testing/fields { sand_in }
import ./testing/pilots { careful_controls, drive, every_pair, hold, pair_choices }

test "a careful driver reaches the ridge in every season" (seed: u32) {
  for season in Season.all {
    trip = drive(seed, season, now => careful_controls(now, pair_choices))
    expect trip.outcome() == :arrived and trip.ticks <= 180 * ticks_per_second
  }
}

test "flooring it ends in a hole at nightfall, in every season" (seed: u32) {
  for (season, dark) in [(Season.summer, "21:00"), (:autumn, "18:00"), (:winter, "16:30")] {
    trip = drive(seed, season, _ => Controls { throttle: 10 })
    expect trip.outcome() == :nightfall and trip.clock() == dark and trip.rover.x < 30 * meter
  }
}

test "no steady throttle crosses the field, and nor does care that never shifts the power" {
  seed = u32(each(1..=3))
  for throttle in 1..=10 {
    expect drive(seed, :autumn, _ => Controls { throttle }).outcome() == :nightfall
  }

  expect drive(seed, :autumn, now => careful_controls(now, [every_pair])).outcome() == :nightfall
}

// What `Trip.new` gives for `origin`. Laying the field out again for every tenth of a meter would
// make the tests below five times as slow.
fn moved_to(usual: Trip, origin: Int) -> Trip { Trip { ..usual, rover: Rover.new(origin) } }

test "a run from further along differs only in where the rover is" (seed: u32) {
  origin = each(start + column_width, goal - column_width)
  expect Trip.new(seed, :autumn, origin) == moved_to(Trip.new(seed, :autumn), origin)
}

test "the rover can pull away without spinning from anywhere on a fresh field" (seed: u32) {
  usual = Trip.new(seed, :autumn)
  for x in start..goal by column_width {
    var trip = moved_to(usual, x)
    hold(edit trip, careful_controls(trip, pair_choices), 20ms)
    expect trip.rover.speed > 0 and not trip.rover.is_spinning()
  }
}

test "wherever it's set down, the rover stays still on its brakes and the field is the same" (
  seed: u32,
) {
  usual = Trip.new(seed, :winter)
  for x in start..goal by column_width {
    var trip = moved_to(usual, x)
    hold(edit trip, Controls {}, 100ms)
    expect trip.rover == Rover.new(x) and advise(trip) == :parked and trip.hole is none
    expect trip.field == usual.field
  }
}

test "a careful driver reaches the ridge from further along, even in winter" (seed: u32) {
  var rng = random.new(seed)
  for _ in 0..4 {
    origin = rng.between(start, goal - meter)
    expect drive(seed, :winter, now => careful_controls(now, pair_choices), origin).outcome()
      == :arrived
  }
}

test origin_before {
  0           => 6_000_000
  11_000_000  => 6_000_000
  11_100_000  => 6_100_000
  114_600_000 => 109_600_000
  121_900_000 => 116_900_000
  122_000_000 => 117_000_000
  131_900_000 => 117_000_000
}

test "a run that's over stays as it ended" {
  var trip = drive(1, :autumn, now => careful_controls(now, pair_choices))
  ended = (trip.rover, trip.ticks, sand_in(trip.field))
  hold(edit trip, Controls { throttle: -10 }, 5m)
  expect trip.outcome() == :arrived and (trip.rover, trip.ticks, sand_in(trip.field)) == ended
}

test "wild driving keeps all the sand" (seed: u32, moves: List<Controls>) {
  var trip = Trip.new(seed, :autumn)
  sand = sand_in(trip.field).sum()
  for controls in moves { hold(edit trip, controls, 3s) }
  expect sand_in(trip.field).sum() == sand
}

test "a whole afternoon of thrashing, anywhere on the field, keeps the sand and its scars" (
  seed: u32,
) {
  var rng = random.new(seed)
  var trip = Trip.new(seed, :autumn, rng.between(start, goal - meter))
  sand = sand_in(trip.field).sum()
  while trip.outcome() is none {
    churned = trip.field.columns.map(column => column.is_churned())
    powered = [rng.chance(0.6), rng.chance(0.6), rng.chance(0.6)]
    hold(
      edit trip,
      Controls { throttle: rng.between(-10, 10), powered },
      100ms * rng.between(1, 60),
    )
    expect sand_in(trip.field).sum() == sand and trip.rover.speed.abs() < 3 * meter
    for index, column in trip.field.columns { expect column.is_churned() or not churned[index] }
  }
}

test "the clock runs from noon, at the same pace in every season" {
  var trip = Trip.new(1, each(Season.all))
  expect trip.clock() == "12:00" and trip.distance_left() == 116 * meter
  hold(edit trip, Controls {}, 1m)
  expect trip.clock() == "13:30" and trip.outcome() is none
}

test "the same controls give the same rover, sand and advice in every season" (seed: u32) {
  var rng = random.new(seed), trips = Season.all.map(season => Trip.new(seed, season))
  while trips.all(trip => trip.outcome() is none) {
    powered = pair_choices[rng.below(pair_choices.size)]
    controls = Controls { throttle: rng.between(-6, 10), powered }
    for edit trip in trips { hold(edit trip, controls, 2s) }
    for trip in trips {
      expect trip.rover == trips[0].rover and trip.field == trips[0].field
      expect advise(trip) == advise(trips[0])
    }
  }
}

import random
import ./field { column_width }
import ./helpers { sand_in }
import ./pilots { careful_controls, drive, every_pair, hold, pair_choices }
import ./units { meter }

test "a careful driver reaches the ridge with an hour to spare" (seed: u32) {
  trip = drive(seed, now => careful_controls(now, pair_choices))
  expect trip.outcome() == :arrived and trip.ticks < afternoon_ticks * 5 / 6
}

test "flooring it ends in a hole at nightfall" (seed: u32) {
  trip = drive(seed, _ => Controls { throttle: 10 })
  expect trip.outcome() == :nightfall and trip.clock() == "18:00" and trip.rover.x < 30 * meter
}

test "no steady throttle crosses the field, and nor does care that never shifts the power" {
  seed = u32(each(1..=3))
  for throttle in 1..=10 {
    expect drive(seed, _ => Controls { throttle }).outcome() == :nightfall
  }

  expect drive(seed, now => careful_controls(now, [every_pair])).outcome() == :nightfall
}

test "the rover can pull away without spinning from anywhere on a fresh field" (seed: u32) {
  var trip = Trip.new(seed)
  for x in start..goal by column_width {
    (trip.rover, trip.ticks) = (Rover.new(x), 0)
    hold(edit trip, careful_controls(trip, pair_choices), 20ms)
    expect trip.rover.speed > 0 and not trip.rover.is_spinning()
  }
}

// Backs up and takes a run at the hole, again and again. Returns whether that gets the rover 3
// meters further on.
fn rocks_free(take trip: Trip, pilot: fn(Trip) -> Controls) -> Bool {
  clear = min(trip.rover.x + 3 * meter, goal)
  for attempt in 0..12 {
    hold(edit trip, Controls { throttle: -4 }, 1s + 500ms * (attempt % 3))
    hold(edit trip, Controls { throttle: 5 + attempt % 2 }, 1s)
    while trip.rover.speed > 0 and trip.rover.x < clear and trip.outcome() is none {
      hold(edit trip, pilot(trip), 200ms)
    }

    if trip.rover.x >= clear { return true }
  }

  false
}

test "wherever the rover digs in, rocking gets it out, by momentum or by shifting the power" {
  fresh = Trip.new(u32(each(1..=3)))
  for x in start..goal by meter {
    var trip = Trip { ..fresh, rover: Rover.new(x) }
    hold(edit trip, Controls { throttle: 10 }, 4s)
    hold(edit trip, Controls { throttle: 0 }, 2s)
    expect rocks_free(trip, now => now.controls)
      or rocks_free(trip, now => careful_controls(now, pair_choices))
  }
}

test "a run that's over stays as it ended" {
  var trip = drive(1, now => careful_controls(now, pair_choices))
  ended = (trip.rover, trip.ticks, sand_in(trip.field))
  hold(edit trip, Controls { throttle: -10 }, 5m)
  expect trip.outcome() == :arrived and (trip.rover, trip.ticks, sand_in(trip.field)) == ended
}

test "wild driving keeps all the sand" (seed: u32, moves: List<Controls>) {
  var trip = Trip.new(seed)
  sand = sand_in(trip.field).sum()
  for controls in moves { hold(edit trip, controls, 3s) }
  expect sand_in(trip.field).sum() == sand
}

test "a whole afternoon of thrashing, anywhere on the field, keeps the sand and its scars" (
  seed: u32,
) {
  var rng = random.new(seed), trip = Trip.new(seed)
  trip.rover = Rover.new(rng.between(start, goal - meter))
  sand = sand_in(trip.field).sum()
  while trip.outcome() is none {
    churned = trip.field.columns.map(column => column.is_churned())
    powered = [rng.chance(0.6), rng.chance(0.6), rng.chance(0.6)]
    hold(
      edit trip,
      Controls { throttle: rng.between(-10, 10), powered },
      100ms * rng.between(1, 60),
    )
    expect sand_in(trip.field).sum() == sand and trip.rover.speed.abs() < 3 * meter
    for index, column in trip.field.columns { expect column.is_churned() or not churned[index] }
  }
}

test "the clock runs from noon" {
  var trip = Trip.new(1)
  expect trip.clock() == "12:00" and trip.distance_left() == 116 * meter
  hold(edit trip, Controls {}, 1m)
  expect trip.clock() == "13:30" and trip.outcome() is none
}

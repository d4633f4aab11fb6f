import random
import ./advice { advise }
import ./controls { Throttle }
import ./field { column_width }
import ./suspension { Pair, per_pair }
import ./testing/escapes { Escape, rocks_free }
import ./testing/fields { sand_in }
import ./testing/pilots {
  as_told, careful_controls, drive, every_pair, hold, is_told_to_rock, line_for, pair_choices,
}
import ./testing/traps { Digging, dig_in, legs_of, trapped }
import ./units { meter }

test "a careful driver reaches the ridge in every season" (seed: u32) {
  for season in Season.all {
    trip = drive(seed, season, now => careful_controls(now, pair_choices))
    expect trip.outcome() == :arrived and trip.ticks <= 180 * ticks_per_second
  }
}

test "flooring it ends in a hole at nightfall, in every season" (seed: u32) {
  for (season, dark) in [(Season.summer, "21:00"), (:autumn, "18:00"), (:winter, "16:30")] {
    trip = drive(seed, season, _ => Controls { throttle: 10 })
    expect trip.outcome() == :nightfall and trip.clock() == dark and trip.rover.x < 30 * meter
  }
}

test "no steady throttle crosses the field, and nor does care that never shifts the power" {
  seed = u32(each(1..=3))
  for throttle in 1..=10 {
    expect drive(seed, :autumn, _ => Controls { throttle }).outcome() == :nightfall
  }

  expect drive(seed, :autumn, now => careful_controls(now, [every_pair])).outcome() == :nightfall
}

// What `Trip.new` gives for `origin`. Laying the field out again for every tenth of a meter would
// make the tests below five times as slow.
fn moved_to(usual: Trip, origin: Int) -> Trip { Trip { ..usual, rover: Rover.new(origin) } }

test "a run from further along differs only in where the rover is" (seed: u32) {
  origin = each(start + column_width, goal - column_width)
  expect Trip.new(seed, :autumn, origin) == moved_to(Trip.new(seed, :autumn), origin)
}

test "the rover can pull away without spinning from anywhere on a fresh field" (seed: u32) {
  usual = Trip.new(seed, :autumn)
  for x in start..goal by column_width {
    var trip = moved_to(usual, x)
    hold(edit trip, careful_controls(trip, pair_choices), 20ms)
    expect trip.rover.speed > 0 and not trip.rover.is_spinning()
  }
}

test "wherever it's set down, the rover stays still on its brakes and the field is the same" (
  seed: u32,
) {
  usual = Trip.new(seed, :winter)
  for x in start..goal by column_width {
    var trip = moved_to(usual, x)
    hold(edit trip, Controls {}, 100ms)
    expect trip.rover == Rover.new(x) and advise(trip) == :parked and trip.hole is none
    expect trip.field == usual.field
  }
}

test "a careful driver reaches the ridge from further along, even in winter" (seed: u32) {
  var rng = random.new(seed)
  for _ in 0..4 {
    origin = rng.between(start, goal - meter)
    expect drive(seed, :winter, now => careful_controls(now, pair_choices), origin).outcome()
      == :arrived
  }
}

test origin_before {
  0           => 6_000_000
  11_000_000  => 6_000_000
  11_100_000  => 6_100_000
  114_600_000 => 109_600_000
  121_900_000 => 116_900_000
  122_000_000 => 117_000_000
  131_900_000 => 117_000_000
}

test "wherever the rover digs in, rocking gets it out, by momentum or by shifting the power" {
  seed = u32(each(1..=3))
  for x in start..goal by meter {
    var trip = Trip.new(seed, :autumn, x)
    hold(edit trip, Controls { throttle: 10 }, 4s)
    hold(edit trip, Controls { throttle: 0 }, 2s)
    expect rocks_free(trip, :near_half_throttle(is_careful: false))
      or rocks_free(trip, :near_half_throttle(is_careful: true))
  }
}

test "the advice on the screen frees a rover that dug in with a pair switched off" {
  var trip = Trip.new(42, :autumn)
  dig_in(edit trip, [true, true, false])
  expect rocks_free(trip, :by_the_line)
}

test "the advice on the screen frees a rover that has only just dug in" {
  var trip = Trip.new(42, :autumn)
  dig_in(edit trip, every_pair)
  expect rocks_free(trip, :by_the_line)
}

// No one way of rocking suits every hole, and README.md has another for the rest.
test "doing what the screen says gets out of most traps, whichever pairs dug them" {
  (powered, time) = (each(pair_choices), each(4s, 20s))
  var traps = List<Trip>()
  for seed in 1..=4 {
    for x in start..goal by 2 * meter {
      var trip = Trip.new(u32(seed), :autumn, x)
      hold(edit trip, Controls { throttle: 10, powered }, time)
      if is_told_to_rock(trip) { traps.push(trip) }
    }
  }

  freed = traps.count(trip => rocks_free(copy trip, :by_the_line))
  expect traps.size >= 30 and freed * 100 >= traps.size * 95
}

test "in a hole, the line asks for what's missing, waits for its key, and never holds me up" (
  seed: u32,
) {
  var rng = random.new(seed)
  for digging in Digging.all {
    var trip = trapped(seed, rng.between(start, goal - meter), legs_of(digging, edit rng))
    spot = trip.hole?.spot else continue
    for _ in 0..8 {
      throttle = [6, 6, 6, -6, -6, -6, 1, -5, 7, -10][rng.below(10)]
      powered = if rng.chance(0.8) { every_pair } else { pair_choices[rng.between(1, 6)] }
      trip.controls = Controls { throttle, powered }

      var asked: Text? = none, slow_ticks = 0
      for _ in 0..[10, 100, 100, 1500][rng.below(4)] {
        if trip.hole?.spot != spot or trip.outcome() is not none { break }
        line = copy line_for(trip).trim_suffix(" Still stuck? Press ? for another way.")
        expect line.contains("Press 4") == (powered != every_pair)
        expect line.contains("throttle") == (powered == every_pair and throttle.abs() != 6)
        if line.contains("Keep charging") or line.contains("r to back up") { expect throttle == 6 }
        if line.contains("Keep backing") or line.contains("r to charge") { expect throttle == -6 }

        expect asked is none or asked == line
        if not line.contains("Keep") { asked = line }
        if trip.rover.speed * throttle.sign() < 3 * meter / 10 { slow_ticks += 1 }
        expect asked is not none or slow_ticks < 17 * ticks_per_second
        trip.step()
      }
    }
  }
}

// The deepest traps are on climbs of crust, such as on field 4 from 24 m and field 42 from 46 m.
test "rocking by the book gets out of a trap that was dug for 20 seconds" {
  seed = u32(each(4, 42))
  for x in start..goal by meter {
    expect rocks_free(trapped(seed, x, [(Controls { throttle: 10 }, 20s)]), :by_the_book)
  }
}

test "a deep trap holds against any steady throttle, and against care without rocking" {
  (seed, x) = each((u32(4), 24 * meter), (u32(42), 46 * meter))
  var escape = Escape.new(trapped(seed, x, [(Controls { throttle: 10 }, 20s)]))
  throttle = each(0..=10)
  while not escape.is_over() {
    escape.charge(if throttle == 0 { none } else { throttle })
  }

  expect not escape.is_free()
}

// No one way suits every trap, so this searches. Most need only the first style, and the worst of
// 200,000 needed about a hundred.
fn can_rock_free(trip: Trip) -> Bool {
  for style in 0..500 {
    if rocks_free(trip, :in_style(u32(style))) { return true }
  }

  false
}

test "however a trap was dug, and on any field, some way of rocking gets out" (seed: u32) {
  var rng = random.new(seed)
  for digging in Digging.all {
    for _ in 0..4 {
      x = rng.between(start, goal - meter)
      expect can_rock_free(trapped(seed, x, legs_of(digging, edit rng)))
    }
  }
}

// These were the hardest to leave, of every meter of 300 fields.
test "some way of rocking gets out of the worst traps" {
  (seed, from, time) = each((30, 24, 20s), (60, 38, 20s), (159, 53, 20s), (58, 50, 60s))
  expect can_rock_free(trapped(u32(seed), from * meter, [(Controls { throttle: 10 }, time)]))
}

// Whether the rover is under 0.1 m/s, with a pair that's driven spinning in churned sand.
fn is_digging(trip: Trip) -> Bool {
  trip.controls.throttle != 0 and trip.rover.speed.abs() < meter / 10 and Pair.all.any(pair => {
    trip.controls.is_powered(pair)
      and trip.rover.wheel(pair).is_spinning()
      and trip.field.ground_at(trip.rover.x + pair.offset) is :churned
  })
}

test "whatever I do, the line is about getting out for just as long as I'm in a hole" (seed: u32) {
  var rng = random.new(seed), spot: Int? = none
  var trip = Trip.new(seed, :autumn, rng.between(start, goal - 10 * meter))
  while trip.outcome() is none {
    trip.controls = Controls { throttle: rng.between(-10, 10) }
    if rng.chance(0.3) { trip.controls.powered = per_pair(_ => rng.chance(0.5)) }
    for _ in 0..rng.between(1, 8 * ticks_per_second) {
      trip.step()
      if trip.outcome() is not none { break }
      if spot is some(x) and not (x - 8 * meter < trip.rover.x < x + 3 * meter) { spot = none }
      if spot is none and is_digging(trip) { spot = trip.rover.x }

      if trip.controls.powered == [false; 3] {
        expect advise(trip) == :no_power
      } else if trip.controls.throttle == 0 {
        expect advise(trip) == :parked
      } else {
        expect is_told_to_rock(trip) == (spot is not none)
      }
    }
  }
}

test "whatever I do, the line points to the help just when a hole has lasted 90 seconds" (
  seed: u32,
) {
  var rng = random.new(seed), dug_in_at = 0
  var trip = Trip.new(seed, :summer, rng.between(start, goal - 10 * meter))
  while trip.outcome() is none {
    // Flooring it keeps a hole going, and backing up for long enough ends one.
    trip.controls = Controls { throttle: [10, 10, 6, 6, 0, -5, -6][rng.below(7)] }
    if rng.chance(0.2) { trip.controls.powered = per_pair(_ => rng.chance(0.5)) }
    for _ in 0..rng.between(1, 30 * ticks_per_second) {
      spot = trip.hole?.spot
      trip.step()
      if trip.hole?.spot != spot { dug_in_at = trip.ticks }
      if trip.hole is none { continue }

      line = line_for(trip)
      expect line.ends_with(". Still stuck? Press ? for another way.")
        == (line.starts_with("Dug in!") and trip.ticks - dug_in_at >= 90 * ticks_per_second)
    }
  }
}

test "a rover that's getting nowhere is never left without advice" (seed: u32) {
  var rng = random.new(seed)
  for x in start..goal by meter {
    var trip = Trip.new(seed, :autumn, x)
    powered = pair_choices[rng.below(pair_choices.size)]
    controls = Controls { throttle: rng.between(-5, 5), powered }
    for _ in 0..4 {
      var was_advised = false
      before = trip.rover.traveled
      for _ in 0..10 {
        hold(edit trip, controls, 200ms)
        was_advised = was_advised or advise(trip) is not none
      }

      expect was_advised or trip.rover.traveled - before > meter / 20 or trip.outcome() is not none
    }
  }
}

test "the run and the sand are the same as with no advice at all" (seed: u32) {
  var rng = random.new(seed), trip = Trip.new(seed, :autumn)
  var rover = copy trip.rover, field = copy trip.field
  while trip.outcome() is none {
    controls = if is_told_to_rock(trip) {
      as_told(trip.controls, line_for(trip))
    } else {
      Controls { throttle: rng.between(4, 10) }
    }

    before = trip.ticks
    hold(edit trip, controls, 400ms)
    for _ in before..trip.ticks { rover.step(edit field, controls) }
    expect trip.rover == rover and trip.controls == controls
  }

  expect trip.field == field
}

test "a run that's over stays as it ended" {
  var trip = drive(1, :autumn, now => careful_controls(now, pair_choices))
  ended = (trip.rover, trip.ticks, sand_in(trip.field))
  hold(edit trip, Controls { throttle: -10 }, 5m)
  expect trip.outcome() == :arrived and (trip.rover, trip.ticks, sand_in(trip.field)) == ended
}

test "wild driving keeps all the sand" (seed: u32, moves: List<Controls>) {
  var trip = Trip.new(seed, :autumn)
  sand = sand_in(trip.field).sum()
  for controls in moves { hold(edit trip, controls, 3s) }
  expect sand_in(trip.field).sum() == sand
}

test "a whole afternoon of thrashing, anywhere on the field, keeps the sand and its scars" (
  seed: u32,
) {
  var rng = random.new(seed)
  var trip = Trip.new(seed, :autumn, rng.between(start, goal - meter))
  sand = sand_in(trip.field).sum()
  while trip.outcome() is none {
    churned = trip.field.columns.map(column => column.is_churned())
    powered = [rng.chance(0.6), rng.chance(0.6), rng.chance(0.6)]
    hold(
      edit trip,
      Controls { throttle: rng.between(-10, 10), powered },
      100ms * rng.between(1, 60),
    )
    expect sand_in(trip.field).sum() == sand and trip.rover.speed.abs() < 3 * meter
    for index, column in trip.field.columns { expect column.is_churned() or not churned[index] }
  }
}

test "the clock runs from noon, at the same pace in every season" {
  var trip = Trip.new(1, each(Season.all))
  expect trip.clock() == "12:00" and trip.distance_left() == 116 * meter
  hold(edit trip, Controls {}, 1m)
  expect trip.clock() == "13:30" and trip.outcome() is none
}

test "the same controls give the same rover, sand and advice in every season" (seed: u32) {
  var rng = random.new(seed), trips = Season.all.map(season => Trip.new(seed, season))
  while trips.all(trip => trip.outcome() is none) {
    powered = pair_choices[rng.below(pair_choices.size)]
    controls = Controls { throttle: rng.between(-6, 10), powered }
    for edit trip in trips { hold(edit trip, controls, 2s) }
    for trip in trips {
      expect trip.rover == trips[0].rover and trip.field == trips[0].field
      expect advise(trip) == advise(trips[0])
    }
  }
}

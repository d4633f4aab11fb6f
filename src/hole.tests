// When a hole begins and ends, and what the line says meanwhile.
import random
import ./advice { advise }
import ./dunes { start }
import ./suspension { per_pair }
import ./testing/escapes { rocks_free }
import ./testing/pilots { every_pair, hold, is_told_to_rock, line_for, pair_choices }
import ./testing/traps { Digging, dig_in, legs_of, trapped }
import ./trip { Trip }

// Whether the rover is under 0.1 m/s, with a pair that's driven spinning in churned sand.
fn is_digging(trip: Trip) -> Bool {
  trip.controls.throttle != 0 and trip.rover.speed.abs() < meter / 10 and Pair.all.any(pair => {
    trip.controls.is_powered(pair)
      and trip.rover.wheel(pair).is_spinning()
      and trip.field.ground_at(trip.rover.x + pair.offset) is :churned
  })
}

test "whatever I do, the line is about getting out for just as long as I'm in a hole" (seed: u32) {
  var rng = random.new(seed), spot: Int? = none
  var trip = Trip.new(seed, :autumn, rng.between(start, goal - 10 * meter))
  while trip.outcome() is none {
    trip.controls = Controls { throttle: rng.between(-10, 10) }
    if rng.chance(0.3) { trip.controls.powered = per_pair(_ => rng.chance(0.5)) }
    for _ in 0..rng.between(1, 8 * ticks_per_second) {
      trip.step()
      if trip.outcome() is not none { break }
      if spot is some(x) and not (x - 8 * meter < trip.rover.x < x + 3 * meter) { spot = none }
      if spot is none and is_digging(trip) { spot = trip.rover.x }

      if trip.controls.powered == [false; 3] {
        expect advise(trip) == :no_power
      } else if trip.controls.throttle == 0 {
        expect advise(trip) == :parked
      } else {
        expect is_told_to_rock(trip) == (spot is not none)
      }
    }
  }
}

test "whatever I do, the line points to the help just when a hole has lasted 90 seconds" (
  seed: u32,
) {
  var rng = random.new(seed), dug_in_at = 0
  var trip = Trip.new(seed, :summer, rng.between(start, goal - 10 * meter))
  while trip.outcome() is none {
    // Flooring it keeps a hole going, and backing up for long enough ends one.
    trip.controls = Controls { throttle: [10, 10, 6, 6, 0, -5, -6][rng.below(7)] }
    if rng.chance(0.2) { trip.controls.powered = per_pair(_ => rng.chance(0.5)) }
    for _ in 0..rng.between(1, 30 * ticks_per_second) {
      spot = trip.hole?.spot
      trip.step()
      if trip.hole?.spot != spot { dug_in_at = trip.ticks }
      if trip.hole is none { continue }

      line = line_for(trip)
      expect line.ends_with(". Still stuck? Press ? for another way.")
        == (line.starts_with("Dug in!") and trip.ticks - dug_in_at >= 90 * ticks_per_second)
    }
  }
}

test "in a hole, the line asks for what's missing, waits for its key, and never holds me up" (
  seed: u32,
) {
  var rng = random.new(seed)
  for digging in Digging.all {
    var trip = trapped(seed, rng.between(start, goal - meter), legs_of(digging, edit rng))
    spot = trip.hole?.spot else continue
    for _ in 0..8 {
      throttle = [6, 6, 6, -6, -6, -6, 1, -5, 7, -10][rng.below(10)]
      powered = if rng.chance(0.8) { every_pair } else { pair_choices[rng.between(1, 6)] }
      trip.controls = Controls { throttle, powered }

      var asked: Text? = none, slow_ticks = 0
      for _ in 0..[10, 100, 100, 1500][rng.below(4)] {
        if trip.hole?.spot != spot or trip.outcome() is not none { break }
        line = copy line_for(trip).trim_suffix(" Still stuck? Press ? for another way.")
        expect line.contains("Press 4") == (powered != every_pair)
        expect line.contains("throttle") == (powered == every_pair and throttle.abs() != 6)
        if line.contains("Keep charging") or line.contains("r to back up") { expect throttle == 6 }
        if line.contains("Keep backing") or line.contains("r to charge") { expect throttle == -6 }

        expect asked is none or asked == line
        if not line.contains("Keep") { asked = line }
        if trip.rover.speed * throttle.sign() < 3 * meter / 10 { slow_ticks += 1 }
        expect asked is not none or slow_ticks < 17 * ticks_per_second
        trip.step()
      }
    }
  }
}

test "the advice on the screen frees a rover that dug in with a pair switched off" {
  var trip = Trip.new(42, :autumn)
  dig_in(edit trip, [true, true, false])
  expect rocks_free(trip, :by_the_line)
}

test "the advice on the screen frees a rover that has only just dug in" {
  var trip = Trip.new(42, :autumn)
  dig_in(edit trip, every_pair)
  expect rocks_free(trip, :by_the_line)
}

// No one way of rocking suits every hole, and README.md has another for the rest.
test "doing what the screen says gets out of most traps, whichever pairs dug them" {
  (powered, time) = (each(pair_choices), each(4s, 20s))
  var traps = List<Trip>()
  for seed in 1..=4 {
    for x in start..goal by 2 * meter {
      var trip = Trip.new(u32(seed), :autumn, x)
      hold(edit trip, Controls { throttle: 10, powered }, time)
      if is_told_to_rock(trip) { traps.push(trip) }
    }
  }

  freed = traps.count(trip => rocks_free(copy trip, :by_the_line))
  expect traps.size >= 30 and freed * 100 >= traps.size * 95
}

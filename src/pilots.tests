// Drivers for the tests. They know only what the dashboard shows a player.
import ./controls { Controls, Throttle, full_throttle }
import ./suspension { Pair }
import ./trip { Trip }
import ./units { ticks_per_second }

pub const every_pair = [true, true, true]

pub const pair_choices = [
  every_pair,
  [true, true, false],
  [true, false, true],
  [false, true, true],
  [true, false, false],
  [false, true, false],
  [false, false, true],
]

// The highest throttle at which every pair's pull is well within its grip.
fn safe_throttle(trip: Trip, powered: [Bool; 3]) -> Throttle {
  contacts = trip.rover.contacts(trip.field)
  for throttle in reverse 1..=full_throttle {
    controls = Controls { throttle, powered }
    holds = Pair.all.all(pair => {
      controls.pull(pair, trip.rover.speed) * 100 <= contacts[Int(pair)].grip() * 95
    })

    if holds { return throttle }
  }

  1
}

// The most throttle that will hold, with whichever choice of pairs allows the most.
pub fn careful_controls(trip: Trip, choices: [[Bool; 3]]) -> Controls {
  var best = Controls {}
  for powered in choices {
    throttle = safe_throttle(trip, powered)
    if throttle > best.throttle { best = Controls { throttle, powered } }
  }

  best
}

pub fn hold(edit trip: Trip, controls: Controls, time: Duration) {
  trip.controls = controls
  for _ in 0..time.ms() * ticks_per_second / 1000 { trip.step() }
}

// Drives to the end of the run, and looks at the controls twice a second.
pub fn drive(seed: u32, pilot: fn(Trip) -> Controls) -> Trip {
  var trip = Trip.new(seed)
  while trip.outcome() is none { hold(edit trip, pilot(trip), 500ms) }
  trip
}

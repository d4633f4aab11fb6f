// Drivers for the tests. They know only what the dashboard shows a player.
import ../advice { advise }
import ../controls { Controls, Throttle, full_throttle }
import ../dunes { start }
import ../season { Season }
import ../suspension { Pair }
import ../trip { Trip }
import ../units { ticks_per_second }

pub const every_pair = [true, true, true]

pub const pair_choices = [
  every_pair,
  [true, true, false],
  [true, false, true],
  [false, true, true],
  [true, false, false],
  [false, true, false],
  [false, false, true],
]

// The highest throttle at which every pair's pull is within `percent` of its grip.
fn safe_throttle(trip: Trip, powered: [Bool; 3], percent: Int) -> Throttle {
  contacts = trip.rover.contacts(trip.field)
  for throttle in reverse 1..=full_throttle {
    controls = Controls { throttle, powered }
    holds = Pair.all.all(pair => {
      controls.pull(pair, trip.rover.speed) * 100 <= contacts[Int(pair)].grip() * percent
    })

    if holds { return throttle }
  }

  1
}

// The most throttle that will hold, with whichever choice of pairs allows the most.
pub fn careful_controls(trip: Trip, choices: [[Bool; 3]], percent: Int = 95) -> Controls {
  var best = Controls {}
  for powered in choices {
    throttle = safe_throttle(trip, powered, percent)
    if throttle > best.throttle { best = Controls { throttle, powered } }
  }

  best
}

// The line of advice, which may be blank.
pub fn line_for(trip: Trip) -> Text { advise(trip)?.message() else "" }

pub fn is_told_to_rock(trip: Trip) -> Bool { line_for(trip).starts_with("Dug in!") }

// The controls after doing just what the words of a "Dug in!" line ask for.
pub fn as_told(take controls: Controls, line: Str) -> Controls {
  if line.contains("Press 4") { controls.powered = every_pair }
  if line.contains("Press r") { controls.reverse() }
  if line.cut_text("throttle to ").1 is some(setting) {
    notch = setting.cut('.').0.to_int() else panic("{line} gives no number")
    controls.throttle = notch
  }

  controls
}

// Switches the pairs only when told to, and keeps the throttle within the gauges unless told to
// add some, or to rock.
pub fn obedient_controls(trip: Trip, percent: Int = 95) -> Controls {
  if is_told_to_rock(trip) { return as_told(trip.controls, line_for(trip)) }

  var controls = trip.controls
  if advise(trip) == :stalled {
    controls.nudge_throttle(1)
    return controls
  }

  if advise(trip) is some(:shift_from(pair) | :shift_to(pair)) { controls.toggle(pair) }
  careful_controls(trip, [controls.powered], percent)
}

pub fn hold(edit trip: Trip, controls: Controls, time: Duration) {
  trip.controls = controls
  for _ in 0..time.ms() * ticks_per_second / 1000 { trip.step() }
}

// Drives to the end of the run, and looks at the controls twice a second.
pub fn drive(seed: u32, season: Season, pilot: fn(Trip) -> Controls, origin: Int = start) -> Trip {
  var trip = Trip.new(seed, season, origin)
  while trip.outcome() is none { hold(edit trip, pilot(trip), 500ms) }
  trip
}

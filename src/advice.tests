import random
import ./controls { Controls }
import ./dunes { goal, start }
import ./testing/pilots {
  as_told, drive, hold, is_told_to_rock, line_for, obedient_controls, pair_choices,
}
import ./units { meter }

// The first advice that's given on the way across field 1, once the rover is moving.
fn first_advice(controls: Controls) -> Advice? {
  var trip = Trip.new(1, :autumn)
  hold(edit trip, controls, 200ms)
  while advise(trip) is none and trip.outcome() is none { hold(edit trip, controls, 20ms) }
  advise(trip)
}

test first_advice {
  Controls { throttle: 0 }                               => :parked
  Controls { throttle: 5, powered: [false; 3] }          => :no_power
  Controls { throttle: 5, powered: [true, false, true] } => :shift_to(:middle)
  Controls { throttle: 1 }                               => :stalled
  Controls { throttle: 5 }                               => :shift_from(:front)
  Controls { throttle: -5 }                              => :at_lander
  Controls { throttle: 10 }                              => :ease_off
}

test "a rover that's pulling away isn't told that it has stalled" {
  var trip = Trip.new(1, :autumn)
  trip.controls.throttle = each(-1, 1, 5)
  for _ in 0..50 {
    expect advise(trip) is none
    trip.step()
  }
}

test "a rover in a trap is told to rock" {
  var trip = Trip.new(1, :autumn)
  hold(edit trip, Controls { throttle: 10 }, 30s)
  expect advise(trip) == :dug_in(:set_throttle, false)
}

test "a driver who minds the gauges and follows the advice reaches the ridge" (seed: u32) {
  expect drive(seed, each(:summer, :autumn), now => obedient_controls(now)).outcome() == :arrived
}

test "a driver who follows the advice reaches the ridge from further along too" (seed: u32) {
  var rng = random.new(seed)
  for _ in 0..4 {
    origin = rng.between(start, goal - meter)
    expect drive(seed, :autumn, now => obedient_controls(now), origin).outcome() == :arrived
  }
}

// Of 50,000 starts, only these were too slow for autumn, after long spells of rocking. Rule 10
// allows that.
test "the advice gets a driver to the ridge from the slowest starts, in summer" {
  (seed, origin) = each((u32(175), 7_400_000), (u32(251), 8_800_000))
  trip = drive(seed, :summer, now => obedient_controls(now), origin)
  expect trip.outcome() == :arrived and trip.clock() < "18:10"
}

// On field 42, the rover stalls with its middle pair in a drift. On field 0, it stalls on the
// ridge.
test "the advice gets a stalled rover going again" {
  seed = u32(each(0, 42))
  expect drive(seed, :autumn, now => obedient_controls(now)).outcome() == :arrived
}

// On the ridge, two pairs within their gauges only just match the slope, at 4 mm a second.
test "the advice gets a creeping rover going again" {
  expect drive(8675, :autumn, now => obedient_controls(now)).outcome() == :arrived
}

// On these fields, the driver digs into a pocket of drift on a climb, where it's easy to rock back
// and forth until dark.
test "the advice gets a driver who has dug in on a climb to the ridge" {
  seed = u32(each(68, 124, 178, 1472, 5655, 9620, 9963))
  expect drive(seed, :autumn, now => obedient_controls(now)).outcome() == :arrived
}

// This driver is slower, and digs in on the ridge with half a minute to spare. Turning back from a
// slow charge that was about to get through would lose the run.
test "a driver who keeps the gauges out of the yellow is talked up the ridge in time" {
  seed = u32(each(42, 299, 379))
  expect drive(seed, :autumn, now => obedient_controls(now, 85)).outcome() == :arrived
}

test "in a hole, a line that asks for a key stands out from one that doesn't" (cue: Cue) {
  advice = Advice.dug_in(cue, each(false, true))
  expect advice.is_urgent() != advice.message().contains("Keep")
}

test "every message fits in 80 columns" (advice: Advice) {
  expect advice.message().char_count() < 80
}

test "advice about a pair names that pair's own key" {
  (pair, name, key) =
    each((Pair.rear, "rear", 1), (Pair.middle, "middle", 2), (Pair.front, "front", 3))
  message = each(Advice.shift_from(pair), Advice.shift_to(pair)).message()
  expect message.starts_with("The {name} wheels") and message.contains("Press {key} ")
}

test "a rover that's getting nowhere is never left without advice" (seed: u32) {
  var rng = random.new(seed)
  for x in start..goal by meter {
    var trip = Trip.new(seed, :autumn, x)
    powered = pair_choices[rng.below(pair_choices.size)]
    controls = Controls { throttle: rng.between(-5, 5), powered }
    for _ in 0..4 {
      var was_advised = false
      before = trip.rover.traveled
      for _ in 0..10 {
        hold(edit trip, controls, 200ms)
        was_advised = was_advised or advise(trip) is not none
      }

      expect was_advised or trip.rover.traveled - before > meter / 20 or trip.outcome() is not none
    }
  }
}

test "the run and the sand are the same as with no advice at all" (seed: u32) {
  var rng = random.new(seed), trip = Trip.new(seed, :autumn)
  var rover = copy trip.rover, field = copy trip.field
  while trip.outcome() is none {
    controls = if is_told_to_rock(trip) {
      as_told(trip.controls, line_for(trip))
    } else {
      Controls { throttle: rng.between(4, 10) }
    }

    before = trip.ticks
    hold(edit trip, controls, 400ms)
    for _ in before..trip.ticks { rover.step(edit field, controls) }
    expect trip.rover == rover and trip.controls == controls
  }

  expect trip.field == field
}

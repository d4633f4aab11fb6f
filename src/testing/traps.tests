// Ways to dig the rover in.
import random
import ../controls { Controls }
import ../trip { Trip }
import ./pilots { hold, is_told_to_rock, pair_choices }

// Floors it from where the rover is, until the screen says that it's dug in.
pub fn dig_in(edit trip: Trip, powered: [Bool; 3]) {
  while not is_told_to_rock(trip) and trip.outcome() is none {
    hold(edit trip, Controls { throttle: 10, powered }, 1s)
  }
}

// A rover that has been driven from `x` with `legs`, and then braked.
pub fn trapped(seed: u32, x: Int, legs: [(Controls, Duration)]) -> Trip {
  var trip = Trip.new(seed, :autumn, x)
  for (controls, time) in legs { hold(edit trip, controls, time) }
  hold(edit trip, Controls { throttle: 0 }, 2s)
  trip
}

pub type Digging = flooring | backward | one_pair | frantic | aimless

pub fn legs_of(digging: Digging, edit rng: random.Rng) -> List<(Controls, Duration)> {
  (ahead, back) = (Controls { throttle: 10 }, Controls { throttle: -10 })
  match digging {
    :flooring => [(ahead, 1s * rng.between(4, 60))]
    :backward => [(back, 30s)]
    :one_pair => [(Controls { ..ahead, powered: pair_choices[rng.between(4, 6)] }, 30s)]
    :frantic => List.filled_by(16, index => if index % 2 == 0 { (back, 1s) } else { (ahead, 4s) })
    :aimless => List.filled_by(10, _ => {
      powered = pair_choices[rng.below(pair_choices.size)]
      (Controls { throttle: rng.between(-10, 10), powered }, 100ms * rng.between(1, 60))
    })
  }
}

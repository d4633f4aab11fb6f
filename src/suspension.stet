// The rocker-bogie suspension, seen from the side. The bogie is a seesaw on the rear and middle
// wheels. The rocker is a longer one, from the bogie's pivot to the front wheels, and carries the
// body.
import ./field { Field }
import ./ground { Load }
import ./units { millimeter, slope_scale }

pub const mass = 900     // in kilograms
pub const weight = 3340  // on Mars
pub const wheel_radius = 300 * millimeter
pub const wheel_spacing = 1100 * millimeter

// How far the center of mass and the bogie's pivot are above the hubs. The higher they are, the
// more a slope throws the weight onto the lower wheels.
const center_height = 700 * millimeter
pub const pivot_height = 350 * millimeter

// `offset` is how far ahead of the body's center the pair is.
pub table Pair | offset: Int {
  rear         | -wheel_spacing
  middle       | 0
  front        | wheel_spacing
}

// A value for each pair, from the rear.
pub fn per_pair<T>(value_for: fn(Pair) -> T) -> [T; 3] {
  [value_for(:rear), value_for(:middle), value_for(:front)]
}

// How the rover sits on the ground. `heights` has the bottom of each pair, from the rear.
pub data Stance { heights: [Int; 3] }

pub fn Stance.on(field: Field, x: Int) -> Stance {
  Stance { heights: per_pair(pair => field.wheel_height(x + pair.offset)) }
}

pub fn Stance.height(self, pair: Pair) -> Int { @heights[Int(pair)] }

// The slope from the rear wheels to the middle ones.
pub fn Stance.bogie_tilt(self) -> Int {
  (@height(:middle) - @height(:rear)) * slope_scale / wheel_spacing
}

// The slope of the rocker, and so of the body.
pub fn Stance.pitch(self) -> Int {
  bogie_height = (@height(:rear) + @height(:middle)) / 2
  (@height(:front) - bogie_height) * slope_scale / (wheel_spacing * 3 / 2)
}

// The part of `load` that's on the front end of a lever, when it bears down `from_rear` along it.
// If that's beyond an end, the other end lifts and carries nothing.
fn front_share(load: Load, from_rear: Int, length: Int) -> Load {
  require length > 0
  claim result <= load

  load * from_rear.clamp(0, length) / length
}

// The load on each pair, from the rear.
pub fn Stance.loads(self) -> [Load; 3] {
  // The wheels carry the whole rover, and nothing more.
  claim result[0] + result[1] + result[2] == weight

  body_shift = center_height * @pitch() / slope_scale
  front = front_share(weight, wheel_spacing / 2 - body_shift, wheel_spacing * 3 / 2)
  on_bogie = weight - front
  pivot_shift = pivot_height * @bogie_tilt() / slope_scale
  middle = front_share(on_bogie, wheel_spacing / 2 - pivot_shift, wheel_spacing)
  [on_bogie - middle, middle, front]
}

// The colors and marks that mean the same thing on every screen.
import ./ground { Ground }
import ./picture { Rgb, rgb }
import ./suspension { Pair }
import ./trip { Trip }

pub const driving_color = rgb(96, 220, 130)
pub const spinning_color = rgb(255, 84, 64)
pub const idle_color = rgb(128, 128, 138)

pub fn state_color(trip: Trip, pair: Pair) -> Rgb {
  if trip.rover.wheel(pair).is_spinning() { return spinning_color }
  if trip.controls.is_powered(pair) { driving_color } else { idle_color }
}

pub table color_of(ground: Ground) -> Rgb {
  :rock    => rgb(168, 172, 180)
  :crust   => rgb(168, 62, 44)
  :packed  => rgb(122, 94, 52)
  :sand    => rgb(226, 138, 66)
  :drift   => rgb(252, 222, 150)
  :churned => rgb(84, 44, 32)
}

// These tell the kinds of ground apart without color.
pub table mark_of(ground: Ground) -> Str {
  :rock    => "#"
  :crust   => "="
  :packed  => "_"
  :sand    => "·"
  :drift   => "~"
  :churned => "x"
}

pub const deep_sand = rgb(150, 84, 50)

test "every kind of ground has its own color and mark" {
  expect Set.of(Ground.all.map(ground => color_of(ground))).size == Ground.all.size
  expect Set.of(Ground.all.map(ground => "{mark_of(ground)}")).size == Ground.all.size
}

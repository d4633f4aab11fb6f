// Lays out a field of dunes. The same seed always gives the same field.
import random
import ./field { Column, Field, column_width, unit_height }
import ./ground { Ground }
import ./units { meter, slope_scale }

// Where the rover usually starts, and where the ridge's sunlit top begins.
pub const start = 6 * meter
pub const goal = 122 * meter

// Lengths here are in columns, and heights in units of sand.
const landing_length = 100
const landform_length = 140
const ridge_length = 80
const summit_length = 60
const plateau_length = 100

// This is the distance between two pairs, so a pocket of drift holds just one at a time.
const pocket_length = 11

const sand_depth = 160

// Beside bare rock, the sand deepens by this much with each column.
const shelving = 20

type Landform = dune | basin | crusted_dune | outcrop

// After a first dune to learn on, these come in any order.
const later_landforms: List<Landform> = [
  :dune,
  :basin,
  :basin,
  :crusted_dune,
  :crusted_dune,
  :outcrop,
]

// The surface of the ground, as it's built up from left to right.
type Profile { heights: List<Int> = [0], grounds: List<Ground> = [:crust] }

// Adds a stretch that's level at both ends, and has the slope `steepest` halfway.
fn Profile.add(edit self, length: Int, steepest: Int, ground: Ground) {
  base = @heights[@heights.size - 1]
  rise = steepest * length * column_width * 2 / (3 * slope_scale * unit_height)
  for step in 1..=length {
    @heights.push(base + rise * step * step * (3 * length - 2 * step) / length.pow(3))
    @grounds.push(ground)
  }
}

// Changes the ground in part of what has been added.
fn Profile.cover(edit self, from: Int, length: Int, ground: Ground) {
  for index in from..from + length { @grounds[index] = ground }
}

// Adds a firm climb with two pockets of drift. They're too far apart for the rover to be in both at
// once, so there are always two pairs with grip.
fn Profile.add_climb(edit self, edit rng: random.Rng, length: Int, steepest: Int, ground: Ground) {
  foot = @heights.size
  @add(length, steepest, ground)
  @cover(foot + rng.between(14, 18), pocket_length, :drift)
  @cover(foot + rng.between(54, 58), pocket_length, :drift)
}

fn Profile.add_landform(edit self, edit rng: random.Rng, landform: Landform) {
  first = @heights.size
  match landform {
    :dune => {
      @add(rng.between(65, 80), rng.between(150, 180), :sand)
      @add(rng.between(35, 45), -rng.between(280, 360), :drift)
    }
    :basin => {
      @add(rng.between(25, 35), -rng.between(150, 220), :crust)
      @add(rng.between(20, 30), 0, :drift)
      @add(rng.between(40, 55), rng.between(45, 70), :drift)
    }
    :crusted_dune => {
      @add_climb(edit rng, rng.between(80, 88), rng.between(205, 235), :crust)
      @add(rng.between(38, 45), -rng.between(380, 460), :sand)
    }
    :outcrop => for _ in 0..4 {
      bump = rng.between(300, 420)
      @add(8, bump, :rock)
      @add(8, -bump, :rock)
      @add(rng.between(10, 16), 0, :drift)
    }
  }

  @add(first + landform_length - @heights.size, 0, :sand)
}

fn Profile.column(self, index: Int) -> Column {
  var depth = sand_depth
  for other in max(index - sand_depth / shelving, 0)..min(
    index + sand_depth / shelving,
    @grounds.size,
  ) {
    if @grounds[other] is :rock { depth = min(depth, (other - index).abs() * shelving) }
  }

  Column.new(@heights[index] - depth, depth, @grounds[index])
}

pub fn generate(seed: u32) -> Field {
  var rng = random.new(seed), profile = Profile {}, landforms = copy later_landforms
  rng.shuffle(edit landforms)

  profile.add(landing_length - 1, 0, :crust)
  profile.add_landform(edit rng, :dune)
  for landform in landforms { profile.add_landform(edit rng, landform) }
  profile.add_climb(edit rng, ridge_length, rng.between(270, 280), :rock)
  profile.add(summit_length, 400, :rock)
  profile.add(plateau_length, 0, :rock)

  Field.new(List.filled_by(profile.heights.size, index => profile.column(index)))
}

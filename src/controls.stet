// What the player has set, and how hard that makes each motor pull.
import ./stated
import ./suspension { Pair }
import ./units { millimeter }

pub const full_throttle = 10

// All the motors together pull this hard at full throttle from a standstill.
pub const max_pull = 2700

// A motor pulls less as it speeds up, and not at all at this speed.
const free_speed = 2400 * millimeter

// Below zero is reverse, and zero puts the brakes on.
pub type Throttle = Int where -full_throttle <= it <= full_throttle

pub data Controls { throttle: Throttle = 0, powered: [Bool; 3] = [true; 3] }

pub fn Controls.is_powered(self, pair: Pair) -> Bool { @powered[Int(pair)] }

pub fn Controls.is_braking(self) -> Bool { @throttle == 0 }

// The lever stops at either end.
pub fn Controls.nudge_throttle(edit self, notches: Throttle) {
  @throttle = (@throttle + notches).clamp(-full_throttle, full_throttle)
}

pub fn Controls.reverse(edit self) { @throttle = -@throttle }

pub fn Controls.toggle(edit self, pair: Pair) {
  claim @throttle == old @throttle
  claim every other in Pair.all {
    (@is_powered(other) != (old self).is_powered(other)) == (other == pair)
  }

  @powered[Int(pair)] = not @is_powered(pair)
}

// The pull of this pair's motor from a standstill. The pairs that are on share the power equally.
pub fn Controls.share(self, pair: Pair) -> Int {
  if not @is_powered(pair) { return 0 }
  max_pull * @throttle / full_throttle / @powered.count(is_on => is_on)
}

// Switching a pair off hands its power to the others, so the total depends only on the throttle.
claim every controls: Controls {
  if Pair.all.any(pair => controls.is_powered(pair)) {
    (controls.share(:rear) + controls.share(:middle) + controls.share(:front)) * full_throttle
      == max_pull * controls.throttle
  }
}

// No pair that's on gets more than another.
claim every controls: Controls, one: Pair, other: Pair {
  if controls.is_powered(one) and controls.is_powered(other) {
    controls.share(one) == controls.share(other)
  }
}

// A motor's share fades to nothing as its rims reach 2.4 meters a second the way it's turning them.
pub spec fn Controls.faded_share(self, pair: Pair, rim_speed: Int) -> Int {
  speed = if @throttle < 0 { -rim_speed } else { rim_speed }
  @share(pair) * (stated.free_speed() - max(0, min(speed, stated.free_speed())))
    / stated.free_speed()
}

// The pull of this pair's motor while its rims are moving at `rim_speed`.
pub fn Controls.pull(self, pair: Pair, rim_speed: Int) -> Int {
  claim if not @is_powered(pair) { result == 0 }
  claim if @throttle >= 0 { 0 <= result <= @share(pair) } else { @share(pair) <= result <= 0 }
  claim if rim_speed == 0 { result == @share(pair) }
  claim result == @faded_share(pair, rim_speed)

  speed_with_throttle = (rim_speed * @throttle.sign()).clamp(0, free_speed)
  @share(pair) * (free_speed - speed_with_throttle) / free_speed
}

test "the pairs that are on share the power" {
  var controls = Controls { throttle: 5 }
  expect Pair.all.map(pair => controls.pull(pair, 0)) == [450, 450, 450]
  controls.toggle(:front)
  expect Pair.all.map(pair => controls.pull(pair, 0)) == [675, 675, 0]
  controls.reverse()
  expect Pair.all.map(pair => controls.pull(pair, 0)) == [-675, -675, 0]
}

test "a motor fades as it speeds up, but not when it's rolled backward" {
  controls = Controls { throttle: 10 }
  expect controls.pull(:rear, free_speed / 2) == 450 and controls.pull(:rear, 2 * free_speed) == 0
  expect controls.pull(:rear, -free_speed) == 900
}

test "the throttle stops at either end" {
  notch = each(-1, 1)
  var controls = Controls {}
  for _ in 0..15 { controls.nudge_throttle(notch) }
  expect controls.throttle == notch * 10
}

// Being dug in, and how to rock out. This only watches the run, for the sake of the advice.
import ./controls { Controls }
import ./dunes { goal }
import ./field { Field }
import ./rover { Rover }
import ./stated
import ./suspension { Pair }
import ./units { meter, millimeter, ticks_per_second }

// The rover has left a hole once it's this far past the spot, or this far short of it.
const clear_ahead = 3 * meter
const clear_behind = 8 * meter

// With every pair on, this is about as hard as they can pull on packed sand without spinning.
pub const rocking_throttle = 6

// A swing gets this long to turn the rover around. After that, a slower one mostly just digs.
const ticks_to_turn = ticks_per_second * 6 / 5
const swing_speed = 300 * millimeter

// A slow charge is still worth finishing if it will get out within this long.
const ticks_to_grind_out = 15 * ticks_per_second

// How far to back up, by turns. With just one length, the rover can fall into a rhythm that gets
// nowhere.
const backing_distances = [1000 * millimeter, 700 * millimeter, 500 * millimeter]

// By this time the line has got out of most holes, so it's worth trying the help's way.
const ticks_of_patience = 90 * ticks_per_second

// What to do now, to get out.
pub type Cue = switch_all_on | set_throttle | keep_backing | keep_charging | back_up | charge

pub fn Cue.asks_for_key(self) -> Bool { self is not :keep_backing | :keep_charging }

// Once a swing is judged, the decision stands, so that the advice can't waver.
type Decision = carry_on | turn_around

// A stretch in which the controls are left alone.
data Swing { controls: Controls, from: Int, ticks: Size = 0, decision: Decision? = none }

pub type Hole {
  // Where the rover dug in.
  pub readonly spot: Int,
  // How long ago that was.
  pub readonly ticks: Size = 0,
  swing: Swing,
  // How many times it has been time to stop backing up.
  times_backed_up: Size = 0,
}

pub fn Hole.is_stubborn(self) -> Bool { @ticks >= ticks_of_patience }

fn is_digging_in(rover: Rover, field: Field, controls: Controls) -> Bool {
  not controls.is_braking() and rover.is_crawling() and Pair.all.any(pair => {
    controls.is_powered(pair)
      and rover.wheel(pair).is_spinning()
      and field.ground_at(rover.x + pair.offset) is :churned
  })
}

// The hole that the rover is in after a tick, given the one that it was in before.
pub fn hole_after(before: Hole?, rover: Rover, field: Field, controls: Controls) -> Hole? {
  // A hole lasts until the rover is 3 m past its spot or 8 m short of it, whatever the controls. A
  // new one is where the rover is.
  claim if before is some(was)
      and -stated.clear_behind() < rover.x - was.spot < stated.clear_ahead() {
    result?.spot == was.spot
  } else {
    result is none or result?.spot == rover.x
  }

  // Each hole counts its ticks from zero, whatever the controls.
  claim if result is some(now) {
    now.ticks == if before is some(was) and was.spot == now.spot { was.ticks + 1 } else { 0 }
  }

  // Rule 8: while it lasts, no tick takes back a request for a key.
  claim if before is some(was) and result is some(now) and now.spot == was.spot {
    not was.cue(controls).asks_for_key() or now.cue(controls) == was.cue(controls)
  }

  if before is some(was) and -clear_behind < rover.x - was.spot < clear_ahead {
    var hole = was
    hole.ticks += 1
    hole.watch_swing(rover, field, controls)
    return hole
  }

  if not is_digging_in(rover, field, controls) { return none }
  Hole { spot: rover.x, swing: Swing { controls, from: rover.x } }
}

fn Hole.watch_swing(edit self, rover: Rover, field: Field, controls: Controls) {
  if controls != @swing.controls { @swing = Swing { controls, from: rover.x } }
  if @swing.decision is not none or setup_cue(controls) is not none { return }

  @swing.ticks += 1
  is_slow = @swing.ticks >= ticks_to_turn and rover.speed * controls.throttle.sign() < swing_speed
  if controls.throttle > 0 {
    if not is_slow { return }
    @swing.decision = if @will_get_out(rover, field, controls) { :carry_on } else { :turn_around }
  } else if is_slow or @swing.from - rover.x >= @backing_distance() {
    @swing.decision = :turn_around
    @times_backed_up += 1
  }
}

fn Hole.backing_distance(self) -> Int {
  backing_distances[@times_backed_up % backing_distances.size]
}

// Whether the rest of this charge will end the hole, or the run, soon enough.
fn Hole.will_get_out(self, rover: Rover, field: Field, controls: Controls) -> Bool {
  clear = min(@spot + clear_ahead, goal)
  rover.look_ahead(field, controls, ticks_to_grind_out, stop_at: clear).x >= clear
}

// What has to change before the controls are set for rocking, if anything.
fn setup_cue(controls: Controls) -> Cue? {
  if controls.powered != [true; 3] { return :switch_all_on }
  if controls.throttle.abs() != rocking_throttle { :set_throttle } else { none }
}

pub fn Hole.cue(self, controls: Controls) -> Cue {
  spec are_all_on = not controls.powered.has(false)

  // It asks for just what's missing, and knows which way the throttle is.
  claim match result {
    :switch_all_on => not are_all_on
    :set_throttle => are_all_on and controls.throttle.abs() != stated.rocking_throttle()
    :keep_charging | :back_up => are_all_on and controls.throttle == stated.rocking_throttle()
    :keep_backing | :charge => are_all_on and controls.throttle == -stated.rocking_throttle()
  }

  if setup_cue(controls) is some(cue) { return cue }

  // This answers r at once, and doesn't wait for the tick that starts the next swing.
  is_time_to_turn = @swing.controls == controls and @swing.decision == :turn_around
  match (controls.throttle > 0, is_time_to_turn) {
    (true, false) => :keep_charging
    (true, true) => :back_up
    (false, false) => :keep_backing
    (false, true) => :charge
  }
}

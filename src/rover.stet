// The rover as a whole: three pairs of wheels push one body along the field.
import ./controls { Controls }
import ./field { Field, column_width, follows_from, is_undisturbed }
import ./ground { Ground, Load, grip, rolling_resistance }
import ./stated
import ./suspension { Pair, Stance, mass, per_pair }
import ./units { meter, millimeter, slope_scale, ticks_per_second }
import ./wheel { Wheel, is_over, speed_change }

// Plowing through sand costs this many newtons at a meter a second, and grows with its square.
const drag = 1300

// The rover can't come closer than this to either end of the field.
pub const end_margin = 4 * meter

// A rover that's slower than this is getting nowhere.
pub const crawl = 100 * millimeter

// Where one pair meets the ground.
pub data Contact { ground: Ground, load: Load, slope: Int }

pub fn Contact.grip(self) -> Int { grip(@load, @ground) }

pub type Rover {
  // The position of the middle wheels.
  pub readonly x: Int,
  // Where it was set down.
  pub readonly origin: Int,
  pub readonly speed: Int = 0,
  // How far the rover has moved, in either direction.
  pub readonly traveled: Size = 0,
  pub readonly wheels: [Wheel; 3],
}
  // It only gets anywhere by traveling there.
  claim (@x - @origin).abs() <= @traveled
  claim every method { @origin == old @origin }

pub fn Rover.new(x: Int) -> Rover {
  claim result.x == x and result.origin == x and result.speed == 0 and result.traveled == 0
  claim every wheel in result.wheels { wheel.slip == 0 and wheel.turned == 0 }

  Rover { x, origin: x, wheels: [Wheel.new(); 3] }
}

pub fn Rover.wheel(self, pair: Pair) -> Wheel { @wheels[Int(pair)] }

pub fn Rover.is_spinning(self) -> Bool { @wheels.any(each => each.is_spinning()) }

pub fn Rover.is_crawling(self) -> Bool { @speed.abs() < crawl }

// The contact of each pair, from the rear.
pub fn Rover.contacts(self, field: Field) -> [Contact; 3] {
  // Each pair has its own load, and the ground and the slope that are under it.
  claim every pair in Pair.all {
    result[Int(pair)].load == Stance.on(field, @x).loads()[Int(pair)]
      and result[Int(pair)].ground
        == field.columns[(@x + pair.offset).floor_div(column_width)].ground()
      and result[Int(pair)].slope == field.slope(@x + pair.offset)
  }

  loads = Stance.on(field, @x).loads()
  per_pair(pair => {
    x = @x + pair.offset
    Contact { ground: field.ground_at(x), load: loads[Int(pair)], slope: field.slope(x) }
  })
}

// These spec functions work the physics out again, apart from the code and its constants, so that a
// slip in either shows.

// A newton changes the speed of 900 kg by 200/9 micrometers a second, in one tick.
spec fn speed_from(force: Int) -> Int { force * 200 / 9 }

// What the slope under a pair, in thousandths, does to the body. It's negative on a climb.
spec fn gravity(contact: Contact) -> Int { -(contact.load * contact.slope / 1000) }

// The ground's resistance is a percentage of the load.
spec fn rolling(contact: Contact) -> Int { contact.load * contact.ground.resistance / 100 }

// The drag grows with the square of the speed, which is taken in whole millimeters a second.
spec fn plowing(speed: Int) -> Int {
  stated.drag() * ((speed / 1000) * (speed / 1000)) / 1_000_000
}

spec fn Rover.traction(self, pair: Pair, contact: Contact, controls: Controls) -> Int {
  wheel = @wheels[Int(pair)]
  wheel.push(controls.faded_share(pair, @speed + wheel.slip), grip(contact.load, contact.ground))
}

spec fn Rover.braking(self, pair: Pair, contact: Contact, controls: Controls) -> Int {
  is_braked = controls.throttle == 0 and @wheels[Int(pair)].slip == 0
  if is_braked { grip(contact.load, contact.ground) } else { 0 }
}

// The speed after one tick, unless the field ends first.
spec fn Rover.next_speed(self, contacts: [Contact; 3], controls: Controls) -> Int {
  push = Pair.all.sum(pair => {
    @traction(pair, contacts[Int(pair)], controls) + gravity(contacts[Int(pair)])
  })

  friction = Pair.all.sum(pair => {
    @braking(pair, contacts[Int(pair)], controls) + rolling(contacts[Int(pair)])
  })

  free = @speed + speed_from(push)
  lost = speed_from(plowing(@speed) + friction)
  if free > lost { free - lost } else if free < -lost { free + lost } else { 0 }
}

// Advances by one tick. The rules are those of NOTES.md.
pub fn Rover.step(edit self, edit field: Field, controls: Controls) {
  spec was = old self

  // Rules 1 and 2: no sand comes or goes, and no trace of a rut is wiped out.
  claim follows_from(old field, field)

  // Rule 2: sand stays where it is unless a pair is spinning close to it.
  claim every index in 0..field.columns.size {
    is_undisturbed(old field, field, index)
      or any pair in Pair.all { @wheel(pair).can_disturb(@x + pair.offset, index) }
  }

  // Rule 2: nothing else about a column changes either, unless a pair is rolling over it.
  claim every index in 0..field.columns.size {
    field.columns[index] == (old field).columns[index] or any pair in Pair.all {
      @wheel(pair).can_disturb(@x + pair.offset, index)
        or (@x != was.x and is_over(@x + pair.offset, index))
    }
  }

  // Rule 3: a pair that was holding spins exactly when its motor pulls harder than it grips.
  claim every pair in Pair.all {
    limit = was.contacts(old field)[Int(pair)].grip()
    was.wheel(pair).is_spinning()
      or @wheel(pair).is_spinning() == (controls.pull(pair, was.speed).abs() > limit)
  }

  // Rule 3: the body's speed changes by just what the pairs, the slopes and friction give it, and
  // it moves at that speed. Only an end of the field stops it otherwise.
  claim {
    speed = was.next_speed(was.contacts(old field), controls)
    x = was.x + speed / ticks_per_second
    if stated.end_margin() <= x <= field.columns.size * column_width - stated.end_margin() {
      @speed == speed and @x == x
    } else {
      @speed == 0 and @x == was.x
    }
  }

  // Rule 4: a pair that's switched off can only spin down, so it never starts to spin.
  claim every pair in Pair.all {
    controls.is_powered(pair) or @wheel(pair).slip.abs() <= was.wheel(pair).slip.abs()
  }

  // Rule 6: the odometer is exact.
  claim @traveled == was.traveled + (@x - was.x).abs()

  // Rule 6: each pair's rims go as far as the rover, plus their own slip. Either way is turning.
  claim every pair in Pair.all {
    (before, after) = (was.wheel(pair), @wheel(pair))
    after.rotation - before.rotation == @x - was.x + after.slip / ticks_per_second
      and after.turned - before.turned == (after.rotation - before.rotation).abs()
  }

  // This follows from the last two, and is rule 6 as a player would put it. A pair's turning
  // differs from the distance by no more than it slipped, and so not at all unless it's spinning.
  claim every pair in Pair.all {
    excess = @wheel(pair).turned - was.wheel(pair).turned - (@traveled - was.traveled)
    excess.abs() * ticks_per_second <= @wheel(pair).slip.abs()
  }

  contacts = @contacts(field)
  @push_body(contacts, controls)
  moved = @move_within(field)
  for edit wheel in @wheels { wheel.turn(moved) }

  // Each pair works on the ground where it has come to.
  for pair in Pair.all {
    edit wheel = @wheels[Int(pair)]
    wheel.work_ground(edit field, @x + pair.offset, contacts[Int(pair)].load, moved != 0)
  }
}

// What one pair does to the body. `push` is forward, and `friction` is against the motion.
data Forces { push: Int, friction: Int }

fn Rover.drive(edit self, pair: Pair, contact: Contact, controls: Controls) -> Forces {
  claim result.push == (old self).traction(pair, contact, controls) + gravity(contact)
  claim result.friction == (old self).braking(pair, contact, controls) + rolling(contact)

  // Even a spinning pair, whose push doesn't show it, gets just its own motor's pull.
  claim before Wheel.drive(_, given, _, _) {
    given == controls.faded_share(pair, old @speed + (old @wheels)[Int(pair)].slip)
  }

  // Driving, spinning and braking together never take more than the pair's grip.
  claim (result.push - gravity(contact)).abs() + (result.friction - rolling(contact))
    <= grip(contact.load, contact.ground)

  // A spinning pair is already using its grip, even in the tick in which it stops spinning.
  brakes = if controls.is_braking() and not @wheel(pair).is_spinning() { contact.grip() } else { 0 }
  pull = controls.pull(pair, @speed + @wheel(pair).slip)
  traction = @wheels[Int(pair)].drive(pull, contact.load, contact.ground)
  Forces {
    push: traction - contact.load * contact.slope / slope_scale,
    friction: brakes + rolling_resistance(contact.load, contact.ground),
  }
}

// Changes the speed by the forces on each pair.
fn Rover.push_body(edit self, contacts: [Contact; 3], controls: Controls) {
  claim @speed == (old self).next_speed(contacts, controls)

  spec was = self
  rear = @drive(:rear, contacts[0], controls)
  middle = @drive(:middle, contacts[1], controls)
  front = @drive(:front, contacts[2], controls)
  push = rear.push + middle.push + front.push
  plowed = drag * (@speed / millimeter).pow(2) / (meter / millimeter).pow(2)
  friction = plowed + rear.friction + middle.friction + front.friction

  // Each of these matches one part of `next_speed`.
  prove plowed == plowing(@speed)
  prove speed_change(push, mass) == speed_from(push)
  prove speed_change(friction, mass) == speed_from(friction)
  prove friction >= 0
  prove push == Pair.all.sum(pair => {
    was.traction(pair, contacts[Int(pair)], controls) + gravity(contacts[Int(pair)])
  })

  prove friction - plowed == Pair.all.sum(pair => {
    was.braking(pair, contacts[Int(pair)], controls) + rolling(contacts[Int(pair)])
  })

  // Friction can stop the rover or hold it, but never sends it the other way.
  unchecked = @speed + speed_change(push, mass)
  @speed = unchecked.sign() * max(unchecked.abs() - speed_change(friction, mass), 0)
}

// Moves at the current speed, and returns how far. Either end of the field stops the rover dead.
fn Rover.move_within(edit self, field: Field) -> Int {
  moved = @speed / ticks_per_second
  if not (end_margin <= @x + moved <= field.length() - end_margin) {
    @speed = 0
    return 0
  }

  @x += moved
  @traveled += moved.abs()
  moved
}

// The rover as it would be after `ticks` with these controls, or on the tick when it first reaches
// `stop_at`. This drives a copy on sand of its own, so the run is left as it is.
pub fn Rover.look_ahead(
  self,
  field: Field,
  controls: Controls,
  ticks: Int,
  stop_at: Int? = none,
) -> Rover {
  var ahead = copy self, sand = copy field
  for _ in 0..ticks {
    ahead.step(edit sand, controls)
    if stop_at is some(x) and ahead.x >= x { break }
  }

  ahead
}

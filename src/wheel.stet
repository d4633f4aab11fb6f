// One pair of wheels: whether it holds or spins, and what that does to the sand.
import ./field { Direction, Field, column_at, column_width, follows_from, is_undisturbed }
import ./ground { Ground, Load, grip }
import ./stated
import ./units { meter, millimeter, ticks_per_second }

// How hard a pair is to spin up, as a mass in kilograms at its rims.
const inertia = 250

// A spinning pair loses up to this percentage of its grip, which it does at `full_spin`.
const spin_penalty = 20
const full_spin = 600 * millimeter

// In a drift, a pair scoops a unit of sand each time that its rims slip this far under this load.
const slip_per_unit = 24 * millimeter
const usual_load = 1100
const work_per_unit = slip_per_unit * usual_load * Ground.drift.softness

pub type Wheel {
  // How much faster the rims are going forward than the rover is.
  pub readonly slip: Int = 0,
  // How far the rims have turned, in either direction.
  pub readonly turned: Size = 0,
  // How far they have turned forward, less how far backward.
  pub readonly rotation: Int = 0,
  // The scooping that hasn't yet come to a whole unit.
  dig_work: Size = 0,
}

pub fn Wheel.new() -> Wheel { Wheel {} }

pub fn Wheel.is_spinning(self) -> Bool { @slip != 0 }

// How hard this pair pushes the rover, given its motor's pull and its grip. A spinning pair pushes
// the way that it's slipping, and loses up to a fifth of its grip.
pub spec fn Wheel.push(self, pull: Int, limit: Int) -> Int {
  if @slip == 0 { return max(-limit, min(pull, limit)) }
  lost_percent = stated.spin_penalty() * min(@slip.abs(), stated.full_spin()) / stated.full_spin()
  traction = limit * (100 - lost_percent) / 100
  if @slip > 0 { traction } else { -traction }
}

// Applies the motor's `pull` for one tick, and returns how hard the pair pushes the rover.
pub fn Wheel.drive(edit self, pull: Int, load: Load, ground: Ground) -> Int {
  claim result.abs() <= grip(load, ground)
  claim result == (old self).push(pull, grip(load, ground))

  // With no power, a pair can only spin down.
  claim if pull == 0 { @slip.abs() <= (old @slip).abs() }

  // A pair that's holding starts to spin exactly when it's asked for more than its grip.
  claim if not (old self).is_spinning() {
    @is_spinning() == (pull.abs() > grip(load, ground)) and (@is_spinning() or result == pull)
  }

  limit = grip(load, ground)
  if not @is_spinning() and pull.abs() <= limit { return pull }

  direction = if @is_spinning() { @slip.sign() } else { pull.sign() }
  lost_percent = spin_penalty * min(@slip.abs(), full_spin) / full_spin
  traction = direction * (limit * (100 - lost_percent) / 100)

  // The ground can drag a spinning pair to a stop, but can't spin it the other way.
  slip = @slip + speed_change(pull - traction, inertia)
  @slip = if slip.sign() == direction { slip } else { 0 }
  traction
}

// The change that a force makes to the speed of a mass, in one tick.
pub fn speed_change(force: Int, mass: Int) -> Int {
  require mass > 0

  force * meter / ticks_per_second / mass
}

// Turns the pair for one tick, in which the rover moved by `moved`.
pub fn Wheel.turn(edit self, moved: Int) {
  rim_moved = moved + @slip / ticks_per_second
  @turned += rim_moved.abs()
  @rotation += rim_moved
}

// Whether this pair, at `x`, may move the sand in the column at `index`. The distance is to the
// column's middle.
pub spec fn Wheel.can_disturb(self, x: Int, index: Int) -> Bool {
  @slip != 0 and (index * column_width + column_width / 2 - x).abs() <= stated.reach()
}

// Whether `x` is over the column at `index`.
pub spec fn is_over(x: Int, index: Int) -> Bool {
  index * column_width <= x < (index + 1) * column_width
}

// Works on the ground at `x` for one tick. A spinning pair digs, and a rolling one packs.
pub fn Wheel.work_ground(edit self, edit field: Field, x: Int, load: Load, is_moving: Bool) {
  claim follows_from(old field, field)
  claim every index in 0..field.columns.size {
    @can_disturb(x, index) or is_undisturbed(old field, field, index)
  }

  claim every index in 0..field.columns.size {
    field.columns[index] == (old field).columns[index]
      or @can_disturb(x, index)
      or (is_moving and is_over(x, index))
  }

  // It scoops where it stands, and the way that its rims are slipping.
  claim before Field.scoop(_, column, toward) {
    is_over(x, column) and (toward is :forward) == (old @slip > 0)
  }

  hub = column_at(x)
  if not @is_spinning() {
    if is_moving { field.pack(hub) }
    return
  }

  @dig_work += @slip.abs() / ticks_per_second * load * field.ground_at(x).softness
  direction: Direction = if @slip > 0 { :forward } else { :backward }
  for _ in 0..@dig_work / work_per_unit { field.scoop(hub, direction) }
  @dig_work %= work_per_unit
}

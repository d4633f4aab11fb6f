// The ground, as a row of columns of sand on bedrock. Only this module can move the sand.
import ./ground { Ground }
import ./stated
import ./units { millimeter, slope_scale }

pub const column_width = 100 * millimeter

// One unit of sand raises a column by this much.
pub const unit_height = 5 * millimeter

// A wheel's weight is spread over this many columns on each side of its hub.
const footprint = 3

// A spinning wheel scoops from this many columns on each side of its hub.
const scoop_radius = 2

// It throws the sand this many columns from its hub.
const throw_distance = 5

// It can't lift sand by this many units, so a wheel that's buried behind its own pile stays there.
const highest_throw = 36

// It disturbs nothing that's more than this many columns from its hub.
const reach = 10

// Sand that's shaken slides off a step of more than this many units.
const steepest_step = 12

// A column's surface is broken up once this many units have come or gone.
const units_to_churn = 6

// The heights are in units of sand.
pub type Column {
  pub readonly bedrock: Int,
  pub readonly sand: Size,
  pub readonly original_sand: Size,
  pub readonly original_ground: Ground,
  // How many units have come or gone.
  pub readonly stirred: Size = 0,
  // Whether a wheel has rolled over it since the last of those.
  pub readonly is_packed: Bool = false,
}
  claim (@sand - @original_sand).abs() <= @stirred

pub fn Column.new(bedrock: Int, sand: Size, ground: Ground) -> Column {
  Column { bedrock, sand, original_sand: sand, original_ground: ground }
}

pub fn Column.top(self) -> Int { @bedrock + @sand }

pub fn Column.original_top(self) -> Int { @bedrock + @original_sand }

// How many units it has gained, which is negative in a rut.
pub fn Column.gain(self) -> Int { @sand - @original_sand }

pub fn Column.is_churned(self) -> Bool { @stirred >= units_to_churn }

pub fn Column.ground(self) -> Ground {
  claim if @stirred == 0 and @sand > 0 { result == @original_ground }

  // Neither a rut nor a pile of 3 cm looks untouched, nor one that has been leveled again.
  claim if @is_churned() or (@sand - @original_sand).abs() * unit_height >= stated.churned_depth() {
    @is_churned() and if @sand == 0 { result is :rock } else { result is :churned | :packed }
  }

  if @sand == 0 { return :rock }
  if not @is_churned() { return @original_ground }
  if @is_packed { :packed } else { :churned }
}

pub table Direction | sign: Int {
  backward          | -1
  forward           | 1
}

pub type Field { pub readonly columns: List<Column> }
  // There's always exactly as much sand as the field began with.
  claim @columns.sum(column => column.sand) == @columns.sum(column => column.original_sand)
  // No sand comes or goes, and no trace of a rut is wiped out.
  claim every method { follows_from(old self, self) }

// Whether `after` has the sand, the bedrock and the natural ground of `before`, and is churned
// wherever that was.
pub spec fn follows_from(before: Field, after: Field) -> Bool {
  after.columns.size == before.columns.size
    and after.columns.sum(column => column.sand) == before.columns.sum(column => column.sand)
    and every index, was in before.columns {
      now = after.columns[index]
      now.bedrock == was.bedrock
        and now.original_sand == was.original_sand
        and now.original_ground == was.original_ground
        and now.stirred >= was.stirred
        and (now.is_churned() or not was.is_churned())
    }
}

// Whether the column at `index` is as deep, as churned and of the same kind in both, except that
// churned sand may have been packed.
pub spec fn is_undisturbed(before: Field, after: Field, index: Int) -> Bool {
  (was, now) = (before.columns[index], after.columns[index])
  now.sand == was.sand
    and now.stirred == was.stirred
    and (now.ground() == was.ground() or (was.ground() is :churned and now.ground() is :packed))
}

pub fn Field.new(take columns: List<Column>) -> Field {
  require columns.all(column => column.sand == column.original_sand)

  Field { columns }
}

// The index of the column that's under the position `x`.
pub fn column_at(x: Int) -> Int { x.floor_div(column_width) }

pub fn Field.length(self) -> Int { @columns.size * column_width }

pub fn Field.ground_at(self, x: Int) -> Ground { @columns[column_at(x)].ground() }

// The column with the deepest rut, if there are any ruts.
pub fn Field.deepest_rut(self) -> Int? {
  index = try @columns.find_min_by(column => column.gain())
  if @columns[index].gain() < 0 { index } else { none }
}

// The height of the bottom of a wheel at `x`. Sand gives under a wheel, so this is an average over
// its footprint, which counts the nearest columns most.
pub fn Field.wheel_height(self, x: Int) -> Int {
  var total = 0, total_weight = 0
  for index in column_at(x) - footprint..=column_at(x) + footprint {
    center = index * column_width + column_width / 2
    weight = max(footprint * column_width - (center - x).abs(), 0)
    total += weight * @columns[index].top() * unit_height
    total_weight += weight
  }

  total / total_weight
}

// The slope that a wheel at `x` has to climb to go forward.
pub fn Field.slope(self, x: Int) -> Int {
  rise = @wheel_height(x + column_width / 2) - @wheel_height(x - column_width / 2)
  rise * slope_scale / column_width
}

// Sand moves only here. Does nothing if `from` is bare rock.
fn Field.move_unit(edit self, from: Int, to: Int) {
  require from != to

  // Sand that has just moved is loose, both where it was and where it lands.
  claim (old @columns)[from].sand == 0 or not (@columns[from].is_packed or @columns[to].is_packed)

  if @columns[from].sand == 0 { return }

  source = @columns[from]
  target = @columns[to]
  @columns[from] = Column {
    ..source,
    sand: source.sand - 1,
    stirred: source.stirred + 1,
    is_packed: false,
  }

  @columns[to] = Column {
    ..target,
    sand: target.sand + 1,
    stirred: target.stirred + 1,
    is_packed: false,
  }
}

// The column that presses hardest on a round wheel whose hub is over `hub`, of those that have any
// sand.
fn Field.column_to_scoop(self, hub: Int) -> Int {
  var best = hub, best_height = @columns[hub].top()
  for offset in -scoop_radius..=scoop_radius {
    column = @columns[hub + offset]

    // This is how far the tire curves up from its lowest point, near enough.
    height = column.top() - 3 * offset * offset
    if column.sand > 0 and height > best_height { (best, best_height) = (hub + offset, height) }
  }

  best
}

// Takes at most one unit of sand from beneath a wheel that's spinning toward `direction`, and drops
// it on the other side.
fn Field.throw_unit(edit self, hub: Int, direction: Direction) {
  // Sand leaves only from under the wheel, and lands only behind its spin.
  claim every index in 0..@columns.size {
    gained = @columns[index].sand - (old @columns)[index].sand
    ahead = (if direction is :forward { index - hub } else { hub - index }) * column_width
    gained == 0
      or (gained == -1 and ahead.abs() <= stated.scoop_radius())
      or (gained == 1 and ahead == -stated.throw_distance())
  }

  source = @column_to_scoop(hub)
  pile = hub - direction.sign * throw_distance
  if @columns[pile].top() - @columns[source].top() < highest_throw { @move_unit(source, pile) }
}

// A wheel over the column `hub` spins toward `direction`, and throws a unit of sand. Then any bank
// nearby that's too steep slides a little.
pub fn Field.scoop(edit self, hub: Int, direction: Direction) {
  claim every index in 0..@columns.size {
    if index < hub - reach or index > hub + reach { @columns[index] == (old @columns)[index] }
  }

  claim before Field.throw_unit(_, from, toward) { from == hub and toward == direction }

  // Even a wheel that's too deep to throw any sand loosens what it's on.
  @columns[hub].is_packed = false
  @throw_unit(hub, direction)

  for index in hub - reach..hub + reach {
    step = @columns[index + 1].top() - @columns[index].top()
    if step > steepest_step { @move_unit(index + 1, index) }
    if step < -steepest_step { @move_unit(index, index + 1) }
  }
}

// A wheel rolls over the column `hub` without spinning. That firms up churned sand, but moves none.
pub fn Field.pack(edit self, hub: Int) {
  claim every index in 0..@columns.size { is_undisturbed(old self, self, index) }
  claim every index in 0..@columns.size { index == hub or @columns[index] == (old @columns)[index] }

  @columns[hub].is_packed = true
}

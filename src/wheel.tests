import ./testing/fields { flat, sand_in }

// Holds a pull on a pair for a second, and returns how many units it has thrown.
fn units_thrown(pull: Int, load: Load, ground: Ground) -> Int {
  var wheel = Wheel.new(), field = flat(ground)
  for _ in 0..ticks_per_second {
    _ = wheel.drive(pull, load, ground)
    wheel.work_ground(edit field, 50 * column_width, load, is_moving: false)
  }

  field.columns.sum(column => max(column.sand - column.original_sand, 0))
}

test "a pair holds up to its grip, and spins past it" {
  var wheel = Wheel.new()
  expect wheel.drive(280, 1000, :drift) == 280 and not wheel.is_spinning()
  expect wheel.drive(281, 1000, :drift) == 280 and wheel.is_spinning()
}

test "a spinning pair pulls less, until the power is eased" {
  var wheel = Wheel.new()
  for _ in 0..20 { _ = wheel.drive(800, 1000, :drift) }
  expect wheel.drive(800, 1000, :drift) == 224
  for _ in 0..150 { _ = wheel.drive(100, 1000, :drift) }
  expect not wheel.is_spinning() and wheel.drive(250, 1000, :drift) == 250
}

test "softer ground and harder spinning dig faster" {
  expect units_thrown(250, 1000, :drift) == 0 and units_thrown(2000, 1000, :rock) == 0
  expect units_thrown(800, 1000, :drift) > units_thrown(500, 1000, :drift) > 0
  expect units_thrown(800, 1000, :drift) > units_thrown(800, 1000, :crust)
}

test "a pair that's off the ground spins without digging" {
  var wheel = Wheel.new(), field = flat(:drift)
  for _ in 0..100 {
    expect wheel.drive(500, 0, :drift) == 0
    wheel.work_ground(edit field, 50 * column_width, 0, is_moving: false)
  }

  expect wheel.is_spinning() and sand_in(field) == sand_in(flat(:drift))
}

test "a spinning pair turns by the rover's movement plus its slip, counted once" {
  // A pull of 250 newtons past the grip spins the rims up by 20 mm a second, in one tick.
  (pull, moved, rotation) =
    each((530, 0, 400), (530, 1000, 1400), (-530, 1000, 600), (-530, 0, -400))
  var wheel = Wheel.new()
  _ = wheel.drive(pull, 1000, :drift)
  wheel.turn(moved)
  expect wheel.slip == pull.sign() * 20 * millimeter
  expect wheel.rotation == rotation and wheel.turned == rotation.abs()
}

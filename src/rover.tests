import ./controls { Throttle }
import ./field { Column, column_at }
import ./testing/fields { flat, ramp, sand_in }

const start = 10 * meter

data Bench { rover: Rover, field: Field }

fn Bench.new(take field: Field) -> Bench { Bench { rover: Rover.new(start), field } }

fn Bench.hold(edit self, throttle: Throttle, time: Duration, powered: [Bool; 3] = [true; 3]) {
  for _ in 0..time.ms() * ticks_per_second / 1000 {
    @rover.step(edit @field, Controls { throttle, powered })
  }
}

fn dug_in() -> Bench {
  var bench = Bench.new(flat(:drift))
  bench.hold(10, 10s)
  bench.hold(0, 2s)
  bench
}

test "a gentle throttle crosses a drift without moving any sand" {
  var bench = Bench.new(flat(:drift))
  bench.hold(3, 10s)
  expect bench.rover.x > start + 4 * meter and sand_in(bench.field) == sand_in(flat(:drift))
  expect bench.rover.wheels.all(each => each.turned == bench.rover.x - start)
}

test "full throttle in a drift digs a trap that no steady throttle climbs out of" {
  var bench = dug_in()
  trapped_at = bench.rover.x
  expect trapped_at < start + meter and bench.rover.wheel(:front).turned > 10 * meter
  bench.hold(each(1..=10), 20s)
  expect bench.rover.x < trapped_at + meter
}

test "rocking at a moderate throttle escapes the trap, and at full throttle doesn't" {
  throttle = each(4, 5, 6, 10)
  var bench = dug_in()
  clear = bench.rover.x + 3 * meter
  for _ in 0..6 {
    bench.hold(-throttle, 1s)
    bench.hold(throttle, 600ms)
    while bench.rover.speed > 0 and bench.rover.x < clear { bench.hold(throttle, 20ms) }
    if bench.rover.x >= clear { break }
  }

  expect (bench.rover.x >= clear) == (throttle < 10)
}

test "backing over a rut leaves it as it was" {
  var bench = Bench.new(flat(:drift))
  bench.hold(7, 400ms)
  bench.hold(3, 10s)
  rutted = sand_in(bench.field)
  expect rutted != sand_in(flat(:drift)) and bench.rover.x > start + 3 * meter

  bench.hold(-3, 20s)
  expect bench.rover.x < start - 2 * meter and sand_in(bench.field) == rutted
}

test "shifting power off a pair that's in a drift climbs without digging" {
  // The front pair starts in a drift, on a slope of rock.
  field = Field.new(List.filled_by(300, index => {
    depth = if 108 <= index < 118 { 100 } else { 0 }
    Column.new(index * 5 - depth, depth, :drift)
  }))

  var all_on = Bench.new(field), shifted = Bench.new(field)
  all_on.hold(6, 800ms)
  shifted.hold(6, 800ms, [true, true, false])
  expect all_on.rover.wheel(:front).is_spinning() and sand_in(all_on.field) != sand_in(field)
  expect shifted.rover.x > all_on.rover.x and sand_in(shifted.field) == sand_in(field)
}

test "the brakes hold on a slope, but with every pair off the rover rolls down it" {
  var bench = Bench.new(ramp(:crust, 4))
  bench.hold(0, 2s)
  expect bench.rover.x == start
  bench.hold(5, 2s, [false; 3])
  expect bench.rover.x < start - 500 * millimeter
}

test "looking ahead gives the rover as it will be, and can stop at a place" {
  var bench = Bench.new(flat(:drift))
  (controls, place) = (Controls { throttle: 3 }, start + meter)
  later = bench.rover.look_ahead(bench.field, controls, 10 * ticks_per_second)
  stopped = bench.rover.look_ahead(bench.field, controls, 10 * ticks_per_second, stop_at: place)

  var waited = copy bench
  waited.hold(3, 10s)
  while bench.rover.x < place { bench.hold(3, 20ms) }
  expect later == waited.rover and stopped == bench.rover and stopped.x < later.x
}

test "the rover stops at either end of the field" {
  var bench = Bench.new(flat(:rock))
  bench.hold(-10, 20s)
  expect 0 <= bench.rover.x - end_margin < millimeter
  bench.hold(10, 40s)
  expect 0 <= bench.field.length() - end_margin - bench.rover.x < millimeter
}

test "each pair piles sand behind itself, which in reverse is toward the ridge" {
  (pair, way) = (each(Pair.all), each(-1, 1))
  var bench = Bench.new(flat(:drift))
  bench.hold(10 * way, 2s, per_pair(other => other == pair))

  hub = column_at(bench.rover.x + pair.offset)
  gains = bench.field.columns.map(column => column.gain())
  expect gains[hub] < -10 and gains[hub - 5 * way] > 10 and gains[hub + 5 * way] <= 0
}

test "a pair that stops spinning doesn't both push and brake in that tick" {
  // The rover is backing up with its pairs spinning forward, as it does when it's rocked.
  var bench = Bench.new(flat(:rock))
  bench.hold(-10, 3s)
  for edit wheel in bench.rover.wheels { _ = wheel.drive(1100, 1113, :rock) }
  var braked = copy bench
  braked.rover.wheels = [Wheel.new(); 3]

  bench.hold(0, 20ms)
  braked.hold(0, 20ms)
  expect not bench.rover.is_spinning() and bench.rover.speed <= braked.rover.speed < 0
}

test "digging at either end of the field stays inside it, and keeps the sand" {
  (x, throttle) = each((4 * meter, -10), (26 * meter, 10))
  var bench = Bench { rover: Rover.new(x), field: flat(:drift) }
  bench.hold(throttle, 30s)
  bench.hold(-throttle, 30s)
  expect bench.field.deepest_rut() is not none and 4 * meter <= bench.rover.x <= 26 * meter
  expect sand_in(bench.field).sum() == sand_in(flat(:drift)).sum()
}

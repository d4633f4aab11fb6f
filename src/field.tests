import ./testing/fields { flat, ramp, sand_in }

fn after_scoops(count: Int, direction: Direction) -> Field {
  var field = flat(:sand)
  for _ in 0..count { field.scoop(50, direction) }
  field
}

test "a scoop takes one unit from under the wheel and drops it behind" {
  direction = each(Direction.all)
  var expected = sand_in(flat(:sand))
  expected[50] -= 1
  expected[if direction is :forward { 45 } else { 55 }] += 1
  expect sand_in(after_scoops(1, direction)) == expected
}

test "spinning digs a hole with a pile behind it" {
  field = after_scoops(100, :forward)
  expect field.wheel_height(50 * column_width) < -50 * millimeter
  expect field.columns[45].top() > 15
  expect field.slope(52 * column_width) >= 200 and field.slope(48 * column_width) <= -200
}

test "the banks slide, so a hole doesn't become a shaft" {
  field = after_scoops(5000, :forward)
  expect field.columns.all(column => column.top().abs() < 60)
}

test "a hole stops getting deeper once its pile is 18 cm above it" {
  var field = Field.new(List.filled_by(100, index => {
    Column.new(if index == 45 { 35 } else { 0 }, 200, :sand)
  }))

  for _ in 0..3 { field.throw_unit(50, :forward) }
  expect unit_height == 5 * millimeter and field.columns[45].gain() == 1
  expect sand_in(after_scoops(1000, :forward)) == sand_in(after_scoops(5000, :forward))
}

test "there's nothing to scoop from bare rock" {
  var field = flat(:rock)
  field.scoop(50, :forward)
  expect field == flat(:rock)
}

test "thin sand is dug down to the rock" {
  var field = Field.new(List.filled(100, Column.new(0, 3, :drift)))
  for _ in 0..100 { field.scoop(50, :forward) }
  expect field.columns[50].ground() is :rock and sand_in(field).sum() == 300
}

test "a wheel scoops the sand beside a rock that it's pressing on" {
  var field = Field.new(List.filled_by(100, index => {
    if index == 51 { Column.new(8, 0, :rock) } else { Column.new(-200, 200, :sand) }
  }))

  field.scoop(50, :forward)
  expect field.columns[50].gain() == -1 and field.columns[45].gain() == 1
}

test "rolling packs churned sand, and spinning loosens it again" {
  var field = after_scoops(60, :forward)
  expect field.columns[50].ground() is :churned
  field.pack(50)
  expect field.columns[50].ground() is :packed
  for _ in 0..10 { field.scoop(50, :forward) }
  expect field.columns[50].ground() is :churned
}

test "rolling doesn't firm up a drift that hasn't been churned" {
  var field = flat(:drift)
  field.pack(50)
  expect field.columns[50].ground() is :drift
}

test "a wheel feels an even slope as even" (x: u16) {
  expect ramp(:sand, 4).slope(5_000_000 + Int(x) * 7) == 200
  expect flat(:sand).slope(5_000_000 + Int(x) * 7) == 0
}

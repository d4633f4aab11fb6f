import ./field { column_at }

test "a seed always gives the same field, and another seed gives another" {
  expect generate(1) == generate(1) and generate(1) != generate(2)
}

test "the start is level crust, and the goal is level rock" (seed: u32) {
  field = generate(seed)
  expect field.ground_at(start) is :crust and field.slope(start) == 0
  expect field.ground_at(goal) is :rock and field.slope(goal + meter) == 0
  expect field.columns.size - column_at(goal) == plateau_length
}

test "a field has every kind of natural ground, and no cliffs" (seed: u32) {
  columns = generate(seed).columns
  expect Set.of(columns.map(column => column.ground()))
    == Set.of([Ground.rock, :crust, :sand, :drift])
  for index in 1..columns.size {
    expect (columns[index].top() - columns[index - 1].top()).abs() <= 10
  }
}

test "the ridge is the highest ground" (seed: u32) {
  columns = generate(seed).columns
  expect columns.all(column => column.top() <= columns[column_at(goal)].top())
}

import extra/tui { Frame }
import ./testing/fields { flat, ramp }

// Four rows of cells, each 20 cm high, from 4 to 6 meters along the field.
fn outline(field: Field, bottom: F64) -> List<Text> {
  var picture = Picture.new(20, 4), frame = Frame.new((20, 4))
  draw_ground(edit picture, Camera { corner: Point { x: 4.0, y: bottom }, pixel: 0.1 }, field, 0.0)
  picture.show(edit frame)
  frame.text().lines().map(line => "{line.trim_end()}")
}

test "a slope is drawn as a smooth line" {
  expect outline(ramp(:sand, 5), 0.8)[2].starts_with(" ▁▂▃▄▅▆▇")
}

test "a hole and its pile show in the outline of the ground" {
  var field = flat(:drift)
  expect outline(field, -0.4)[1].is_empty()
  for _ in 0..100 { field.scoop(50, :forward) }
  lines = outline(field, -0.4)
  expect lines[1].char_list()[5] is '▃'..='▅' and lines[2].char_list()[10] is '▄'..='▆'
}

test "a rut has the color of churned sand, and of packed sand once it's rolled" {
  var field = flat(:drift)
  expect color_below(field.columns[50], 0.1) == color_of(:drift)
  for _ in 0..30 { field.scoop(50, :forward) }
  expect color_below(field.columns[50], 0.1) == color_of(:churned)
  field.pack(50)
  expect color_below(field.columns[50], 0.1) == color_of(:packed)
}

const white = rgb(255, 255, 255)

fn lines(picture: Picture) -> List<Text> {
  var frame = Frame.new((picture.width, picture.height / 2))
  picture.show(edit frame)
  frame.text().lines().map(line => "{line.trim_end()}")
}

test "pixels count from the bottom left, and are clipped at the edges" {
  var picture = Picture.new(3, 2)
  for (x, y) in [(0, 0), (1, 1), (2, 2), (2, 3), (-1, 0), (3, 0), (0, 4), (0, -1)] {
    picture.put(x, y, white)
  }

  expect lines(picture) == ["  █", "▄▀"]
}

test "the top of the ground is drawn in eighths of a cell" {
  var picture = Picture.new(5, 2)
  for x, top in [0.25, 1.5, 2.0, 2.75, 90.0] { picture.fill_column(x, top, _ => white) }
  expect lines(picture) == ["   ▃█", "▁▆███"]
}

test "a ghost is shaded, and shows only in cells that have nothing solid" {
  var picture = Picture.new(5, 1), shape = Picture.new(5, 1)
  for x in 0..4 { shape.put(x, 1, white) }
  for x in 0..3 { shape.put(x, 0, white) }
  picture.put(0, 0, white)
  picture.fill_column(1, 0.25, _ => white)
  picture.put_ghost(shape)
  expect lines(picture) == ["▄▁▒░"]
}

test "a ghost tints the sky above the ground's surface, and no solid color" {
  var picture = Picture.new(2, 1), shape = Picture.new(2, 1)
  for x in 0..2 { shape.fill_column(x, 2.0, _ => white) }
  picture.fill_column(0, 0.25, _ => white)
  picture.put(1, 0, white)
  picture.put(1, 1, rgb(9, 9, 9))
  picture.put_ghost(shape)
  expect picture.cells[0].look() == ("▁", white, rgb(113, 120, 128))
  expect picture.cells[1].look() == ("▄", white, rgb(9, 9, 9))
}

test "colors mix" {
  expect rgb(0, 100, 200).mix(rgb(100, 100, 0), 0.25) == rgb(25, 100, 150)
}

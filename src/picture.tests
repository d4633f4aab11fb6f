const white = rgb(255, 255, 255)

fn lines(picture: Picture) -> List<Text> {
  var frame = Frame.new((picture.width, picture.height / 2))
  picture.show(edit frame)
  frame.text().lines().map(line => "{line.trim_end()}")
}

test "pixels count from the bottom left, and are clipped at the edges" {
  var picture = Picture.new(3, 2)
  for (x, y) in [(0, 0), (1, 1), (2, 2), (2, 3), (-1, 0), (3, 0), (0, 4), (0, -1)] {
    picture.put(x, y, white)
  }

  expect lines(picture) == ["  █", "▄▀"]
}

test "the top of the ground is drawn in eighths of a cell" {
  var picture = Picture.new(5, 2)
  for x, top in [0.25, 1.5, 2.0, 2.75, 90.0] { picture.fill_column(x, top, _ => white) }
  expect lines(picture) == ["   ▃█", "▁▆███"]
}

test "a ghost is shaded, and shows only in cells that have nothing solid" {
  var picture = Picture.new(5, 1), shape = Picture.new(5, 1)
  for x in 0..4 { shape.put(x, 1, white) }
  for x in 0..3 { shape.put(x, 0, white) }
  picture.put(0, 0, white)
  picture.fill_column(1, 0.25, _ => white)
  picture.put_ghost(shape)
  expect lines(picture) == ["▄▁▒░"]
}

test "colors mix" {
  expect rgb(0, 100, 200).mix(rgb(100, 100, 0), 0.25) == rgb(25, 100, 150)
}

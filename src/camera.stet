// Maps between the world, in meters, and a picture's pixels.
import ./picture { Picture, Rgb }

pub data Point { x: F64, y: F64 }

pub fn Point.plus(self, x: F64, y: F64) -> Point { Point { x: @x + x, y: @y + y } }

// The point that's `amount` of the way to `other`.
pub fn Point.toward(self, other: Point, amount: F64) -> Point {
  @plus((other.x - @x) * amount, (other.y - @y) * amount)
}

// `corner` is at the picture's bottom left, and `pixel` is a pixel's size.
pub data Camera { corner: Point, pixel: F64 }

// A camera that shows at least `span` of the world, with `subject` at the fractions `place` of the
// way across and up the picture.
pub fn Camera.new(picture: Picture, span: Point, subject: Point, place: Point) -> Camera {
  (width, height) = (F64(max(picture.width, 1)), F64(max(picture.height, 1)))
  pixel = max(span.x / width, span.y / height)
  corner = subject.plus(-place.x * width * pixel, -place.y * height * pixel)

  // Scrolling by whole pixels keeps the ground's texture from shimmering.
  Camera { corner: Point { x: (corner.x / pixel).round() * pixel, y: corner.y }, pixel }
}

// The center of a pixel.
pub fn Camera.point_at(self, x: Int, y: Int) -> Point {
  @corner.plus((F64(x) + 0.5) * @pixel, (F64(y) + 0.5) * @pixel)
}

pub fn Camera.pixel_at(self, point: Point) -> (Int, Int) {
  (whole((point.x - @corner.x) / @pixel), whole((point.y - @corner.y) / @pixel))
}

// Rounds down.
pub fn whole(number: F64) -> Int {
  number.floor().to_int() else panic("a picture's numbers are finite")
}

pub fn Camera.dot(self, edit picture: Picture, point: Point, color: Rgb) {
  (x, y) = @pixel_at(point)
  picture.put(x, y, color)
}

pub fn Camera.line(self, edit picture: Picture, from: Point, to: Point, color: Rgb) {
  (start, end) = (@pixel_at(from), @pixel_at(to))
  steps = max(max((end.0 - start.0).abs(), (end.1 - start.1).abs()), 1)
  for step in 0..=steps {
    @dot(edit picture, from.toward(to, F64(step) / F64(steps)), color)
  }
}

// Paints a shape that lies within `radius` of `center`. `color_at` is given each offset from that.
// The shape is centered on a pixel, so that it keeps its outline as it moves.
pub fn Camera.shape(
  self,
  edit picture: Picture,
  center: Point,
  radius: F64,
  color_at: fn(F64, F64) -> Rgb?,
) {
  (x, y) = @pixel_at(center)
  reach = whole(radius / @pixel) + 1
  for up in -reach..=reach {
    for across in -reach..=reach {
      if color_at(F64(across) * @pixel, F64(up) * @pixel) is some(color) {
        picture.put(x + across, y + up, color)
      }
    }
  }
}

// A number from 0 to 1 that looks random, but is always the same for the same place.
pub fn speckle(x: Int, y: Int) -> F64 {
  mixed = (u32.wrap(x) *% 0x9e3779b1) ^ (u32.wrap(y) *% 0x85ebca77)
  F64(((mixed ^ (mixed >> 15)) *% 0x2c1b3c6d) >> 16) / 65536.0
}

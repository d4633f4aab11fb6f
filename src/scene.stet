// The view from the side: the rover on its suspension, in the landscape.
import extra/tui { Frame, Style }
import ./camera { Camera, Point, speckle }
import ./dunes { goal }
import ./ghost { Ghost }
import ./landscape { column_near, height_at }
import ./palette { color_of, driving_color, mark_of, state_color }
import ./picture { Picture, Rgb, rgb }
import ./rover { end_margin }
import ./suspension { Pair, Stance, per_pair, pivot_height, wheel_radius, wheel_spacing }
import ./trip { Trip }
import ./units { float_meters, slope_scale }
import ./wheel { Wheel }

// At least this many meters are in view.
const span = Point { x: 7.2, y: 2.7 }

const hull = rgb(236, 234, 226)
const strut = rgb(186, 190, 198)
const tire = rgb(30, 30, 38)
const gold = rgb(226, 178, 58)

// Draws the scene, with a row below it that marks the kind of ground.
pub fn draw(edit frame: Frame, trip: Trip, ghost: Ghost? = none) {
  var picture = Picture.new(frame.columns, max(frame.rows - 1, 0))
  hubs = hubs_of(trip)
  daylight_used = F64(trip.ticks) / F64(trip.season.afternoon_ticks())

  // The camera ignores the ruts, so that the rover is seen to sink, and it looks a little ahead.
  level = [-1.0, 0.0, 1.0, 2.0].sum(ahead => {
    height_at(trip.field, hubs[1].x + ahead, column => column.original_top())
  })

  subject = Point { x: hubs[1].x, y: level / 4.0 }
  camera = Camera.new(picture, span, subject, Point { x: 0.33, y: 0.26 })

  landscape.draw_sky(edit picture, camera, daylight_used)
  landscape.draw_ground(edit picture, camera, trip.field, daylight_used)
  draw_landmarks(edit picture, camera, trip)
  draw_rover(edit picture, camera, trip, hubs)
  for pair in Pair.all {
    draw_spray(edit picture, camera, trip, trip.rover.wheel(pair), hubs[Int(pair)])
  }

  if ghost is some(best) {
    var shape = Picture.new(picture.width, picture.height / 2)
    draw_rover(edit shape, camera, best.trip, hubs_of(best.trip))
    picture.put_ghost(shape)
  }

  picture.show(edit frame)

  for x in 0..frame.columns {
    ground = column_near(trip.field, camera.point_at(x, 0).x).ground()
    style = Style { color: color_of(ground).mix(hull, 0.15).color() }
    frame.put(x, frame.rows - 1, mark_of(ground), style)
  }
}

fn hubs_of(trip: Trip) -> [Point; 3] {
  stance = Stance.on(trip.field, trip.rover.x)
  per_pair(pair => Point {
    x: float_meters(trip.rover.x + pair.offset),
    y: float_meters(stance.height(pair) + wheel_radius) - 0.04,
  })
}

// The lander stands where the rover can back no further, and a flag stands on the ridge.
fn draw_landmarks(edit picture: Picture, camera: Camera, trip: Trip) {
  lander = standing_at(trip, float_meters(end_margin - wheel_spacing - wheel_radius) - 0.9)
  for side in [-1.0, 1.0] {
    camera.line(edit picture, lander.plus(0.85 * side, 0.0), lander.plus(0.4 * side, 0.7), strut)
  }

  camera.shape(edit picture, lander.plus(0.0, 0.6), 0.8, (x, y) => {
    if 0.0 <= y < 0.7 - 0.5 * x * x and x.abs() < 0.7 {
      if y < 0.25 { gold } else { hull }
    } else {
      none
    }
  })

  pole = standing_at(trip, float_meters(goal + wheel_spacing + wheel_radius) + 0.2)
  camera.line(edit picture, pole, pole.plus(0.0, 1.5), hull)
  camera.shape(edit picture, pole.plus(0.0, 1.3), 0.7, (x, y) => {
    if x > 0.0 and y.abs() < 0.22 - 0.3 * x { driving_color } else { none }
  })
}

fn standing_at(trip: Trip, x: F64) -> Point {
  Point { x, y: height_at(trip.field, x, column => column.top()) }
}

fn draw_rover(edit picture: Picture, camera: Camera, trip: Trip, hubs: [Point; 3]) {
  stance = Stance.on(trip.field, trip.rover.x)
  pitch = (F64(stance.pitch()) / F64(slope_scale)).atan()
  tilt = (F64(stance.bogie_tilt()) / F64(slope_scale)).atan()
  bogie = turned(hubs[0].toward(hubs[1], 0.5), tilt, 0.0, float_meters(pivot_height))
  body = turned(hubs[0].toward(hubs[1], 0.5).toward(hubs[2], 1.0 / 3.0), pitch, 0.0, 0.7)
  knee = turned(hubs[2], pitch, -0.1, 0.45)

  camera.shape(edit picture, body, 1.2, (x, y) => {
    body_color(x * pitch.cos() + y * pitch.sin(), y * pitch.cos() - x * pitch.sin())
  })

  for pair in Pair.all {
    draw_wheel(edit picture, camera, trip, pair, hubs[Int(pair)])
  }

  for (from, to) in [
    (hubs[0], bogie),
    (hubs[1], bogie),
    (bogie, body),
    (body, knee),
    (knee, hubs[2]),
  ] {
    camera.line(edit picture, from, to, strut)
  }

  for pair in Pair.all {
    hub = hubs[Int(pair)]
    camera.shape(edit picture, hub, 0.1, (x, y) => if x.hypot(y) < 0.1 {
      state_color(trip, pair)
    } else {
      none
    })
  }
}

// The point at an offset from `origin`, on a part that's turned by `angle`.
fn turned(origin: Point, angle: F64, x: F64, y: F64) -> Point {
  origin.plus(x * angle.cos() - y * angle.sin(), x * angle.sin() + y * angle.cos())
}

// The body as it looks when it's level, in meters from the rocker's pivot.
fn body_color(x: F64, y: F64) -> Rgb? {
  if -0.8 < x < 0.8 and -0.13 < y < 0.21 {
    return if y < -0.04 { gold } else { hull }
  }

  if -1.05 < x < 0.3 and 0.21 <= y < 0.3 { return rgb(44, 74, 150) }  // the solar panel
  if 0.54 < x < 0.65 and 0.0 < y < 0.6 { return strut }               // the mast
  if 0.45 < x < 0.88 and 0.55 < y < 0.74 {
    return if x > 0.76 { tire } else { hull }
  }

  none
}

// The tire has three bright cleats, which show how it's turning.
fn draw_wheel(edit picture: Picture, camera: Camera, trip: Trip, pair: Pair, hub: Point) {
  radius = float_meters(wheel_radius)
  angle = float_meters(trip.rover.wheel(pair).rotation) / radius
  camera.shape(edit picture, hub, radius, (x, y) => {
    if x.hypot(y) > radius + 0.01 { return none }
    is_cleat = x.hypot(y) > 0.6 * radius and (3.0 * (y.atan2(x) + angle)).cos() > 0.6
    if is_cleat { tire.mix(strut, 0.6) } else { tire }
  })
}

// A spinning wheel throws an arc of sand behind it, which is higher the faster it spins.
fn draw_spray(edit picture: Picture, camera: Camera, trip: Trip, wheel: Wheel, hub: Point) {
  if not wheel.is_spinning() or column_near(trip.field, hub.x).ground() is :rock { return }

  strength = min(float_meters(wheel.slip.abs()), 1.0)
  behind = -F64(wheel.slip.sign())
  for grain in 0..(3.0 + 14.0 * strength).to_int_clamped(0, 17) {
    flight = (F64(trip.ticks) / 25.0 + speckle(grain, 1)).floor_mod(1.0)
    across = 0.25 + flight * (0.2 + 0.5 * speckle(grain, 2))
    up = -0.2 + 4.0 * flight * (1.0 - flight) * (0.1 + 0.6 * strength * speckle(grain, 3))
    camera.dot(edit picture, hub.plus(behind * across, up), color_of(:drift))
  }
}

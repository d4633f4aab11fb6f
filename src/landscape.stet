// Draws the sky and the ground.
import ./camera { Camera, Point, speckle, whole }
import ./dunes { goal }
import ./field { Column, Field, column_width, unit_height }
import ./palette { color_of, deep_sand }
import ./picture { Picture, Rgb, rgb }
import ./units { float_meters }

const night = rgb(16, 18, 44)
const sunlight = rgb(255, 226, 150)

// The ground shows its kind to this depth, in meters.
const topsoil = 0.2

// How far the light has failed, from 0 to 1, when this fraction of the afternoon has gone.
pub fn dusk(daylight_used: F64) -> F64 { daylight_used.powi(4) }

// The sky is butterscotch by day. As on Mars, it turns blue around the setting sun.
pub fn draw_sky(edit picture: Picture, camera: Camera, daylight_used: F64) {
  (width, height) = (F64(picture.width), F64(picture.height))
  darkness = dusk(daylight_used)
  zenith = rgb(132, 92, 88).mix(night, darkness)
  horizon = rgb(206, 162, 136).mix(rgb(92, 94, 138), darkness)
  glow = rgb(236, 204, 170).mix(rgb(130, 176, 236), darkness)
  sun = Point {
    x: width * (0.62 - 0.56 * daylight_used),
    y: height * (0.92 - 0.5 * daylight_used * daylight_used),
  }

  for x in 0..picture.width {
    // The hills are far off, so they slide by slowly.
    along = camera.corner.x * 0.15 + F64(x) * camera.pixel
    skyline = height * (0.5 + 0.06 * (along * 0.9).sin() + 0.025 * (along * 2.3 + 1.0).sin())
    for y in 0..picture.height {
      from_sun = (F64(x) - sun.x).hypot(F64(y) - sun.y) / height
      sky = horizon.mix(zenith, 2.0 * F64(y) / height - 0.9).mix(glow, 0.8 - 3.0 * from_sun)
      if F64(y) < skyline {
        picture.put_scenery(x, y, horizon.mix(rgb(110, 84, 104), 0.45).mix(night, 0.2 * darkness))
      } else {
        picture.put_scenery(x, y, sky)
        if from_sun < 0.05 { picture.put(x, y, rgb(255, 252, 240)) }
        if speckle(x, y) < 0.03 * (darkness - 0.6) { picture.put(x, y, rgb(190, 196, 230)) }
      }
    }
  }
}

// The column at `x` meters. Beyond either end of the field, the ground carries on as it ended.
pub fn column_near(field: Field, x: F64) -> Column {
  field.columns[whole(x / float_meters(column_width)).clamp(0, field.columns.size - 1)]
}

// The height in meters at `x`, on a line through the middles of the columns.
pub fn height_at(field: Field, x: F64, height_of: fn(Column) -> Int) -> F64 {
  width = float_meters(column_width)
  left = F64(height_of(column_near(field, x - width / 2.0)))
  right = F64(height_of(column_near(field, x + width / 2.0)))
  (left + (right - left) * (x / width - 0.5).floor_mod(1.0)) * float_meters(unit_height)
}

// The color of a column at `depth` meters below its top.
fn color_below(column: Column, depth: F64) -> Rgb {
  piled = float_meters(max(column.gain(), 0) * unit_height)
  if column.sand == 0 or depth > float_meters(column.sand * unit_height) {
    color_of(:rock).mix(night, 0.65 * depth.clamp(0.0, 1.0))
  } else if depth < piled + topsoil {
    color_of(column.ground())
  } else {
    deep_sand.mix(night, 0.3 * depth)
  }
}

pub fn draw_ground(edit picture: Picture, camera: Camera, field: Field, daylight_used: F64) {
  for x in 0..picture.width {
    along = camera.point_at(x, 0).x
    column = column_near(field, along)
    top = height_at(field, along, each => each.top())

    // The shadow of evening covers the dunes, but the top of the ridge stays in the sun.
    sunlit = ((along - float_meters(goal)) / 3.0 + 1.0).clamp(0.0, 1.0)
    picture.fill_column(x, (top - camera.corner.y) / camera.pixel, pixels => {
      depth = pixels * camera.pixel
      grain = speckle(whole(along / camera.pixel), whole((top - depth) / camera.pixel))
      color_below(column, depth)
        .mix(night, 0.1 * grain + 0.4 * dusk(daylight_used) * (1.0 - sunlit))
        .mix(sunlight, sunlit * (0.75 - 1.5 * depth))
    })
  }
}

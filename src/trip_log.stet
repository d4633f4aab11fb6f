// The trip log: distance against wheel turns, and what the wheels did to the ground.
import math { tau }
import extra/term_ui as ui
import extra/tui { Frame, Run, Style }
import ./best_lines { best_line, unreadable_line, win_line }
import ./bests { Bests, Verdict }
import ./dunes { goal }
import ./field { Field, column_width, unit_height }
import ./palette { color_of, deep_sand, driving_color, spinning_color }
import ./picture { Picture, rgb }
import ./suspension { Pair, wheel_radius }
import ./text_styles { bold, dim, plain }
import ./trip { Trip }
import ./units { float_meters, meters_text, millimeter }

const backdrop = rgb(24, 20, 28)

// On the route, churned ground has a color that nothing natural has.
const churn_color = rgb(206, 130, 255)

// This shows where the ground used to be.
const hollow = rgb(74, 70, 96)

// The close-up has room for at least this many units of sand above and below the old surface.
const least_relief = 20

// `focus` is the column in the middle of the close-up.
pub fn show(trip: Trip, seed: u32, focus: Int, bests: Bests, verdict: Verdict?) {
  ui.canvas(height: :fixed(7), (edit frame) => {
    title = "Trip log, field {seed}, in {trip.season.name}. "
    frame.put_row(1, 0, [bold(title), plain(headline(trip))])
    frame.put_row(1, 1, [bold(standing(trip, verdict)), plain(best_line(bests, seed))])
    draw_distances(edit frame, trip)
    frame.put_row(1, 6, [unreadable_line(bests, seed)])
  })

  ui.label(" {ground_summary(trip.field)}")
  ui.canvas((edit frame) => draw_route(edit frame, trip, focus))
  ui.canvas((edit frame) => draw_close_up(edit frame, trip.field, focus))
}

pub fn headline(trip: Trip) -> Text {
  match trip.outcome() {
    some(:arrived) => "You reached the sunny ridge at {trip.clock()}!"
    some(:nightfall) => "Night fell with {meters_text(trip.distance_left())} to go."
    none => "It's {trip.clock()}, with {meters_text(trip.distance_left())} to go."
  }
}

// How this run compares with the best, or why it can't.
fn standing(trip: Trip, verdict: Verdict?) -> Text {
  if not trip.is_from_usual_start() {
    return "Started {meters_text(goal - trip.rover.origin)} from the ridge. Not timed. "
  }

  if verdict is some(how) { "{win_line(trip.ticks, how)} " } else { "" }
}

// A bar for the distance traveled, and one for how far each pair's turns should have taken it.
fn draw_distances(edit frame: Frame, trip: Trip) {
  traveled = trip.rover.traveled
  longest = trip.rover.wheels.map(wheel => wheel.turned).max() else panic("there are three pairs")
  scale = Scale { cells: max(frame.columns - 52, 0), length: max(max(longest, traveled), 1) }

  frame.put_row(1, 2, [bold("Traveled".pad_end(20)), plain(meters_text(traveled).pad_start(9))])
  frame.put_row(32, 2, scale.bar(traveled, traveled))
  for pair in Pair.all {
    turned = trip.rover.wheel(pair).turned
    turns = float_meters(turned) / (tau * float_meters(wheel_radius))
    frame.put_row(
      1,
      3 + Int(pair),
      [
        plain("{pair.name.pad_end(6)}{turns.to_fixed(1).pad_start(6)} turns ="),
        plain("{meters_text(turned).pad_start(9)}  "),
      ]
        + scale.bar(turned, traveled)
        + [dim(" {percent_spun(turned, traveled)}% spun away")],
    )
  }
}

// How many cells of a bar stand for a length.
data Scale { cells: Int, length: Int }

// A bar for `length`, in which the part that's beyond `useful` stands out.
fn Scale.bar(self, length: Int, useful: Int) -> List<Run> {
  all = length * @cells / @length
  held = min(length, useful) * @cells / @length
  [
    Run { text: "▆".repeat(held), style: Style { color: driving_color.color() } },
    Run { text: "▒".repeat(all - held), style: Style { color: spinning_color.color() } },
    plain(" ".repeat(@cells - all)),
  ]
}

// The share of a pair's turning that got the rover nowhere.
fn percent_spun(turned: Int, traveled: Int) -> Int {
  if turned <= traveled { 0 } else { (turned - traveled) * 100 / turned }
}

fn ground_summary(field: Field) -> Text {
  deepest = field.deepest_rut() else return "No ruts: the sand lies just as you found it."
  churned = meters_text(field.columns.count(column => column.is_churned()) * column_width)
  depth = -field.columns[deepest].gain() * unit_height / millimeter
  dug = field.columns.sum(column => max(-column.gain(), 0))
  piled = field.columns.sum(column => max(column.gain(), 0))
  "Deepest rut {depth} mm, {churned} churned. Sand units: {dug} dug out, {piled} piled up."
}

// The whole field in profile. The row below it marks churned ground and the close-up's place.
fn draw_route(edit frame: Frame, trip: Trip, focus: Int) {
  columns = trip.field.columns
  tops = columns.map(column => column.original_top())
  (some(low), some(high)) = (tops.min(), tops.max()) else panic("a field has columns")

  var picture = Picture.new(frame.columns, max(frame.rows - 1, 0))
  for x in 0..frame.columns {
    first = x * columns.size / frame.columns
    end = max((x + 1) * columns.size / frame.columns, first + 1)
    is_churned = columns[first..end].any(column => column.is_churned())
    color = if is_churned { churn_color } else { color_of(columns[first].original_ground) }
    top = 1.0 + F64((tops[first] - low) * (picture.height - 2)) / F64(max(high - low, 1))
    for y in 0..picture.height { picture.put_scenery(x, y, backdrop) }
    picture.fill_column(x, top, depth => color.mix(backdrop, 0.15 * depth))
    if is_churned {
      frame.put(x, frame.rows - 1, "x", Style { color: churn_color.color() })
    }
  }

  picture.show(edit frame)
  rover_x = trip.rover.x * frame.columns / trip.field.length()
  frame.put(rover_x, frame.rows - 1, "R", Style { bold: true })
  frame.put(focus * frame.columns / columns.size, 0, "v", Style {
    bold: true,
    background: backdrop.color(),
    color: :rgb(255, 255, 255),
  })
}

// One column of sand in each column of cells, measured from its old surface.
fn draw_close_up(edit frame: Frame, field: Field, focus: Int) {
  relief = field.columns.map(column => column.gain().abs()).max() else panic("a field has columns")
  first = focus - frame.columns / 2

  var picture = Picture.new(frame.columns, max(frame.rows - 1, 0))
  old_surface = picture.height / 4 * 2
  pixels_per_unit = F64(old_surface) * 0.9 / F64(max(relief, least_relief))
  for x in 0..frame.columns {
    for y in 0..picture.height {
      picture.put_scenery(x, y, if y < old_surface { hollow } else { backdrop })
    }

    column = field.columns.get(first + x) else continue
    top = F64(old_surface) + F64(column.gain()) * pixels_per_unit
    picture.fill_column(x, top, depth => color_of(column.ground()).mix(deep_sand, 0.25 * depth))
  }

  picture.show(edit frame)
  from_ridge = meters_text((goal - focus * column_width).abs())
  caption = "Ruts and piles around v, {from_ridge} from the ridge, against the old surface"
  frame.put(1, frame.rows - 1, caption, Style { dim: true })
}

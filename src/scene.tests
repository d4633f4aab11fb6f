import extra/tui { Run }
import ./controls { Controls }
import ./palette { idle_color, spinning_color }
import ./season { Season }
import ./testing/pilots { hold }
import ./testing/wins { steady, steady_win }

// Only the front pair is on, and it has spun for long enough to churn the crust.
fn spinning_front(throttle: Int) -> Trip {
  var trip = Trip.new(7, :autumn)
  hold(edit trip, Controls { throttle, powered: [false, false, true] }, 1500ms)
  trip
}

// The columns of cells that have any part in `color`.
fn columns_with(frame: Frame, color: Rgb) -> List<Int> {
  var columns = List<Int>()
  for row in frame.runs() {
    var column = 0
    for run in row {
      if run.style.color == color.color() or run.style.background == color.color() {
        columns.push(column)
      }

      column += run.text.char_count()
    }
  }

  columns.sorted()
}

test "each hub has its own pair's color" {
  var trip = spinning_front(10), frame = Frame.new((80, 17))
  trip.controls.toggle(:middle)
  draw(edit frame, trip)

  // The middle pair is a third of the way across, and the pairs are 12 cells apart.
  for (color, column) in [(idle_color, 14), (driving_color, 26), (spinning_color, 38)] {
    columns = columns_with(frame, color)
    expect not columns.is_empty() and columns.all(each => (each - column).abs() <= 2)
  }
}

test "only the pair that digs sinks and throws a spray" {
  var trip = Trip.new(7, :autumn), frame = Frame.new((80, 17))
  hold(edit trip, Controls { throttle: 10, powered: [false, false, true] }, 10s)
  [rear, middle, front] = hubs_of(trip)
  expect front.y < middle.y - 0.05 and front.y < rear.y - 0.05

  draw(edit frame, trip)
  spray = columns_with(frame, color_of(:drift))
  expect not spray.is_empty() and spray.all(column => 26 < column < 38)
}

test "the spray flies the way that the sand is thrown" {
  way = each(-1, 1)
  trip = spinning_front(10 * way)
  var picture = Picture.new(40, 20), frame = Frame.new((40, 20))
  camera = Camera { corner: Point { x: 0.0, y: 0.0 }, pixel: 0.1 }
  draw_spray(edit picture, camera, trip, trip.rover.wheel(:front), Point { x: 2.0, y: 1.0 })
  picture.show(edit frame)

  columns = columns_with(frame, color_of(:drift))
  expect not columns.is_empty() and columns.all(column => (column - 20) * way < 0)
}

test "the row below the scene marks the ground under each pair" {
  var trip = Trip.new(7, :autumn), frame = Frame.new((80, 17))
  while trip.rover.x < 9_500_000 { hold(edit trip, Controls { throttle: 4 }, 20ms) }
  hold(edit trip, Controls { throttle: 10, powered: [false, false, true] }, 1200ms)
  draw(edit frame, trip)

  marks = frame.text().lines()[16].char_list()
  expect [marks[14], marks[26], marks[38]] == ['=', '·', 'x']
}

fn parked_scene(season: Season, time: Duration) -> List<List<Run>> {
  var trip = Trip.new(7, season), frame = Frame.new((80, 17))
  hold(edit trip, Controls {}, time)
  draw(edit frame, trip)
  frame.runs()
}

test "the sky darkens with the season's own afternoon" {
  expect parked_scene(:summer, 6m) == parked_scene(:winter, 3m)
  expect parked_scene(:summer, 3m) == parked_scene(:autumn, 2m)
  expect parked_scene(:summer, 3m) != parked_scene(:winter, 3m)
}

fn ghost_after(ticks: Int) -> Ghost {
  var ghost = Ghost.new(Frozen.of(steady_win))
  for _ in 0..ticks { ghost.step() }
  ghost
}

// Every cell of the scene, row by row.
fn cells_of(trip: Trip, ghost: Ghost?) -> List<(Char, Style)> {
  var frame = Frame.new((80, 17))
  draw(edit frame, trip, ghost)
  frame.runs().flat_map(row => row.flat_map(run => run.text.char_list().map(c => (c, run.style))))
}

fn is_shade(mark: Char) -> Bool { mark is '░' | '▒' }

test "the ghost is drawn where it is, and a ghost that's level is hidden by the rover" {
  var trip = Trip.new(186, :summer)
  expect cells_of(trip, ghost_after(0)) == cells_of(trip, none)

  // It's 3.6 m ahead, so its rear wheels begin 2.2 m ahead of column 26. A cell is 9 cm wide.
  hold(edit trip, Controls {}, 5s)
  cells = cells_of(trip, ghost_after(250))
  columns =
    List.filled_by(cells.size, at => at).filter(at => is_shade(cells[at].0)).map(at => at % 80)
  expect columns.size > 80 and columns.min() is some(50..=52) and columns.max() == 79
}

type Lead = Int where -250 <= it <= 250

test "the ghost only ever covers the sky, and nothing else looks like it" (at: u8, lead: Lead) {
  var trip = Trip.new(186, :summer)
  hold(edit trip, steady, 800ms * Int(at))
  hold(edit trip, Controls { throttle: 10 }, 2s)
  (alone, racing) = (cells_of(trip, none), cells_of(trip, ghost_after(trip.ticks + lead)))
  for index, (mark, style) in alone {
    expect not is_shade(mark)
    (now, now_style) = racing[index]
    is_tinted_above = mark is '▁'..='▇' and now == mark and now_style.color == style.color
    expect (now, now_style) == (mark, style) or (mark == ' ' and is_shade(now)) or is_tinted_above
  }
}

// The instruments above and below the scene.
import extra/term_ui as ui
import extra/tui { Frame, Run, Style }
import ./advice { advise, key_for }
import ./controls { Throttle, full_throttle }
import ./dunes { goal, start }
import ./ghost { Ghost }
import ./palette { color_of, driving_color, idle_color, spinning_color, state_color }
import ./suspension { Pair }
import ./text_styles { bold, dim, plain, warning }
import ./trip { Trip }
import ./units { float_meters, meter, meters_text, millimeter }

// A full gauge stands for this many newtons.
const gauge_scale = 1200

// A gauge warns once the pull is past this percentage of the grip.
const warning_percent = 85

const full_panel_width = 23

// The sun and the rover race along two tracks of the same length.
pub fn header(trip: Trip) {
  ui.canvas(height: :fixed(1), (edit frame) => {
    length = max((frame.columns - 42) / 2, 1)
    to_go = "{trip.distance_left().ceil_div(meter)} m".pad_start(5)
    frame.put_row(
      1,
      0,
      [bold("{trip.clock()} ")]
        + track(trip.ticks, trip.season.afternoon_ticks(), length, warning)
        + [dim(" dark at {trip.season.dark_at()}"), bold("  {to_go} ")]
        + track(trip.rover.x - start, goal - start, length, Style { color: driving_color.color() })
        + [dim(" to the ridge")],
    )
  })
}

fn track(done: Int, total: Int, length: Int, style: Style) -> List<Run> {
  filled = (done * length / total).clamp(0, length)
  [Run { text: "━".repeat(filled), style }, dim("─".repeat(length - filled))]
}

pub fn instruments(trip: Trip, ghost: Ghost?) {
  ui.canvas(height: :fixed(5), (edit frame) => {
    width = min(frame.columns / 3, 40)
    for pair in Pair.all {
      draw_pair(edit frame, trip, pair, 1 + Int(pair) * width, max(width - 3, 0))
    }

    speed = float_meters(trip.rover.speed.abs()).to_fixed(2)
    gap = if ghost is some(best) { gap_line(trip.rover.x - best.trip.rover.x) } else { "" }
    frame.put_row(1, 3, lever(trip.controls.throttle) + [plain("{speed} m/s  "), bold(gap)])
    if advise(trip) is some(tip) {
      style = if tip.is_urgent() {
        Style { color: spinning_color.color(), bold: true }
      } else {
        warning
      }

      frame.put(1, 4, tip.message(), style)
    }
  })
}

// `lead` is how far the rover is ahead of the ghost.
fn gap_line(lead: Int) -> Text {
  if lead.abs() < 100 * millimeter { return "Level with your best" }
  "{meters_text(lead.abs())} {if lead > 0 { "ahead of" } else { "behind" }} your best"
}

fn draw_pair(edit frame: Frame, trip: Trip, pair: Pair, left: Int, width: Int) {
  contact = trip.rover.contacts(trip.field)[Int(pair)]
  state = if not trip.controls.is_powered(pair) {
    "off "
  } else if trip.rover.wheel(pair).is_spinning() {
    "SPIN"
  } else {
    "on  "
  }

  frame.put_row(left, 0, [
    bold("{key_for(pair)} {pair.name.pad_end(7)}"),
    Run { text: state, style: Style { color: state_color(trip, pair).color(), bold: true } },
    figures("load {contact.load}".pad_start(10), width),
  ])

  // A motor fades as it spins up, which would hide how far the throttle has to be eased. So this is
  // what it would pull if it were holding.
  pull = trip.controls.pull(pair, trip.rover.speed).abs()
  frame.put_row(left, 1, gauge(pull, contact.grip(), width))
  frame.put_row(left, 2, [
    Run { text: "█ ", style: Style { color: color_of(contact.ground).color() } },
    plain(contact.ground.title.pad_end(12)),
    figures("{pull}/{contact.grip()}".pad_start(9), width),
  ])
}

// A number that was cut off would mislead, so a narrow panel has none.
fn figures(text: Str, width: Int) -> Run {
  dim(if width >= full_panel_width { text } else { "" })
}

// The pull is a solid bar, inside a shaded one for the grip. Pull beyond the grip is drawn as !.
fn gauge(pull: Int, grip: Int, width: Int) -> List<Run> {
  // The last cell is kept for showing an excess.
  grip_cells = min(grip * width / gauge_scale, max(width - 1, 0))
  pull_cells = min(pull * width / gauge_scale, width)
  held = min(pull_cells, grip_cells)

  // The smallest excess shows.
  excess = if pull > grip { min(max(pull_cells - grip_cells, 1), width - held) } else { 0 }
  is_near_limit = pull * 100 > grip * warning_percent
  [
    Run {
      text: "█".repeat(held),
      style: if is_near_limit { warning } else { Style { color: driving_color.color() } },
    },
    Run { text: "░".repeat(grip_cells - held), style: Style { color: idle_color.color() } },
    Run { text: "!".repeat(excess), style: Style { color: spinning_color.color(), bold: true } },
    dim("·".repeat(width - grip_cells - excess)),
  ]
}

fn lever(throttle: Throttle) -> List<Run> {
  (back, ahead) = (max(-throttle, 0), max(throttle, 0))
  setting = if throttle == 0 {
    "brakes"
  } else if throttle < 0 {
    "reverse {back}"
  } else {
    "forward {ahead}"
  }

  [
    bold("Throttle "),
    dim("·".repeat(full_throttle - back)),
    bold("{"<".repeat(back)}|{">".repeat(ahead)}"),
    dim("·".repeat(full_throttle - ahead)),
    bold(" {setting.pad_end(12)}"),
  ]
}

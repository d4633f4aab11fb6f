// The opening screen, which is also the help.
import extra/term_ui as ui
import extra/tui { Run, Style }
import ./best_lines { best_line, unreadable_line }
import ./bests { Bests }
import ./ground { Ground }
import ./hole { rocking_throttle }
import ./palette { color_of, mark_of }
import ./picture { ghost_color, ghost_shades }
import ./season { Season }
import ./text_styles { bold, dim, plain }

const story: List<Text> = [
  "A pair of wheels that pulls harder than it grips will spin, and dig itself in.",
  "Ease off when a gauge turns yellow. If one pair is on soft ground, switch it",
  "off, and the others get its power. But once you're dug in, ignore the gauges",
  "and follow the \"Dug in!\" line: every pair on, and rock with the throttle at {rocking_throttle}.",
  "If that fails, leave the line. For a harder hole, back up at 7, for as much as",
  "a meter, and then charge, by turns within the gauges and at 6.",
]

const keys = [
  ("→ ←", "more or less throttle"),
  ("space", "brakes"),
  ("r", "reverse the throttle"),
  ("1 2 3", "switch rear, middle, front"),
  ("4", "switch every pair on"),
  ("l", "trip log"),
  ("?", "pause on this page"),
]

pub fn show(seed: u32, season: Season, bests: Bests) {
  ui.canvas((edit frame) => {
    (left, top) = (max((frame.columns - 78) / 2, 0), max((frame.rows - 21) / 2, 0))
    title = Style { color: color_of(:sand).color(), bold: true }
    frame.put_row(left, top, [
      Run { text: "SIX WHEELS IN SOFT SAND", style: title },
      dim("   field {seed}"),
    ])
    frame.put_row(left, top + 2, [
      plain("Cross the dunes to the sunny ridge before night falls. You have {season.in_words}."),
    ])
    frame.put_row(left, top + 3, [
      plain("It's {season.name}, and dark at {season.dark_at()}. "),
      bold(best_line(bests, seed)),
    ])
    frame.put_row(left, top + 4, [unreadable_line(bests, seed)])
    for row, line in story { frame.put(left, top + 5 + row, line, Style {}) }

    frame.put_row(left, top + 12, [dim("Keys".pad_end(40) + "Ground, and its grip for the load")])
    for row, (key, action) in keys {
      frame.put_row(left, top + 13 + row, [bold(key.pad_end(7)), plain(action)])
    }

    for row, ground in Ground.all { frame.put_row(left + 40, top + 13 + row, legend(ground)) }
    if bests.on(seed) is not none {
      frame.put_row(left + 40, top + 20, [
        Run { text: ghost_shades[2].repeat(3), style: Style { color: ghost_color.color() } },
        plain(" the ghost of your best"),
      ])
    }
  })
}

fn legend(ground: Ground) -> List<Run> {
  [
    Run { text: "███ ", style: Style { color: color_of(ground).color() } },
    plain("{mark_of(ground).repeat(3)} {ground.title.pad_end(13)}{ground.friction}%"),
  ]
}

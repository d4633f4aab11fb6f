// The list of bests, from which a field can be chosen.
import extra/term_ui as ui
import ./best_lines { run_time, unreadable_line }
import ./bests { Bests }
import ./text_styles { bold, dim, plain }

// `seed` is the field that the game is on, and `selected` is a position in `bests.fields()`.
// Returns that position after any arrow key.
pub fn show(bests: Bests, seed: u32, selected: Size) -> Size {
  fields = bests.fields()
  ui.canvas(height: :fixed(3), (edit frame) => {
    frame.put_row(1, 0, [bold("Your bests")])
    frame.put_row(1, 1, [unreadable_line(bests, seed)])
    frame.put_row(1, 2, [
      if fields.is_empty() {
        plain("There are none yet. Reach the ridge to set one.")
      } else {
        dim("       Field     Time  Season")
      },
    ])
  })

  ui.list("bests", fields.size, selected, index => {
    ui.label(" {if index == selected { ">" } else { " " }} {row(bests, fields[index])}")
  })
}

fn row(bests: Bests, seed: u32) -> Text {
  best = bests.on(seed) else panic("only fields with a best are listed")
  note = if best.is_saved { "" } else { "  not saved" }
  "{"{seed}".pad_start(10)}  {run_time(best.win.ticks)}  {best.win.season.name}{note}"
}

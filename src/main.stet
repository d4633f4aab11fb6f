// six-wheels [--field NUMBER] [--season SEASON]
//
// Runs the game on the terminal until the player quits.
import cli
import io
import screen_io { ScreenIo }
import terminal
import extra/term_ui as ui
import ./app { App }
import ./best_files
import ./season { Season }
import ./view

// Drive a rover across the dunes to a sunny ridge before nightfall.
data Options {
  field: u32?,               // which field of dunes to cross (one is picked at random otherwise)
  season: Season = :summer,  // how long the afternoon lasts: six, four or three minutes
}

Options is cli.Cli { field as "--field NUMBER", season as "--season SEASON" }

// The only way to change a file is to save a best.
claim never uses files except [files.read, best_files.save]

// A field that's picked at random has a number that's short enough to remember.
const random_fields = 10_000

// How long the program has to finish after a signal such as SIGTERM.
const time_to_stop = 5s

// Takes over the terminal, runs the view until it ends, saves what's left to save, and then puts
// the terminal back.
fn run_on_screen(edit app: App) -> ui.Ending {
  (ending, received) = terminal.full_screen(time_to_stop, screen => with ScreenIo = screen.io() {
    ending = ui.run(edit app, (edit draft, edit provider) => with ui.View = edit provider {
      view.show(edit draft)
    })

    // While the terminal is still ours, a second Ctrl-C can't cut this short.
    as_cleanup(() => app.bests.save_unsaved())
    ending
  })

  for seed in app.bests.unsaved() {
    Log.line("six-wheels: couldn't save the best for field {seed}")
  }

  // If a signal stopped the program, it exits by that signal once main has returned.
  if received is some(signal) { Signals.exit_with_signal(signal) }
  ending
}

fn main() -> u8 {
  options = cli.read<Options>("six-wheels") catch e { return cli.report(e) }
  var app = App.new(options.field else u32(Random.below(random_fields)), options.season)
  ending = run_on_screen(edit app) catch e {
    return io.report(1, "six-wheels: can't use the terminal: {e}")
  }

  match ending {
    :quit => 0
    :interrupted => 130  // as a shell reports Ctrl-C
  }
}

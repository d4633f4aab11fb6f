// A fake terminal and disk for the real main. A file of tests gets them by saying `with main`. Time
// is simulated, so waiting takes no time.
import sockets { FakeSignals }
import system { FakeDisk, FakeEnv, FakeLog, FakeStdin, FakeStdout }
import unix { FakeTerminal }
import extra/tui
import ./testing/wins { data_home }

with Env = FakeEnv {
  vars: Map.of_pairs([("XDG_DATA_HOME", data_home), ("TERM", "xterm"), ("COLORTERM", "truecolor")]),
},
  Fs, Disk, FileInfo, FileControl = FakeDisk.new(),
  Log = FakeLog.new(),
  Signals = FakeSignals.new(),
  Stdin = FakeStdin { input: [], stays_open: true },
  Stdout, Console = FakeStdout.new(),
  Terminal = FakeTerminal.new()

// What was on the terminal just before the game put it back.
pub fn last_screen() -> Text {
  var pane = tui.Pane.new(80, 24, 0)
  _ = pane.push(Stdout.out.cut_bytes("\x1b[?1049l").0)
  pane.frame(0).text()
}

// Does what main does, but with a game that the test has set up and can look at afterward.
pub fn play_on_terminal(edit app: App) { _ = run_on_screen(edit app) }

// These tests run the real main on a fake terminal. Time is simulated, so waiting takes no time.
import sockets { FakeSignals }
import system { FakeDisk, FakeEnv, FakeLog, FakeStdin, FakeStdout }
import unix { FakeTerminal }
import extra/tui
import ./best_files

with Env = FakeEnv { vars: Map.of_pairs([("XDG_DATA_HOME", "/data")]) },
  Fs, Disk, FileInfo, FileControl = FakeDisk.new(),
  Log = FakeLog.new(),
  Signals = FakeSignals.new(),
  Stdin = FakeStdin { input: [], stays_open: true },
  Stdout, Console = FakeStdout.new(),
  Terminal = FakeTerminal.new()

// What was on the terminal just before the game put it back.
fn last_screen() -> Text {
  var pane = tui.Pane.new(80, 24, 0)
  _ = pane.push(Stdout.out.cut_bytes("\x1b[?1049l").0)
  pane.frame(0).text()
}

test "q quits, and the terminal is put back" {
  // If the q were lost, the program would rightly keep running.
  run_as_written()
  Stdin.after(1s, "\r")
  Stdin.after(2s, "q")
  expect main() == 0 and Terminal.mode is :normal
  expect Stdout.out.contains("Throttle")
}

test "Ctrl-C isn't a success" {
  run_as_written()
  Stdin.after(1s, "\x03")
  expect main() == 130
}

test "the terminal is put back after SIGTERM" {
  run_as_written()  // If the signal were lost, the program would rightly keep running.
  Signals.after(1s, :term)
  _ = main()
  expect Terminal.mode is :normal and Signals.exit_signal == :term
}

test "it says so if there's no terminal" {
  Terminal.attached = false
  expect main() == 1 and Log.lines.any(line => line.contains("can't use the terminal"))
}

test "--field chooses the field" {
  run_as_written()
  Env.arguments = ["--field", "4294967295"]
  Stdin.after(1s, "q")
  expect main() == 0 and Stdout.out.contains("4294967295")
}

test "a field that's out of range is refused" {
  Env.arguments = ["--field", each("-1", "4294967296", "dunes")]
  expect main() == 2
}

test "the game starts in summer, unless --season names another" {
  run_as_written()
  (arguments, season) = each(("--field 7", "summer"), ("--season winter", "winter"))
  Env.arguments = arguments.words().map(word => "{word}")
  Stdin.after(1s, "q")
  expect main() == 0 and last_screen().contains("It's {season}")
}

test "any other season is refused before the screen is taken over" {
  Env.arguments = ["--season", each("spring", "sum", "")]
  expect main() == 2 and Stdout.out.is_empty() and not Terminal.has_set_mode
}

// Drives steady across field 186, from one second in. It arrives at 206.04 seconds.
fn start_steady() {
  run_as_written()
  (Terminal.columns, Terminal.rows) = (10, 8)  // There are 5,000 frames to draw.
  Env.arguments = ["--field", "186"]
  Stdin.after(1s, "\rddddd")
}

test "a best is kept if I quit the instant I arrive, and not a frame sooner" {
  set_time_limit(120s)
  start_steady()
  (time, key, best) = each<(Duration, Str, Int?)>(
    (206_030ms, "q", none),
    (206_050ms, "q", 10_252),
    (206_050ms, "\x03", 10_252),
  )
  Stdin.after(time, key)
  _ = main()
  expect best_files.load(186)?.ticks == best
}

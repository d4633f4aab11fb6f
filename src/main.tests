// These tests run the real main on a fake terminal. Time is simulated, so waiting takes no time.
import sockets { FakeSignals }
import system { FakeDisk, FakeEnv, FakeLog, FakeStdin, FakeStdout }
import tasks
import unix { FakeTerminal }
import extra/tui
import ./best_files
import ./testing/wins { best_file, data_home, late_run, steady_win }
import ./units { ticks_per_second }
import ./win { Win }

with Env = FakeEnv {
  vars: Map.of_pairs([("XDG_DATA_HOME", data_home), ("TERM", "xterm"), ("COLORTERM", "truecolor")]),
},
  Fs, Disk, FileInfo, FileControl = FakeDisk.new(),
  Log = FakeLog.new(),
  Signals = FakeSignals.new(),
  Stdin = FakeStdin { input: [], stays_open: true },
  Stdout, Console = FakeStdout.new(),
  Terminal = FakeTerminal.new()

// What was on the terminal just before the game put it back.
fn last_screen() -> Text {
  var pane = tui.Pane.new(80, 24, 0)
  _ = pane.push(Stdout.out.cut_bytes("\x1b[?1049l").0)
  pane.frame(0).text()
}

test "q quits, and the terminal is put back" {
  // If the q were lost, the program would rightly keep running.
  run_as_written()
  Stdin.after(1s, "\r")
  Stdin.after(2s, "q")
  expect main() == 0 and Terminal.mode is :normal
  expect Stdout.out.contains("Throttle")
}

test "Ctrl-C isn't a success" {
  run_as_written()
  Stdin.after(1s, "\x03")
  expect main() == 130
}

test "the terminal is put back after SIGTERM" {
  run_as_written()  // If the signal were lost, the program would rightly keep running.
  Signals.after(1s, :term)
  _ = main()
  expect Terminal.mode is :normal and Signals.exit_signal == :term
}

test "it says so if there's no terminal" {
  Terminal.attached = false
  expect main() == 1 and Log.lines.any(line => line.contains("can't use the terminal"))
}

test "--field chooses the field" {
  run_as_written()
  Env.arguments = ["--field", "4294967295"]
  Stdin.after(1s, "q")
  expect main() == 0 and Stdout.out.contains("4294967295")
}

test "a field that's out of range is refused" {
  Env.arguments = ["--field", each("-1", "4294967296", "dunes")]
  expect main() == 2
}

test "the game starts in summer, unless --season names another" {
  run_as_written()
  (arguments, season) = each(("--field 7", "summer"), ("--season winter", "winter"))
  Env.arguments = arguments.words().map(word => "{word}")
  Stdin.after(1s, "q")
  expect main() == 0 and last_screen().contains("It's {season}")
}

test "any other season is refused before the screen is taken over" {
  Env.arguments = ["--season", each("spring", "sum", "")]
  expect main() == 2 and Stdout.out.is_empty() and not Terminal.has_set_mode
}

// Drives steady across field 186, from one second in. It arrives at 206.04 seconds.
fn start_steady() {
  run_as_written()
  (Terminal.columns, Terminal.rows) = (10, 8)  // There are 5,000 frames to draw.
  Env.arguments = ["--field", "186"]
  Stdin.after(1s, "\rddddd")
}

test "a best is kept if I quit the instant I arrive, and not a frame sooner" {
  set_time_limit(120s)
  start_steady()
  (time, key, best) = each<(Duration, Str, Int?)>(
    (206_030ms, "q", none),
    (206_050ms, "q", 10_252),
    (206_050ms, "\x03", 10_252),
  )
  Stdin.after(time, key)
  _ = main()
  expect best_files.load(186)?.ticks == best
}

// Wins on field 186 after `delay` on the brakes, while its file is empty, and goes on to the next
// field. The file then becomes `replacement`, and I quit by `key`. Returns the exit status.
fn quit_with_unsaved_best(delay: Duration, replacement: List<u8>?, key: Str) -> u8 {
  run_as_written()
  (Terminal.columns, Terminal.rows) = (10, 8)
  Env.arguments = ["--field", "186"]
  Fs.files[best_file(186)] = []
  Stdin.after(1s, "\r")
  Stdin.after(1_010ms + delay, "ddddd")
  Stdin.after(220s, "n")
  Stdin.after(222s, key)
  (status, _) = tasks.all(
    () => main(),
    () => {
      _ = tasks.sleep(221s)
      _ = Fs.files.swap_remove(best_file(186))
      if replacement is some(contents) { Fs.files[best_file(186)] = contents }
    },
  )

  status
}

test "quitting saves a best once its unreadable file is deleted" {
  set_time_limit(120s)
  (key, status) = each(("q", 0), ("\x03", 130))
  expect quit_with_unsaved_best(0s, none, key) == status and Log.lines == []
  expect best_files.load(186) == steady_win

  var next = App.new(186, :summer)
  next.start_over(186, :summer)
  expect next.bests.on(186)?.is_saved == true and next.ghost?.win.ticks == 10_252
}

test "quitting leaves an unreadable file alone, and says that the best wasn't saved" {
  set_time_limit(120s)
  expect quit_with_unsaved_best(0s, some([]), "q") == 0 and Fs.files[best_file(186)] == []
  expect Log.lines == ["six-wheels: couldn't save the best for field 186"]
}

test "quitting leaves a faster best that another game has saved, and says nothing" {
  set_time_limit(120s)
  expect quit_with_unsaved_best(10s, steady_win.encode(), "q") == 0 and Log.lines == []
  expect best_files.load(186) == steady_win
}

const seeds: [u32; 3] = [7, 42, 186]

// Saving doesn't replay a run, so these can stand for wins on any field.
const runs = [late_run(0s, :summer), late_run(10s, :summer), late_run(10s, :autumn)]

fn win_on(seed: u32, choice: Choice) -> Win {
  Win.of(seed, runs[choice]) else panic("each of them arrives")
}

type Choice = Int where 0 <= it < 3
type File = missing | damaged | holding(Choice)

// The win that I couldn't save on a field, if any, and what has become of its file since.
data History { mine: Choice?, file: File }

table Place | keys: Str {
  briefing  | ""
  driving   | "\r"
  help      | "\r?"
  log       | "\rln"
  list      | "b"
}

type Exit = q | ctrl_c | hangup

test "however the game ends, each best is saved, beaten or reported" (
  histories: [History; 3],
  is_disk_full: Bool,
  place: Place,
  exit: Exit,
) {
  run_as_written()
  (Terminal.columns, Terminal.rows) = (10, 8)
  var app = App.new(186, :summer), expected_files = Map<Text, List<u8>>(), warnings = List<Text>()
  for index, history in histories {
    seed = seeds[index]
    path = best_file(seed)
    Fs.files[path] = []
    mine = history.mine.map(choice => win_on(seed, choice))
    if mine is some(win) { _ = app.bests.add(win) }
    match history.file {
      :missing => _ = Fs.files.swap_remove(path)
      :damaged => {}
      :holding(choice) => Fs.files[path] = win_on(seed, choice).encode()
    }

    if Fs.files.get(path) is some(contents) { expected_files[path] = contents }
    win = mine else continue
    if history.file is :holding(choice) and runs[choice].ticks <= win.ticks { continue }
    if history.file is :damaged or is_disk_full {
      warnings.push("six-wheels: couldn't save the best for field {seed}")
    } else {
      expected_files[path] = win.encode()
    }
  }

  if is_disk_full { Fs.free_bytes = 0 }
  Stdin.after(0s, place.keys)
  match exit {
    :q => Stdin.after(100ms, "q")
    :ctrl_c => Stdin.after(100ms, "\x03")
    :hangup => Signals.after(100ms, :hup)
  }

  changes = Fs.changes_tried
  _ = run_on_screen(edit app)
  expect Fs.files == expected_files and Log.lines == warnings
  if histories.all(history => history.mine is none) { expect Fs.changes_tried == changes }
}

// The link to the terminal. Between two times it carries only `rate` bytes a second, which may be
// none, though it first accepts `room` bytes that the player doesn't see.
type Link {
  slows_at: MonotonicTime,
  recovers_at: MonotonicTime,
  rate: Size,
  room: Size,
  busy_until: MonotonicTime = MonotonicTime.distant_past(),
}

// Returns how long the link needs to accept this much, after all that it was given before.
fn Link.accept(edit self, bytes: Size) -> Duration {
  now = Clock.monotonic()
  if now < @slows_at or now >= @recovers_at { return 0s }
  held = min(bytes, @room)
  @room -= held
  if held == bytes { return 0s }
  time = if @rate == 0 { forever } else { 1s * (bytes - held) / @rate }
  @busy_until = min(max(@busy_until, now) + time, @recovers_at)
  @busy_until - now
}

shared port Wire = Link { accept }

type OverWire {}

OverWire is Stdout {
  forward write, flush

  fn write_unbuffered(self, data: [u8], more_ms: Int) -> Stdout.write_unbuffered {
    delay = Wire.accept(data.size)
    if delay > 0s { _ = tasks.sleep(delay) }
    Stdout.write_unbuffered(data, more_ms)
  }
}

// What Linux holds for a terminal that isn't being read, at most.
const usual_room = 22_000

// Plays field 186 in winter until a key quits. The link is slow for `time`, from 2 seconds in.
fn play_over_link(rate: Size, time: Duration, room: Size = usual_room) -> App {
  run_as_written()
  slows_at = Clock.monotonic() + 2s
  var app = App.new(186, :winter)
  with Wire = Link { slows_at, recovers_at: slows_at + time, rate, room }, Stdout = OverWire {} {
    _ = run_on_screen(edit app)
  }

  app
}

test "a stalled terminal holds the afternoon, and a key that I press meanwhile still pauses it" {
  set_time_limit(120s)
  (key, page) = each(("l", "Trip log"), ("?", "SIX WHEELS"))
  Stdin.after(0s, "\rddddd")
  Stdin.after(5s, key)
  Stdin.after(195s, "q")
  app = play_over_link(0, 183s)
  expect app.trip.outcome() is none and "12:03" <= app.trip.clock() <= "12:07"
  expect last_screen().contains(page)
}

test "after a stall, the run carries on from where it was, at its usual pace" {
  later = each(0s, 4s)
  Stdin.after(0s, "\rddddd")
  Stdin.after(32s + later, "q")
  app = play_over_link(0, 30s)
  expect 2s + later <= time_used(app) <= 4s + later and app.screen is :driving
}

fn time_used(app: App) -> Duration { 1s * app.trip.ticks / ticks_per_second }

test "40 seconds on a slow link use at most 8 seconds of the afternoon" {
  set_time_limit(120s)
  Stdin.after(0s, "\rddddd")
  Stdin.after(42s, "q")
  expect 2s < time_used(play_over_link(each(25_000, 12_000, 7_000), 40s)) <= 2s + 8s
}

test "40 seconds on a link that keeps up use 40 seconds of the afternoon" {
  set_time_limit(120s)
  Stdin.after(0s, "\rddddd")
  Stdin.after(42_020ms, "q")
  expect time_used(play_over_link(1_000_000, 40s)) == 2s + 40s
}

// How the game is being played when the link goes bad. The less that changes on the screen, the
// longer the link's room lasts.
data Setting { columns: Columns, rows: Rows, has_color: Bool, throttle: Notches }
type Columns = Int where 1 <= it <= 80
type Rows = Int where 1 <= it <= 24
type Notches = Int where 0 <= it <= 10
type Seconds = Int where 1 <= it <= 20
type Room = Int where 0 <= it <= usual_room
type Rate = Int where 1 <= it <= 50

// How much of the afternoon is used during a bad spell. I quit as it ends.
fn time_lost(setting: Setting, rate: Size, time: Duration, room: Size) -> Duration {
  (Terminal.columns, Terminal.rows) = (setting.columns, setting.rows)
  if not setting.has_color { Env.vars["NO_COLOR"] = "1" }
  Stdin.after(0s, "\r{"d".repeat(setting.throttle)}")
  Stdin.after(2s + time, "q")
  time_used(play_over_link(rate, time, room)) - 2s
}

test "no stall costs over 2 seconds of daylight" (setting: Setting, seconds: Seconds, room: Room) {
  set_time_limit(120s)
  expect time_lost(setting, 0, 1s * seconds, room) <= 2s
}

test "a slower link never uses more of the afternoon" (setting: Setting, kilobytes: Rate) {
  set_time_limit(120s)
  time = 6_020ms  // This is between two frames, so that the q can't tie with one.
  expect time_lost(setting, 500 * kilobytes, time, 0)
    <= time_lost(setting, 1000 * kilobytes, time, 0)
}

// Each way to end the game, and what it does with the terminal and the bests.
import tasks
import ../app { App }
import ../best_files
import ../main { last_screen, play_on_terminal }
import ../testing/wins { best_file, late_run, steady_win }
import ../win { Win }

with main

test "q quits, and the terminal is put back" {
  // If the q were lost, the program would rightly keep running.
  run_as_written()
  Stdin.after(1s, "\r")
  Stdin.after(2s, "q")
  expect main.main() == 0 and Terminal.mode is :normal
  expect Stdout.out.contains("Throttle")
}

test "Q quits too, after playing with Caps Lock on" {
  run_as_written()
  Env.arguments = ["--field", "186"]
  Stdin.after(1s, "\rDDDARP\rLNLTLB")
  Stdin.after(2s, "Q")
  expect main.main() == 0 and last_screen().contains("Your bests")
}

test "Ctrl-C isn't a success" {
  run_as_written()
  Stdin.after(1s, "\x03")
  expect main.main() == 130
}

test "the terminal is put back after SIGTERM" {
  run_as_written()  // If the signal were lost, the program would rightly keep running.
  Signals.after(1s, :term)
  _ = main.main()
  expect Terminal.mode is :normal and Signals.exit_signal == :term
}

// Drives steady across field 186, from one second in. It arrives at 206.04 seconds.
fn start_steady() {
  run_as_written()
  (Terminal.columns, Terminal.rows) = (10, 8)  // There are 5,000 frames to draw.
  Env.arguments = ["--field", "186"]
  Stdin.after(1s, "\rddddd")
}

test "a best is kept if I quit the instant I arrive, and not a frame sooner" {
  set_time_limit(120s)
  start_steady()
  (time, key, best) = each<(Duration, Str, Int?)>(
    (206_030ms, "q", none),
    (206_050ms, "q", 10_252),
    (206_050ms, "\x03", 10_252),
  )
  Stdin.after(time, key)
  _ = main.main()
  expect best_files.load(186)?.ticks == best
}

// Wins on field 186 after `delay` on the brakes, while its file is empty, and goes on to the next
// field. The file then becomes `replacement`, and I quit by `key`. Returns the exit status.
fn quit_with_unsaved_best(delay: Duration, replacement: List<u8>?, key: Str) -> u8 {
  run_as_written()
  (Terminal.columns, Terminal.rows) = (10, 8)
  Env.arguments = ["--field", "186"]
  Fs.files[best_file(186)] = []
  Stdin.after(1s, "\r")
  Stdin.after(1_010ms + delay, "ddddd")
  Stdin.after(220s, "n")
  Stdin.after(222s, key)
  (status, _) = tasks.all(
    () => main.main(),
    () => {
      _ = tasks.sleep(221s)
      _ = Fs.files.swap_remove(best_file(186))
      if replacement is some(contents) { Fs.files[best_file(186)] = contents }
    },
  )

  status
}

test "quitting saves a best once its unreadable file is deleted" {
  set_time_limit(120s)
  (key, status) = each(("q", 0), ("\x03", 130))
  expect quit_with_unsaved_best(0s, none, key) == status and Log.lines == []
  expect best_files.load(186) == steady_win

  var next = App.new(186, :summer)
  next.start_over(186, :summer)
  expect next.bests.on(186)?.is_saved == true and next.ghost?.win.ticks == 10_252
}

test "quitting leaves an unreadable file alone, and says that the best wasn't saved" {
  set_time_limit(120s)
  expect quit_with_unsaved_best(0s, some([]), "q") == 0 and Fs.files[best_file(186)] == []
  expect Log.lines == ["six-wheels: couldn't save the best for field 186"]
}

test "quitting leaves a faster best that another game has saved, and says nothing" {
  set_time_limit(120s)
  expect quit_with_unsaved_best(10s, steady_win.encode(), "q") == 0 and Log.lines == []
  expect best_files.load(186) == steady_win
}

const seeds: [u32; 3] = [7, 42, 186]

// Saving doesn't replay a run, so these can stand for wins on any field.
const steady_run = late_run(0s, :summer)
const run_10s_late = late_run(10s, :summer)
const autumn_run_10s_late = late_run(10s, :autumn)
const runs = [steady_run, run_10s_late, autumn_run_10s_late]

fn win_on(seed: u32, choice: Choice) -> Win {
  Win.of(seed, runs[choice]) else panic("each of them arrives")
}

type Choice = Int where 0 <= it < 3
type File = missing | damaged | holding(Choice)

// The win that I couldn't save on a field, if any, and what has become of its file since.
data History { mine: Choice?, file: File }

table Place | keys: Str {
  briefing  | ""
  driving   | "\r"
  help      | "\r?"
  log       | "\rln"
  list      | "b"
}

type Exit = q | ctrl_c | hangup

test "however the game ends, each best is saved, beaten or reported" (
  histories: [History; 3],
  is_disk_full: Bool,
  place: Place,
  exit: Exit,
) {
  run_as_written()
  (Terminal.columns, Terminal.rows) = (10, 8)
  var app = App.new(186, :summer), expected_files = Map<Text, List<u8>>(), warnings = List<Text>()
  for index, history in histories {
    seed = seeds[index]
    path = best_file(seed)
    Fs.files[path] = []
    mine = history.mine.map(choice => win_on(seed, choice))
    if mine is some(win) { _ = app.bests.add(win) }
    match history.file {
      :missing => _ = Fs.files.swap_remove(path)
      :damaged => {}
      :holding(choice) => Fs.files[path] = win_on(seed, choice).encode()
    }

    if Fs.files.get(path) is some(contents) { expected_files[path] = contents }
    win = mine else continue
    if history.file is :holding(choice) and runs[choice].ticks <= win.ticks { continue }
    if history.file is :damaged or is_disk_full {
      warnings.push("six-wheels: couldn't save the best for field {seed}")
    } else {
      expected_files[path] = win.encode()
    }
  }

  if is_disk_full { Fs.free_bytes = 0 }
  Stdin.after(0s, place.keys)
  match exit {
    :q => Stdin.after(100ms, "q")
    :ctrl_c => Stdin.after(100ms, "\x03")
    :hangup => Signals.after(100ms, :hup)
  }

  changes = Fs.changes_tried
  play_on_terminal(edit app)
  expect Fs.files == expected_files and Log.lines == warnings
  if histories.all(history => history.mine is none) { expect Fs.changes_tried == changes }
}

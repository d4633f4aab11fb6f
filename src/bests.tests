import system { FakeDisk, FakeEnv, FakeLog }
import ./testing/wins { best_file, data_home, late_win, steady_win, win_10s_late, win_20s_late }

with Env = FakeEnv { vars: Map.of_pairs([("XDG_DATA_HOME", data_home)]) },
  Fs, Disk, FileInfo, FileControl = FakeDisk.new(),
  Log = FakeLog.new()

const autumn_win_20s_late = late_win(20s, :autumn)
const choices = [steady_win, win_10s_late, win_20s_late, autumn_win_20s_late]

test "a tie keeps the older win" {
  var bests = Bests.load()
  expect bests.add(autumn_win_20s_late) == :first and bests.add(win_20s_late) == :tied
  expect bests.on(186)?.win.season == :autumn and Bests.load().on(186)?.win.season == :autumn
}

test "a best that couldn't be saved counts, and is saved at the next win in place of that one" {
  var bests = Bests.load()
  Fs.free_bytes = 0
  expect bests.add(steady_win) == :first and bests.on(186)?.is_saved == false
  expect Bests.load().on(186) is none

  Fs.free_bytes = 1_000_000
  expect bests.add(win_10s_late) == :slower(500) and bests.on(186)?.is_saved == true
  expect best_files.load(186) == steady_win
}

test "a file that can't be read is known of until it's removed, and other fields are unaffected" {
  Fs.files[best_file(7)] = steady_win.encode()
  var bests = Bests.load()
  expect bests.add(win_10s_late) == :first and bests.on(186)?.is_saved == true
  expect bests.unreadable.keys() == [7] and bests.on(7) is none

  _ = Fs.files.swap_remove(best_file(7))
  bests.read(7)
  expect bests.unreadable.is_empty()
}

test "a best that I may not read isn't taken for a missing one" {
  Fs.files[best_file(186)] = win_10s_late.encode()
  Fs.denied = [best_file(186)]
  var bests = Bests.load()
  _ = bests.add(steady_win)
  expect bests.unreadable.has(186) and bests.on(186)?.is_saved == false
  expect Fs.files[best_file(186)] == win_10s_late.encode()
}

type Game = first | second
type Choice = Int where 0 <= it < 4
type Step = win(Game, Choice) | restart(Game)
type Steps = List<Step> where it.size <= 12

test "two games agree with a list of every win, whichever order they play in" (steps: Steps) {
  var games = [Bests.load(), Bests.load()], driven = List<Win>()
  for step in steps {
    match step {
      :restart(game) => games[Int(game)] = Bests.load()
      :win(game, choice) => {
        (win, to_beat) = (choices[choice], driven.map(each => each.ticks).min())
        expected: Verdict = match to_beat {
          none => :first
          some(ticks) if win.ticks < ticks => :faster(ticks - win.ticks)
          some(ticks) if win.ticks > ticks => :slower(win.ticks - ticks)
          else => :tied
        }

        expect games[Int(game)].add(win) == expected
        driven.push(win)
      }
    }

    fastest = driven.sorted_by(each => each.ticks).first().map(each => copy each)
    expect best_files.load(186) == fastest
    (:win(game, _) | :restart(game)) = step
    expect games[Int(game)].on(186).map(best => copy best.win.value) == fastest
  }
}

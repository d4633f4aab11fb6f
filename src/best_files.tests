import sim
import system { FakeDisk, FakeEnv, FakeLog }
import tasks
import ./testing/wins { best_file, data_home, steady_win, win_10s_late, win_20s_late }

with Env = FakeEnv { vars: Map.of_pairs([("HOME", "/home/me")]) },
  Fs, Disk, FileInfo, FileControl = FakeDisk.new(),
  Log = FakeLog.new()

const file_in_home = "/home/me/.local/share/six-wheels/186.best"

test "a save keeps the faster win, and touches no other file" {
  expect load(186) is none and fields() == [] and Fs.files.is_empty()
  expect save(win_10s_late) is none and load(186) == win_10s_late
  expect save(win_20s_late) == win_10s_late and load(186) == win_10s_late
  expect save(steady_win) == win_10s_late and load(186) == steady_win
  expect fields() == [186] and Fs.files.keys() == [file_in_home]
}

test "XDG_DATA_HOME chooses the folder, unless it's empty" {
  (setting, path) = each((data_home, best_file(186)), ("", file_in_home))
  Env.vars["XDG_DATA_HOME"] = setting
  _ = save(steady_win)
  expect Fs.files.keys() == [path]
}

test "with no home, there are no bests and none can be saved" {
  Env.vars = Map()
  expect load(186) is none and fields() == []
  expect save(steady_win) fails Homeless {}
}

test "other files in the folder aren't bests" {
  for name in ["notes", "x.best", "4294967296.best", "7.best.old"] {
    Fs.files[file_in_home.replace("186.best", name)] = []
  }

  expect fields() == []
}

test "damaged data is left as it is" {
  whole = win_10s_late.encode()
  damaged = whole[..each(0, whole.size / 2)]
  Fs.files[file_in_home] = damaged
  expect load(186) fails Damaged {}
  expect save(steady_win) fails Damaged {}
  expect Fs.files[file_in_home] == damaged
}

test "games that save at the same time keep the fastest win" {
  simulate(only: [], () => {
    _ = tasks.map([win_20s_late, steady_win, win_10s_late], win => save(win))
  })

  expect load(186) == steady_win
}

test "a kill or a failing disk leaves the old best or the new, and a save that returned is kept" {
  _ = save(win_10s_late)
  is_saved = simulate(() => sim.with_crashes(() => {
    _ = save(steady_win) catch _ { return false }
    true
  }))

  Disk.restart(Sim.below(9))
  expect load(186) == steady_win or (load(186) == win_10s_late and not is_saved)
}

test "a power cut at any point of a save leaves the old best or the new" {
  _ = save(win_10s_late)
  Disk.power_loss_after = each(0..12)
  _ = save(steady_win) catch _ { none }
  Disk.restart(each(0..6))
  expect load(186) == steady_win or load(186) == win_10s_late
  _ = save(steady_win)
  expect load(186) == steady_win
}

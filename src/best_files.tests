import sim
import system { FakeDisk, FakeEnv, FakeLog }
import tasks
import ./pilots { late_win }

with Env = FakeEnv { vars: Map.of_pairs([("HOME", "/home/me")]) },
  Fs, Disk, FileInfo, FileControl = FakeDisk.new(),
  Log = FakeLog.new()

const file = "/home/me/.local/share/six-wheels/186.best"

const fast = late_win(0s)
const middling = late_win(10s)
const slow = late_win(20s)

test "a save keeps the faster win, and touches no other file" {
  expect load(186) is none and fields() == [] and Fs.files.is_empty()
  expect save(middling) is none and load(186) == middling
  expect save(slow) == middling and load(186) == middling
  expect save(fast) == middling and load(186) == fast
  expect fields() == [186] and Fs.files.keys() == [file]
}

test "XDG_DATA_HOME chooses the folder, unless it's empty" {
  (setting, path) = each(("/data", "/data/six-wheels/186.best"), ("", file))
  Env.vars["XDG_DATA_HOME"] = setting
  _ = save(fast)
  expect Fs.files.keys() == [path]
}

test "with no home, there are no bests and none can be saved" {
  Env.vars = Map()
  expect load(186) is none and fields() == []
  expect save(fast) fails Homeless {}
}

test "other files in the folder aren't bests" {
  for name in ["notes", "x.best", "4294967296.best", "7.best.old"] {
    Fs.files[file.replace("186.best", name)] = []
  }

  expect fields() == []
}

test "damaged data is left as it is" {
  whole = middling.encode()
  damaged = whole[..each(0, whole.size / 2)]
  Fs.files[file] = damaged
  expect load(186) fails Damaged {}
  expect save(fast) fails Damaged {}
  expect Fs.files[file] == damaged
}

test "games that save at the same time keep the fastest win" {
  simulate(only: [], () => { _ = tasks.map([slow, fast, middling], win => save(win)) })
  expect load(186) == fast
}

test "a kill or a failing disk leaves the old best or the new, and a save that returned is kept" {
  _ = save(middling)
  is_saved = simulate(() => sim.with_crashes(() => {
    _ = save(fast) catch _ { return false }
    true
  }))

  Disk.restart(Sim.below(9))
  expect load(186) == fast or (load(186) == middling and not is_saved)
}

test "a power cut at any point of a save leaves the old best or the new" {
  _ = save(middling)
  Disk.power_loss_after = each(0..12)
  _ = save(fast) catch _ { none }
  Disk.restart(each(0..6))
  expect load(186) == fast or load(186) == middling
  _ = save(fast)
  expect load(186) == fast
}

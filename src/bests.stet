// The bests that this game knows of: those on disk, and any that it couldn't save.
import ./best_files
import ./win { Win }

// The win is shared, since the interface copies its state at every event.
pub data Best { win: Frozen<Win>, is_saved: Bool }

// How a win compares with the best before it. The differences are in ticks.
pub type Verdict = first | faster(Int) | tied | slower(Int)

pub type Bests {
  by_field: Map<u32, Best> = Map(),
  // The fields whose files couldn't be read.
  pub readonly unreadable: Set<u32> = Set(),
  pub readonly is_folder_unreadable: Bool = false,
}
  // A best that this game knows of is never lost, and only a faster win replaces it.
  claim every method {
    every seed, was in old @by_field {
      @by_field.get(seed) is some(now) and (now.win == was.win or now.win.ticks < was.win.ticks)
    }
  }

pub fn Bests.new() -> Bests { Bests {} }

pub fn Bests.load() -> Bests {
  var bests = Bests.new()
  bests.read_all()
  bests
}

pub fn Bests.on(self, seed: u32) -> Best? { @by_field.get(seed) }

// The fields that have a best, in order.
pub fn Bests.fields(self) -> List<u32> { @by_field.keys().sorted() }

// Catches up with whatever other games have saved.
pub fn Bests.read_all(edit self) {
  (@unreadable, @is_folder_unreadable) = (Set(), false)
  seeds = best_files.fields() catch _ {
    @is_folder_unreadable = true
    return
  }

  for seed in seeds { @read(seed) }
}

// The same, for one field.
pub fn Bests.read(edit self, seed: u32) {
  found = best_files.load(seed) catch _ {
    @unreadable.add(seed)
    return
  }

  _ = @unreadable.swap_remove(seed)
  if found is some(win) { @consider(win, is_saved: true) }
}

// Counts a win, and saves the field's best. That may be an earlier win that couldn't be saved then.
pub fn Bests.add(edit self, win: Win) -> Verdict {
  // The win counts, whether or not it can be saved.
  claim @on(win.seed) is some(best) and best.win.ticks <= win.ticks

  @read(win.seed)
  verdict = judge(win, @on(win.seed))
  @consider(win, is_saved: false)
  @save(win.seed)
  verdict
}

// The fields whose bests are "not saved", in order.
pub fn Bests.unsaved(self) -> List<u32> { @fields().filter(seed => @on(seed)?.is_saved == false) }

// Tries once more to save each of those.
pub fn Bests.save_unsaved(edit self) {
  // With nothing unsaved, no file is touched.
  claim if (old @by_field).all((_, best) => best.is_saved) { best_files.save never called }

  for seed in @unsaved() {
    // If another game has saved one that's as fast, nothing is lost, even where a save would fail.
    @read(seed)
    if @on(seed)?.is_saved == false { @save(seed) }
  }
}

// If it can't be saved, the field's best stays as it was.
fn Bests.save(edit self, seed: u32) {
  best = @on(seed) else panic("a field that was won has a best")
  found = best_files.save(best.win.value) catch _ { return }
  @consider(best.win.value, is_saved: true)

  // Another game may have saved a win in the moment since the file was read.
  if found is some(other) { @consider(other, is_saved: true) }
}

fn Bests.consider(edit self, win: Win, is_saved: Bool) {
  if edit @by_field.get(win.seed) is some(best) and not win.beats(best.win.value) {
    if is_saved and win.ticks == best.win.ticks { best.is_saved = true }
    return
  }

  @by_field[win.seed] = Best { win: Frozen.of(win), is_saved }
}

fn judge(win: Win, best: Best?) -> Verdict {
  older = best else return :first
  lead = older.win.ticks - win.ticks
  if lead > 0 { :faster(lead) } else if lead < 0 { :slower(-lead) } else { :tied }
}

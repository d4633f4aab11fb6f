// The bests on disk. Each field has a file of its own, so damage to one leaves the others alone.
import io
import settings
import ./win { Win }

// The screen is frozen during a save, so it doesn't wait for ever for a game that's suspended.
const longest_wait = 5s

// What's saved for a field isn't a win on it.
pub type Damaged {}

// The user has no folder for data.
pub type Homeless {}

fn folder() -> Path? {
  settings.path("XDG_DATA_HOME/six-wheels")
    else settings.path("LOCALAPPDATA/six-wheels")
    else settings.path("HOME/.local/share/six-wheels")
}

// The fields that have something saved.
pub fn fields() -> List<u32> {
  home = folder() else return []
  names = io.list_names(home) catch io.Error { reason: :missing | :not_folder, .. } { return [] }
  names.filter_map(name => u32.of(try (try name.strip_suffix(".best")).to_int()))
}

// Returns none if nothing is saved for the field.
pub fn load(seed: u32) -> Win? {
  home = try folder()
  saved = io.read("{home}/{seed}.best") catch io.Error { reason: :missing | :not_folder, .. } {
    return none
  }

  Win.decode(seed, saved) else fail Damaged {}
}

// Saves `win`, unless its field has one that's as fast. Returns the one that was there before.
pub fn save(win: Win) -> Win? {
  home = folder() else fail Homeless {}
  var found: Win? = none

  // A signal that ends the game at this moment lets the save finish.
  as_cleanup(() => {
    io.make_folders(home)
    io.update("{home}/{win.seed}.best", wait: longest_wait, saved => {
      found = if saved is some(older) { Win.decode(win.seed, older) } else { none }
      contents_after(saved, win)
    })
  })

  found
}

// What a field's file should hold after `win`, given what it holds now.
fn contents_after(saved: [u8]?, win: Win) -> List<u8> {
  // Only a faster win replaces what's there, and it always does, unless that can't be read.
  claim match saved {
    none => succeeds and result == win.encode()
    some(older) => match Win.decode(win.seed, older) {
      none => fails
      some(best) => succeeds and result == if win.ticks < best.ticks { win.encode() } else { older }
    }
  }

  older = saved else return win.encode()
  best = Win.decode(win.seed, older) else fail Damaged {}
  if win.beats(best) { win.encode() } else { copy older }
}

// What the screens need around them in a test. A file of tests gets it by saying `with view`.
import screen_io { ScreenIo }
import system { FakeDisk, FakeEnv, FakeLog }
import ./testing/wins { data_home }

// The view only asks whether the terminal has kept up, and this one always has.
pub type QuickTerminal {}

pub QuickTerminal is ScreenIo {
  forward size, palette, is_full_screen, hold, release, write, read, wait_for_resize, suspend

  fn draw(self, _text: Str) -> ScreenIo.draw { :done }
}

with Env = FakeEnv { vars: Map.of_pairs([("XDG_DATA_HOME", data_home)]) },
  Fs, Disk, FileInfo, FileControl = FakeDisk.new(),
  Log = FakeLog.new(),
  ScreenIo = QuickTerminal {}

pub type Obstacle = no_home | full_disk | file_in_the_way

pub fn prevent_saving(obstacle: Obstacle) {
  match obstacle {
    :no_home => Env.vars = Map()
    :full_disk => Fs.free_bytes = 0
    :file_in_the_way => Fs.files[data_home] = []
  }
}

// A best run, driven again from its recording. It has sand of its own, so it leaves no mark.
import ./trip { Trip, after_tick }
import ./win { Win }

pub type Ghost { pub readonly trip: Trip, pub readonly win: Frozen<Win> }

pub fn Ghost.new(win: Frozen<Win>) -> Ghost { Ghost { trip: Trip.new(win.seed, win.season), win } }

// Advances by one tick. A trip that has arrived stays where it is, so the ghost waits at the ridge.
pub fn Ghost.step(edit self) {
  // It's an ordinary tick, with the controls that were recorded for it.
  claim @win == old @win
  claim @trip == after_tick(old @trip, @win.recording.controls_at((old @trip).ticks))

  @trip.controls = @win.recording.controls_at(@trip.ticks)
  @trip.step()
}

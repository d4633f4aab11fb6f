// What the player did in a run. The simulation is exact, so that's enough to repeat the run.
import bytes { Bytes }
import ./controls { Controls }

// The controls were set like this from `tick` on.
data Change { tick: Size, controls: Controls }

pub type Recording { changes: List<Change> = [] }

pub Recording is Bytes

pub fn Recording.new() -> Recording { Recording {} }

pub fn Recording.controls_at(self, tick: Size) -> Controls {
  @changes.last_where(change => change.tick <= tick)?.controls else Controls {}
}

pub fn Recording.note(edit self, tick: Size, controls: Controls) {
  claim @controls_at(tick) == controls
  claim every earlier in 0..tick { @controls_at(earlier) == (old self).controls_at(earlier) }

  if @controls_at(tick) != controls { @changes.push(Change { tick, controls }) }
}

test "it gives back the controls of every tick" (ticks: List<Controls>) {
  var recording = Recording.new()
  for tick, controls in ticks { recording.note(tick, controls) }
  for tick, controls in ticks { expect recording.controls_at(tick) == controls }
}

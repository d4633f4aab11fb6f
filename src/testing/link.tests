// A simulated link to the terminal, which can be slow or stall.
import tasks

// Between two times it carries only `rate` bytes a second, which may be none, though it first
// accepts `room` bytes that the player doesn't see.
pub data Link {
  slows_at: MonotonicTime,
  recovers_at: MonotonicTime,
  rate: Size,
  room: Size,
  busy_until: MonotonicTime = MonotonicTime.distant_past(),
}

// Returns how long the link needs to accept this much, after all that it was given before.
pub fn Link.accept(edit self, bytes: Size) -> Duration {
  now = Clock.monotonic()
  if now < @slows_at or now >= @recovers_at { return 0s }
  held = min(bytes, @room)
  @room -= held
  if held == bytes { return 0s }
  time = if @rate == 0 { forever } else { 1s * (bytes - held) / @rate }
  @busy_until = min(max(@busy_until, now) + time, @recovers_at)
  @busy_until - now
}

pub shared port Wire = Link { accept }

// Passes standard output over the Wire.
pub data OverWire {}

pub OverWire is Stdout {
  forward write, flush

  fn write_unbuffered(self, data: [u8], more_ms: Int) -> Stdout.write_unbuffered {
    delay = Wire.accept(data.size)
    if delay > 0s { _ = tasks.sleep(delay) }
    Stdout.write_unbuffered(data, more_ms)
  }
}

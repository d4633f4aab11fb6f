// Keeps the afternoon from running ahead of the terminal.
import screen_io { ScreenIo }
import ./units { ticks_per_second }

pub const ticks_per_frame = 2
pub const frame_time = 1s * ticks_per_frame / ticks_per_second

// The system takes output for a terminal that has stalled, until its buffer is full. Linux's holds
// about 20 KB, which a screen that hardly changes would take minutes to fill. So each frame also
// sends filler, enough to fill this much within the time that may pass unseen.
const buffer_bytes = 32_000
const most_ticks_unseen = 2 * ticks_per_second

// This sets the plain style, which is already set between frames.
const no_change = "\x1b[0m"
const filler = no_change.repeat(buffer_bytes * ticks_per_frame / most_ticks_unseen / no_change.size)

// Waits until the terminal has taken the last frame, which term_ui's timers do for only 500 ms.
// Returns false if the game is being stopped.
pub fn wait_for_terminal() -> Bool { ScreenIo.draw(filler) is :done }

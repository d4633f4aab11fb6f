// The seasons, which differ only in how long the afternoon lasts.
import ./stated
import ./units { ticks_per_second }

// The afternoon lasts `minutes` of play. `in_words` is how the briefing says that.
pub table Season | minutes: Int | in_words: Str {
  summer         | 6            | "six minutes"
  autumn         | 4            | "four minutes"
  winter         | 3            | "three minutes"
}

const noon = 12 * 60

// This many minutes pass on Mars in each minute of play, whatever the season.
const clock_pace = 90

pub fn Season.afternoon_ticks(self) -> Int {
  // The briefing and README.md give these figures.
  claim result == match self {
    :summer => stated.minutes(6)
    :autumn => stated.minutes(4)
    :winter => stated.minutes(3)
  }

  @minutes * 60 * ticks_per_second
}

pub table Season.next(self) -> Season {
  :summer => :autumn
  :autumn => :winter
  :winter => :summer
}

// The local time on Mars, this long after noon.
pub fn clock_at(ticks: Int) -> Text {
  minutes = noon + clock_pace * ticks / (60 * ticks_per_second)
  "{minutes / 60}:{(minutes % 60).zero_pad(2)}"
}

pub fn Season.dark_at(self) -> Text { clock_at(@afternoon_ticks()) }

expect Season.all.map(season => season.dark_at()) == ["21:00", "18:00", "16:30"]

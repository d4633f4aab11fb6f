// Wins on field 186, and where bests are saved in the tests.
import ../controls { Controls }
import ../season { Season }
import ../trip { Trip }
import ../win { Win }
import ./pilots { hold }

// On field 186, this gets across in 3:25.04.
pub const steady = Controls { throttle: 5 }

// A run on field 186, which waits on the brakes for `delay` and then drives steady.
pub fn late_run(delay: Duration, season: Season) -> Trip {
  var trip = Trip.new(186, season)
  hold(edit trip, Controls {}, delay)
  hold(edit trip, steady, 206s)
  trip
}

pub fn late_win(delay: Duration, season: Season = :summer) -> Win {
  Win.of(186, late_run(delay, season)) else panic("it started too late")
}

pub const steady_win = late_win(0s)
pub const win_10s_late = late_win(10s)
pub const win_20s_late = late_win(20s)

// What the tests set XDG_DATA_HOME to.
pub const data_home = "/data"
pub const bests_folder = "{data_home}/six-wheels"

pub fn best_file(seed: u32) -> Text { "{bests_folder}/{seed}.best" }

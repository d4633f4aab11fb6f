// What the screens say about bests.
import extra/tui { Run }
import ./bests { Bests, Verdict }
import ./text_styles { warning }
import ./units { ticks_per_second }

fn hundredths(ticks: Int) -> Text {
  (ticks % ticks_per_second * 100 / ticks_per_second).zero_pad(2)
}

pub fn run_time(ticks: Int) -> Text {
  seconds = ticks / ticks_per_second
  "{seconds / 60}:{(seconds % 60).zero_pad(2)}.{hundredths(ticks)}"
}

fn difference(ticks: Int) -> Text { "{ticks / ticks_per_second}.{hundredths(ticks)} s" }

pub fn win_line(ticks: Int, verdict: Verdict) -> Text {
  "Time {run_time(ticks)}. " + match verdict {
    :first => "First win here."
    :faster(lead) => "New best by {difference(lead)}."
    :tied => "Tied with your best."
    :slower(lag) => "{difference(lag)} off your best."
  }
}

pub fn best_line(bests: Bests, seed: u32) -> Text {
  best = bests.on(seed) else return "No best yet."
  note = if best.is_saved { "" } else { ", not saved" }
  "Best {run_time(best.win.ticks)} in {best.win.season.name}{note}."
}

// Says what can't be read, and is blank if everything can. The field `seed` is named first.
pub fn unreadable_line(bests: Bests, seed: u32) -> Run {
  Run { text: unreadable_text(bests, seed), style: warning }
}

fn unreadable_text(bests: Bests, seed: u32) -> Text {
  if bests.is_folder_unreadable { return "Can't read the folder of saved bests." }
  lowest = bests.unreadable.keys().min() else return ""
  named = if bests.unreadable.has(seed) { seed } else { lowest }
  others = bests.unreadable.size - 1
  more = if others == 0 { "" } else { ", or for {others} more" }
  "Can't read the saved best for field {named}{more}."
}

test run_time {
  10_252 => "3:25.04"
  9_000  => "3:00.00"
  8_999  => "2:59.98"
  18_000 => "6:00.00"
}

test win_line {
  10_252, :first         => "Time 3:25.04. First win here."
  10_252, :faster(1)     => "Time 3:25.04. New best by 0.02 s."
  10_252, :tied          => "Time 3:25.04. Tied with your best."
  15_253, :slower(5_001) => "Time 5:05.06. 100.02 s off your best."
}

// The state of the interface. This module knows nothing about the terminal.
import ./bests { Bests, Verdict }
import ./dunes { start }
import ./field { column_at, column_width }
import ./ghost { Ghost }
import ./season { Season }
import ./trip { Trip, after_tick, origin_before }
import ./win { Win }

// The afternoon passes only while driving. The briefing comes before the first run, and the help is
// the same page during one. The log has the column that its close-up is on. The list of bests
// has the row that's chosen, and the screen that it was opened from.
pub type Screen = briefing | help | driving | log(focus: Int) | bests(selected: Size, back: Screen)

pub data App {
  seed: u32,
  trip: Trip,
  screen: Screen,
  bests: Bests,
  // The best as it was when this run began, if that was at the usual start.
  ghost: Ghost? = none,
  // How this run compared with the best, once it's won.
  verdict: Verdict? = none,
}

pub fn App.new(seed: u32, season: Season) -> App {
  App { seed, trip: Trip.new(seed, season), screen: :briefing, bests: Bests.load() }
}

// Advances by one tick. A win is saved at once, before any key can be handled.
pub fn App.step(edit self) {
  // The run goes as it would with no ghost and no bests.
  claim @trip == after_tick(old @trip, (old @trip).controls)

  // A win is counted just when the rover arrives from the usual start, and it's this run on this
  // field.
  claim before Bests.add(_, win) {
    Win.of(old @seed, after_tick(old @trip, (old @trip).controls)) == win
  }

  claim Bests.add.calls.size
    == if (old @trip).outcome() is none
        and @trip.outcome() == :arrived
        and @trip.is_from_usual_start() {
          1
        } else {
          0
        }

  if @trip.outcome() is not none { return }
  @trip.step()
  if edit @ghost is some(ghost) { ghost.step() }
  if Win.of(@seed, @trip) is some(win) { @verdict = @bests.add(win) }
}

pub fn App.open_log(edit self) {
  @bests.read(@seed)
  @screen = :log(@trip.field.deepest_rut() else column_at(@trip.rover.x))
}

pub fn App.open_bests(edit self) {
  @bests.read_all()
  @screen = :bests(0, @screen)
}

// Moves the close-up, which stops at either end of the field.
pub fn App.scroll_log(edit self, columns: Int) {
  if @screen is :log(focus) {
    @screen = :log((focus + columns).clamp(0, @trip.field.columns.size - 1))
  }
}

// Changes the run that the opening briefing describes. Unlike `start_over`, this stays on the
// briefing, and leaves the best and its ghost to be read when the run starts.
pub fn App.choose_season(edit self, season: Season) { @trip = Trip.new(@seed, season) }

// Starts a new afternoon on untouched sand.
pub fn App.start_over(edit self, seed: u32, season: Season, origin: Int = start) {
  claim @seed == seed and @trip == Trip.new(seed, season, origin)
  claim (@ghost is not none) == (origin == start and @bests.on(seed) is not none)

  @bests.read(seed)
  trip = Trip.new(seed, season, origin)
  ghost = if trip.is_from_usual_start() {
    @bests.on(seed).map(best => Ghost.new(best.win))
  } else {
    none
  }

  self = App { seed, trip, screen: :driving, bests: @bests, ghost }
}

// Starts this field again, a little before the column `focus`.
pub fn App.start_before(edit self, focus: Int) {
  claim @seed == old @seed
  claim @trip == Trip.new(@seed, (old @trip).season, origin_before(focus * column_width))

  @start_over(@seed, @trip.season, origin_before(focus * column_width))
}

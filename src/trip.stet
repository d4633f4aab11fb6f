// One run across a field, from noon until the ridge or nightfall.
import ./controls { Controls }
import ./dunes { goal, start }
import ./field { Field, follows_from, is_undisturbed }
import ./hole { Hole, hole_after }
import ./recording { Recording }
import ./rover { Rover }
import ./season { Season, clock_at }
import ./stated
import ./units { meter, ticks_per_second }

// README.md gives this distance, and its times count on this many ticks.
claim goal - start == stated.crossing() and ticks_per_second == stated.seconds(1)

pub type Outcome = arrived | nightfall

pub type Trip {
  pub readonly season: Season,
  pub readonly field: Field,
  pub readonly rover: Rover,
  pub readonly ticks: Size = 0,
  pub readonly hole: Hole? = none,
  pub readonly recording: Recording = Recording.new(),
  pub controls: Controls = Controls {},
}
  claim @ticks <= @season.afternoon_ticks()
  // Nothing buys a run more daylight than it began with.
  claim every method { @season == old @season and @ticks >= old @ticks }
  // Nor can a run from further along come to pass for one from the usual start.
  claim every method { @rover.origin == old @rover.origin }

// How far before a place the rover starts, to have another go at it.
const practice_lead = 5 * meter

// Where to start for another go at `place`. That's never behind the usual start, and always leaves
// the whole lead before the ridge.
pub fn origin_before(place: Int) -> Int {
  claim stated.practice_lead() <= goal - result <= stated.crossing()
  claim result
    == if place >= goal {
      goal - stated.practice_lead()
    } else if place - stated.practice_lead() <= start {
      start
    } else {
      place - stated.practice_lead()
    }

  max(min(place, goal) - practice_lead, start)
}

// The rover starts at `origin`.
pub fn Trip.new(seed: u32, season: Season, origin: Int = start) -> Trip {
  require origin < goal
  claim result.season == season and result.ticks == 0 and result.outcome() is none
  claim result.rover == Rover.new(origin) and result.hole is none
  claim result.controls.throttle == 0 and result.controls.powered == [true; 3]

  // The field owes nothing to where the rover is put.
  claim result.field == dunes.generate(seed)

  Trip { season, field: dunes.generate(seed), rover: Rover.new(origin) }
}

pub fn Trip.is_from_usual_start(self) -> Bool { @rover.origin == start }

// How the run ended, or none while it's going on. Reaching the ridge on the last tick counts.
pub fn Trip.outcome(self) -> Outcome? {
  claim (result == :arrived) == (@rover.x >= goal)
  claim (result is none) == (@rover.x < goal and @ticks < @season.afternoon_ticks())

  if @rover.x >= goal { return :arrived }
  if @ticks == @season.afternoon_ticks() { :nightfall } else { none }
}

// The rover and the field after one step of the rover. This is for claims, which can't edit.
fn after_step(take rover: Rover, take field: Field, controls: Controls) -> (Rover, Field) {
  rover.step(edit field, controls)
  (rover, field)
}

// Advances by one tick. The rules are those of NOTES.md.
pub fn Trip.step(edit self) {
  spec was = old self

  // Rules 5 and 9: nothing changes once the run is over. Until then, each tick uses up daylight,
  // and is one step of the rover and of the hole, which go by the controls and never by the season.
  claim if was.outcome() is not none {
    self == was
  } else {
    @ticks == was.ticks + 1
      and @controls == was.controls
      and (@rover, @field) == after_step(was.rover, was.field, @controls)
      and @hole == hole_after(was.hole, @rover, @field, @controls)
      and @recording.controls_at(was.ticks) == @controls
  }

  // Rule 9: the earlier ticks keep their recorded controls too, so a ghost can repeat the run.
  claim every tick in 0..was.ticks {
    @recording.controls_at(tick) == was.recording.controls_at(tick)
  }

  // These follow from the first claim and those of `Rover.step`, and are rules 1 and 2 for a run.
  // No sand comes or goes, and with no wheel spinning every rut stays as it is, even in reverse.
  claim follows_from(was.field, @field)
  claim if not @rover.is_spinning() {
    every index in 0..@field.columns.size { is_undisturbed(was.field, @field, index) }
  }

  if @outcome() is not none { return }
  @recording.note(@ticks, @controls)
  @rover.step(edit @field, @controls)
  @hole = hole_after(@hole, @rover, @field, @controls)
  @ticks += 1
}

// The trip after one tick with these controls. This is for claims, which can't edit.
pub fn after_tick(take trip: Trip, controls: Controls) -> Trip {
  trip.controls = controls
  trip.step()
  trip
}

// The local time on Mars.
pub fn Trip.clock(self) -> Text { clock_at(@ticks) }

pub fn Trip.distance_left(self) -> Int { max(goal - @rover.x, 0) }

// One run across a field, from noon until the ridge or nightfall.
import ./controls { Controls }
import ./dunes { goal, start }
import ./field { Field, follows_from, is_undisturbed }
import ./hole { Hole, hole_after }
import ./recording { Recording }
import ./rover { Rover }
import ./season { Season, clock_at }
import ./units { meter, ticks_per_second }

// README.md gives this distance, and its times count on this many ticks.
claim goal - start == 116_000_000 and ticks_per_second == 50

pub type Outcome = arrived | nightfall

pub type Trip {
  pub readonly season: Season,
  pub readonly field: Field,
  pub readonly rover: Rover,
  pub readonly ticks: Size = 0,
  pub readonly hole: Hole? = none,
  pub readonly recording: Recording = Recording.new(),
  pub controls: Controls = Controls {},
}
  claim @ticks <= @season.afternoon_ticks()
  // Nothing buys a run more daylight than it began with.
  claim every method { @season == old @season and @ticks >= old @ticks }
  // Nor can a run from further along come to pass for one from the usual start.
  claim every method { @rover.origin == old @rover.origin }

// How far before a place the rover starts, to have another go at it.
const practice_lead = 5 * meter

// Where to start for another go at `place`. That's never behind the usual start, and always leaves
// the whole lead before the ridge.
pub fn origin_before(place: Int) -> Int {
  claim 5_000_000 <= goal - result <= 116_000_000
  claim result
    == if place >= goal {
      goal - 5_000_000
    } else if place - 5_000_000 <= start {
      start
    } else {
      place - 5_000_000
    }

  max(min(place, goal) - practice_lead, start)
}

// The rover starts at `origin`.
pub fn Trip.new(seed: u32, season: Season, origin: Int = start) -> Trip {
  require origin < goal
  claim result.season == season and result.ticks == 0 and result.outcome() is none
  claim result.rover == Rover.new(origin) and result.hole is none
  claim result.controls.throttle == 0 and result.controls.powered == [true; 3]

  // The field owes nothing to where the rover is put.
  claim result.field == dunes.generate(seed)

  Trip { season, field: dunes.generate(seed), rover: Rover.new(origin) }
}

pub fn Trip.is_from_usual_start(self) -> Bool { @rover.origin == start }

// How the run ended, or none while it's going on. Reaching the ridge on the last tick counts.
pub fn Trip.outcome(self) -> Outcome? {
  claim (result == :arrived) == (@rover.x >= goal)
  claim (result is none) == (@rover.x < goal and @ticks < @season.afternoon_ticks())

  if @rover.x >= goal { return :arrived }
  if @ticks == @season.afternoon_ticks() { :nightfall } else { none }
}

// The rover and the field after one step of the rover. This is for claims, which can't edit.
fn after_step(take rover: Rover, take field: Field, controls: Controls) -> (Rover, Field) {
  rover.step(edit field, controls)
  (rover, field)
}

// Advances by one tick.
pub fn Trip.step(edit self) {
  // Each tick uses up daylight, and nothing changes once the run is over.
  claim if (old self).outcome() is none { @ticks == old @ticks + 1 } else { self == old self }
  claim follows_from(old @field, @field)

  // A tick is one step of the rover with the player's controls, and so keeps that step's claims.
  claim @controls == old @controls
  claim if (old self).outcome() is none {
    (@rover, @field) == after_step(old @rover, old @field, @controls)
  }

  // The hole, too, owes nothing to the season.
  claim if (old self).outcome() is none {
    @hole == hole_after(old @hole, @rover, @field, @controls)
  }

  // Those controls are recorded for this tick, and the earlier ticks keep theirs.
  claim if (old self).outcome() is none { @recording.controls_at(old @ticks) == @controls }
  claim every tick in 0..old @ticks {
    @recording.controls_at(tick) == (old @recording).controls_at(tick)
  }

  // With no wheel spinning, every rut stays just as it is, whichever way the rover is going.
  claim if not @rover.is_spinning() {
    every index in 0..@field.columns.size { is_undisturbed(old @field, @field, index) }
  }

  // A hole lasts until the rover is 3 m past its spot or 8 m short of it, whatever the controls. A
  // new one is where the rover is.
  claim if old @hole is some(was) and -8_000_000 < @rover.x - was.spot < 3_000_000 {
    @hole?.spot == was.spot
  } else {
    @hole is none or @hole?.spot == @rover.x or (old self).outcome() is not none
  }

  // Each hole counts its ticks from zero, whatever the controls.
  claim if (old self).outcome() is none and @hole is some(now) {
    now.ticks == if old @hole is some(was) and was.spot == now.spot { was.ticks + 1 } else { 0 }
  }

  // While it lasts, no tick takes back a request for a key.
  claim if old @hole is some(was) and @hole is some(now) and now.spot == was.spot {
    not was.cue(@controls).asks_for_key() or now.cue(@controls) == was.cue(@controls)
  }

  if @outcome() is not none { return }
  @recording.note(@ticks, @controls)
  @rover.step(edit @field, @controls)
  @hole = hole_after(@hole, @rover, @field, @controls)
  @ticks += 1
}

// The trip after one tick with these controls. This is for claims, which can't edit.
pub fn after_tick(take trip: Trip, controls: Controls) -> Trip {
  trip.controls = controls
  trip.step()
  trip
}

// The local time on Mars.
pub fn Trip.clock(self) -> Text { clock_at(@ticks) }

pub fn Trip.distance_left(self) -> Int { max(goal - @rover.x, 0) }

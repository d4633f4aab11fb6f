// Ways to rock the rover out of a trap.
import random
import ../controls { Controls, Throttle }
import ../dunes { goal }
import ../trip { Trip }
import ../units { meter, ticks_per_second }
import ./pilots { as_told, careful_controls, hold, is_told_to_rock, line_for, pair_choices }

pub type Rocking =
  // Doing just what the "Dug in!" line says, read every 0.4 seconds.
  | by_the_line
  // What the help advises for a harder hole.
  | by_the_book
  // Up to 12 short swings. A careful driver minds the gauges once each charge is under way.
  | near_half_throttle(is_careful: Bool)
  // Each style is one sequence of swings, with their own throttles and lengths.
  | in_style(u32)

// Whether rocking this way gets 3 meters past the trap, within 90 seconds.
pub fn rocks_free(take trip: Trip, way: Rocking) -> Bool {
  var escape = Escape.new(trip)
  match way {
    :by_the_line => escape.rock_by_the_line()
    :by_the_book => escape.rock_by_the_book()
    :near_half_throttle(is_careful) => escape.rock_near_half_throttle(is_careful)
    :in_style(style) => escape.rock_in_style(style)
  }

  escape.is_free()
}

// An attempt to reach `clear` before the tick `deadline`.
pub type Escape { trip: Trip, clear: Int, deadline: Int }

fn clear_of(spot: Int) -> Int { min(spot + 3 * meter, goal) }

pub fn Escape.new(take trip: Trip) -> Escape {
  (clear, deadline) = (clear_of(trip.rover.x), trip.ticks + 90 * ticks_per_second)
  Escape { trip, clear, deadline }
}

pub fn Escape.is_free(self) -> Bool { @trip.rover.x >= @clear }

pub fn Escape.is_over(self) -> Bool {
  @is_free() or @trip.ticks >= @deadline or @trip.outcome() is not none
}

// Drives forward for a moment. With no `throttle`, it minds the gauges and shifts the power.
fn Escape.push(edit self, throttle: Throttle?) {
  controls = throttle.map(notch => Controls { throttle: notch })
  hold(edit @trip, controls else careful_controls(@trip, pair_choices), 200ms)
}

// Pushes until the rover stops, and gives it 3 seconds to get going first.
pub fn Escape.charge(edit self, throttle: Throttle?) {
  var has_started = false, looks = 0
  while not @is_over() and (@trip.rover.speed > 0 or (not has_started and looks < 15)) {
    @push(throttle)
    has_started = has_started or @trip.rover.speed > 0
    looks += 1
  }
}

fn Escape.rock_by_the_line(edit self) {
  // The line measures from where the rover dug in, and lets go there.
  @clear = clear_of(@trip.hole?.spot else panic("it isn't in a hole"))
  while not @is_over() and is_told_to_rock(@trip) {
    hold(edit @trip, as_told(@trip.controls, line_for(@trip)), 400ms)
  }
}

fn Escape.rock_by_the_book(edit self) {
  far_enough = @trip.rover.x - meter
  var is_careful = true
  while not @is_over() {
    hold(edit @trip, Controls { throttle: -7 }, 600ms)
    while @trip.rover.speed < 0 and @trip.rover.x > far_enough and not @is_over() {
      hold(edit @trip, Controls { throttle: -7 }, 200ms)
    }

    @charge(if is_careful { none } else { 6 })
    is_careful = not is_careful
  }
}

fn Escape.rock_near_half_throttle(edit self, is_careful: Bool) {
  for attempt in 0..12 {
    if @is_over() { return }
    throttle = 5 + attempt % 2
    hold(edit @trip, Controls { throttle: -4 }, 1s + 500ms * (attempt % 3))
    hold(edit @trip, Controls { throttle }, 1s)
    while @trip.rover.speed > 0 and not @is_over() {
      @push(if is_careful { none } else { throttle })
    }
  }
}

fn Escape.rock_in_style(edit self, style: u32) {
  var rng = random.new(style)
  while not @is_over() {
    hold(edit @trip, Controls { throttle: -rng.between(4, 8) }, 200ms * rng.between(3, 20))
    @charge(if rng.chance(0.6) { none } else { rng.between(5, 8) })
  }
}

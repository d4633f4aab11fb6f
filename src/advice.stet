// One line on what's going wrong, and what the player might do about it.
import ./field { column_width }
import ./hole { Cue, rocking_throttle }
import ./rover { Contact, crawl, end_margin }
import ./stated
import ./suspension { Pair }
import ./trip { Trip }
import ./units { ticks_per_second }

pub type Advice =
  | dug_in(Cue, is_stubborn: Bool)
  | ease_off
  | shift_from(Pair)
  | no_power
  | parked
  | stalled
  | at_lander
  | shift_to(Pair)

pub fn key_for(pair: Pair) -> Int { Int(pair) + 1 }

// The pairs that are on pull equally, so the weakest sets the limit. Returns whether the other two
// could pull more without `pair` than all three can together.
fn is_holding_back(contacts: [Contact; 3], pair: Pair) -> Bool {
  Pair.all.all(
    other => other == pair or 2 * contacts[Int(other)].grip() > 3 * contacts[Int(pair)].grip()
  )
}

// Whether the rover will be past a crawl in a second, if the controls are left alone.
fn is_pulling_away(trip: Trip) -> Bool {
  ahead = trip.rover.look_ahead(trip.field, trip.controls, ticks_per_second)
  ahead.speed * trip.controls.throttle.sign() >= crawl
}

pub fn advise(trip: Trip) -> Advice? {
  // In a hole there's always advice, and only the power and the brakes come before getting out.
  claim if trip.hole is some(hole) {
    result
      == if not trip.controls.powered.has(true) {
        Advice.no_power
      } else if trip.controls.throttle == 0 {
        Advice.parked
      } else {
        Advice.dug_in(hole.cue(trip.controls), hole.ticks >= stated.seconds(90))
      }
  } else {
    result is not some(:dug_in(_, _))
  }

  (rover, controls) = (trip.rover, trip.controls)
  contacts = rover.contacts(trip.field)
  powered = Pair.all.filter(pair => controls.is_powered(pair))
  if powered.is_empty() { return :no_power }
  if controls.is_braking() { return :parked }

  // Rocking spins the wheels and stops the rover, so the advice below would work against it.
  if trip.hole is some(hole) { return :dug_in(hole.cue(controls), hole.is_stubborn()) }

  spinning = powered.filter(pair => rover.wheel(pair).is_spinning())
  is_crawling = rover.is_crawling()
  weak_pair =
    Pair.all.find_where(pair => is_holding_back(contacts, pair)).map(index => Pair.all[index])
  if powered.size == 3 and weak_pair is some(pair) and (is_crawling or not spinning.is_empty()) {
    return :shift_from(pair)
  }

  if not spinning.is_empty() { return :ease_off }
  for pair in Pair.all {
    if not controls.is_powered(pair) and weak_pair != pair { return :shift_to(pair) }
  }

  if not is_crawling or is_pulling_away(trip) { return none }
  if controls.throttle < 0 and rover.x < end_margin + column_width { :at_lander } else { :stalled }
}

// The advice owes nothing to the season or the time.
claim every one: Trip, other: Trip {
  if (one.rover, one.field, one.hole, one.controls)
      == (other.rover, other.field, other.hole, other.controls) {
    advise(one) == advise(other)
  }
}

fn request(cue: Cue) -> Text {
  match cue {
    :switch_all_on => "Press 4 to switch every pair on."
    :set_throttle => "Set the throttle to {rocking_throttle}."
    :keep_backing => "Keep backing up."
    :keep_charging => "Keep charging."
    :back_up => "Press r to back up."
    :charge => "Press r to charge."
  }
}

pub fn Advice.message(self) -> Text {
  match self {
    :dug_in(cue, false) => "Dug in! {request(cue)}"
    :dug_in(cue, true) => "Dug in! {request(cue)} Still stuck? Press ? for another way."
    :ease_off => "The wheels are spinning. Ease off!"
    :shift_from(pair) =>
      "The {pair.name} wheels have little grip. Press {key_for(pair)} to shift their power."
    :no_power => "Every pair is switched off. Press 4 to power them all."
    :parked => "The brakes are on. Press → to drive."
    :at_lander => "That's the lander. The ridge is the other way."
    :stalled => "Stalled. Add throttle, or press r to back up and take a run at it."
    :shift_to(pair) => "The {pair.name} wheels have grip to spare. Press {key_for(pair)} to use it."
  }
}

pub fn Advice.is_urgent(self) -> Bool {
  if self is :dug_in(cue, _) { return cue.asks_for_key() }
  self is :ease_off | :shift_from(_)
}

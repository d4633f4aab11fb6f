// The figures that the claims hold the game to.
//
// They repeat the code's constants on purpose. A claim that used the code's own constant would
// change along with it, and so would prove a slip correct. So this module imports nothing, and has
// only spec functions, which the code can't call.

spec fn millimeters(count: Int) -> Int { count * 1000 }
spec fn meters(count: Int) -> Int { count * 1_000_000 }

// In ticks.
pub spec fn seconds(count: Int) -> Int { count * 50 }
pub spec fn minutes(count: Int) -> Int { seconds(count * 60) }

// From the usual start to the ridge.
pub spec fn crossing() -> Int { meters(116) }

// How far before the marker a practice run starts.
pub spec fn practice_lead() -> Int { meters(5) }

// How close the rover can come to either end of the field.
pub spec fn end_margin() -> Int { meters(4) }

// A hole ends this far past where the rover dug in, or this far short of it.
pub spec fn clear_ahead() -> Int { meters(3) }
pub spec fn clear_behind() -> Int { meters(8) }

// The throttle that the "Dug in!" line asks for.
pub spec fn rocking_throttle() -> Int { 6 }

// A rut this deep, or a pile this high, counts as churned.
pub spec fn churned_depth() -> Int { millimeters(30) }

// How far from its hub a spinning pair scoops sand, drops it, and may make a bank slide.
pub spec fn scoop_radius() -> Int { millimeters(200) }
pub spec fn throw_distance() -> Int { millimeters(500) }
pub spec fn reach() -> Int { millimeters(1050) }

// A motor doesn't pull at all once its rims go this far in a second.
pub spec fn free_speed() -> Int { millimeters(2400) }

// A spinning pair loses up to this percentage of its grip, which it does once its rims slip by
// `full_spin` in a second.
pub spec fn spin_penalty() -> Int { 20 }
pub spec fn full_spin() -> Int { millimeters(600) }

// Plowing through sand costs this many newtons at a meter a second.
pub spec fn drag() -> Int { 1300 }

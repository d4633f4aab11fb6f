// The state of the interface. This module knows nothing about the terminal.
import ./trip { Trip }

pub data App { seed: u32, trip: Trip }

pub fn App.new(seed: u32) -> App { App { seed, trip: Trip.new(seed) } }

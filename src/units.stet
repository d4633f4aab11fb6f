// The simulation is in whole numbers, so that a run repeats exactly and its rules can be proved.
// Lengths are in micrometers, speeds in micrometers a second, and forces in newtons.

pub const millimeter = 1000
pub const meter = 1_000_000

// A slope is its rise in thousandths of its run.
pub const slope_scale = 1000

pub const ticks_per_second = 50

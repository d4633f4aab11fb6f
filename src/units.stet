// The simulation is in whole numbers, so that a run repeats exactly and its rules can be proved.
// Lengths are in micrometers, speeds in micrometers a second, and forces in newtons.

pub const millimeter = 1000
pub const meter = 1_000_000

// A slope is its rise in thousandths of its run.
pub const slope_scale = 1000

pub const ticks_per_second = 50

pub fn float_meters(length: Int) -> F64 { F64(length) / F64(meter) }

// This rounds up, so that a rover that's just short never has 0.0 m to go.
pub fn meters_text(length: Int) -> Text {
  tenths = length.ceil_div(100 * millimeter)
  "{tenths / 10}.{tenths % 10} m"
}

test meters_text {
  0         => "0.0 m"
  1         => "0.1 m"
  1_200_000 => "1.2 m"
}

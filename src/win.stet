// A run from the usual start that reached the ridge, and how it is written down.
import bytes { Bytes }
import crc
import ./dunes { goal }
import ./recording { Recording }
import ./season { Season }
import ./stated
import ./trip { Trip }

// Other modules can only get one from a trip that has arrived, or from saved bytes.
pub type Win {
  pub readonly seed: u32,
  pub readonly season: Season,
  pub readonly ticks: Size,
  pub readonly recording: Recording,
}

Win is Bytes { is_saved = true }

pub fn Win.of(seed: u32, trip: Trip) -> Win? {
  claim (result is not none) == (trip.outcome() == :arrived and trip.is_from_usual_start())
  claim if result is some(win) {
    win.seed == seed
      and win.season == trip.season
      and win.ticks == trip.ticks
      and win.recording == trip.recording
  }

  // A win has crossed the whole field.
  claim result is none
    or (trip.rover.origin == goal - stated.crossing() and trip.rover.traveled >= stated.crossing())

  // A shorter run would beat a real crossing, and its ghost would set off from the wrong place.
  if trip.outcome() != :arrived or not trip.is_from_usual_start() { return none }
  Win { seed, season: trip.season, ticks: trip.ticks, recording: trip.recording }
}

// A tie keeps the older one.
pub fn Win.beats(self, older: Win) -> Bool { @ticks < older.ticks }

// A checksum comes first, so that damage can't pass for another time or another run.
pub fn Win.encode(self) -> List<u8> {
  body = bytes.encode(self)
  concat([crc.crc32(0, body).be_bytes(), body])
}

// Returns none unless `saved` is a whole, undamaged win on the field `seed`.
pub fn Win.decode(seed: u32, saved: [u8]) -> Win? {
  claim result is none or result?.seed == seed

  checksum = try saved.be32(0)
  if checksum != crc.crc32(0, saved[4..]) { return none }
  win = try bytes.try_decode<Win>(saved[4..])
  if win.seed == seed { win } else { none }
}

// What's written reads back as the same win.
claim every win: Win { Win.decode(win.seed, win.encode()) == win }

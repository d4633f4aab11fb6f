import ./controls { Controls }
import ./dunes { start }
import ./testing/pilots { careful_controls, drive, hold, pair_choices }
import ./testing/wins { win_10s_late }
import ./units { meter, millimeter }

test "only a run that has arrived is a win" {
  var trip = Trip.new(186, :autumn)
  hold(edit trip, Controls {}, 60s)
  hold(edit trip, Controls { throttle: 5 }, each(0s, 100s, 180s))
  expect Win.of(186, trip) is none
}

test "a run from further along is no win, however little further" {
  origin = start + each(100 * millimeter, 111 * meter)
  trip = drive(186, :summer, now => careful_controls(now, pair_choices), origin)
  expect trip.outcome() == :arrived and Win.of(186, trip) is none
}

test "a run from further along is no win, even if it backs up past the usual start first" {
  var trip = Trip.new(186, :summer, start + meter)
  hold(edit trip, Controls { throttle: -4 }, 4s)
  expect trip.rover.x < start
  while trip.outcome() is none { hold(edit trip, careful_controls(trip, pair_choices), 500ms) }
  expect trip.outcome() == :arrived and Win.of(186, trip) is none
}

test "a win reads back as it was written, on its own field only" {
  saved = win_10s_late.encode()
  expect win_10s_late.ticks == 10_752 and win_10s_late.season is :summer
  expect Win.decode(186, saved) == win_10s_late and Win.decode(187, saved) is none
}

test "a win that's cut short, added to or changed in any bit can't be read" {
  saved = win_10s_late.encode()
  expect Win.decode(186, saved + [0]) is none
  for index in 0..saved.size {
    expect Win.decode(186, saved[..index]) is none
    for bit in 0..8 {
      var damaged = copy saved
      damaged[index] ^= u8(1 << bit)
      expect Win.decode(186, damaged) is none
    }
  }
}

import codec
import random
import ./controls { Controls }
import ./rover { Rover }
import ./testing/pilots { careful_controls, pair_choices }

test "the ghost of a saved win is just where I was at every tick, and then waits" (seed: u32) {
  var rng = random.new(seed), trip = Trip.new(seed, :summer), path = List<Rover>()
  while trip.outcome() is none {
    // Before it sets off with care, this driver backs up, brakes and spins its wheels.
    trip.controls = if trip.ticks < 300 {
      Controls { throttle: rng.between(-8, 6), powered: pair_choices[rng.below(4)] }
    } else {
      careful_controls(trip, pair_choices)
    }

    for _ in 0..rng.between(1, 25) {
      trip.step()
      path.push(trip.rover)
    }
  }

  saved = (Win.of(seed, trip) else panic("care didn't get across")).encode()
  var ghost = Ghost.new(Frozen.of(Win.decode(seed, saved) else panic("it can't be read")))
  for rover in path + List.filled(100, trip.rover) {
    ghost.step()
    expect ghost.trip.rover == rover
  }

  expect ghost.trip.field == trip.field
}

// A saved best has only the controls. If a change to the dunes or the driving breaks this test, it
// would send every player's ghosts astray.
test "a best that the first version saved still drives to the ridge in its time" {
  hex = "aaa48bea84fc1d3a45db7de9ec8163eca1023733f26b825205bd84054301010100c0d7db190c2818ba"
  saved = codec.from_hex(hex) else panic("that isn't hex")
  var ghost = Ghost.new(Frozen.of(Win.decode(186, saved) else panic("it can't be read")))
  while ghost.trip.outcome() is none { ghost.step() }
  expect ghost.trip.outcome() == :arrived
    and ghost.trip.ticks == 10_252
    and ghost.win.ticks == 10_252
}

// Rocking can get the rover out of a trap (rule 7).
import random
import ./controls { Controls }
import ./dunes { goal, start }
import ./testing/escapes { Escape, rocks_free }
import ./testing/pilots { hold }
import ./testing/traps { Digging, legs_of, trapped }
import ./trip { Trip }
import ./units { meter }

// No one way suits every trap, so this searches. Most need only the first style, and the worst of
// 200,000 needed about a hundred.
fn can_rock_free(trip: Trip) -> Bool {
  for style in 0..500 {
    if rocks_free(trip, :in_style(u32(style))) { return true }
  }

  false
}

test "wherever the rover digs in, rocking gets it out, by momentum or by shifting the power" {
  seed = u32(each(1..=3))
  for x in start..goal by meter {
    var trip = Trip.new(seed, :autumn, x)
    hold(edit trip, Controls { throttle: 10 }, 4s)
    hold(edit trip, Controls { throttle: 0 }, 2s)
    expect rocks_free(trip, :near_half_throttle(is_careful: false))
      or rocks_free(trip, :near_half_throttle(is_careful: true))
  }
}

// The deepest traps are on climbs of crust, such as on field 4 from 24 m and field 42 from 46 m.
test "rocking by the book gets out of a trap that was dug for 20 seconds" {
  seed = u32(each(4, 42))
  for x in start..goal by meter {
    expect rocks_free(trapped(seed, x, [(Controls { throttle: 10 }, 20s)]), :by_the_book)
  }
}

test "a deep trap holds against any steady throttle, and against care without rocking" {
  (seed, x) = each((u32(4), 24 * meter), (u32(42), 46 * meter))
  var escape = Escape.new(trapped(seed, x, [(Controls { throttle: 10 }, 20s)]))
  throttle = each(0..=10)
  while not escape.is_over() {
    escape.charge(if throttle == 0 { none } else { throttle })
  }

  expect not escape.is_free()
}

test "however a trap was dug, and on any field, some way of rocking gets out" (seed: u32) {
  var rng = random.new(seed)
  for digging in Digging.all {
    for _ in 0..4 {
      x = rng.between(start, goal - meter)
      expect can_rock_free(trapped(seed, x, legs_of(digging, edit rng)))
    }
  }
}

// These were the hardest to leave, of every meter of 300 fields.
test "some way of rocking gets out of the worst traps" {
  (seed, from, time) = each((30, 24, 20s), (60, 38, 20s), (159, 53, 20s), (58, 50, 60s))
  expect can_rock_free(trapped(u32(seed), from * meter, [(Controls { throttle: 10 }, time)]))
}

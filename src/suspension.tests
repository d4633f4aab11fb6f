import ./testing/fields { flat, ramp }
import ./units { meter }

test "level ground loads the pairs alike" {
  expect Stance.on(flat(:sand), 10 * meter).loads() == [1114, 1113, 1113]
}

test "a climb throws the weight back, and a descent throws it forward" {
  climbing = Stance.on(ramp(:sand, 4), 10 * meter)
  expect climbing.pitch() == 200 and climbing.bogie_tilt() == 200
  expect climbing.loads() == [1416, 1095, 829]
  expect Stance.on(ramp(:sand, -4), 10 * meter).loads() == [849, 1095, 1396]
}

test "a bump under one pair tilts the body less than it would a rigid frame" {
  stance = Stance { heights: [0, 220 * millimeter, 0] }
  expect stance.bogie_tilt() == 200 and stance.pitch() == -66
  expect stance.loads().all(load => load > weight / 4)
}

test "the front wheels lift on a wall" {
  expect Stance { heights: [0, 0, 2 * meter] }.loads() == [1670, 1670, 0]
}

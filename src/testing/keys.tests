// What a terminal sends for each key.
pub const right = "\x1b[C"
pub const left = "\x1b[D"
pub const up = "\x1b[A"
pub const down = "\x1b[B"
pub const escape = "\x1b"

// The keys that work the rover's controls.
pub table Press | keys: Str {
  right_arrow   | right
  up_arrow      | up
  d             | "d"
  left_arrow    | left
  down_arrow    | down
  a             | "a"
  space         | " "
  r             | "r"
  one           | "1"
  two           | "2"
  three         | "3"
  four          | "4"
}

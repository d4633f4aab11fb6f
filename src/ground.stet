// The kinds of ground, and what each does to the wheels on it.

// `friction` and `resistance` are percentages of the load on the wheels. `softness` is how fast a
// spinning wheel digs, where 100 is as fast as in a drift.
pub table Ground | title: Str    | friction: Int | resistance: Int | softness: Int {
  rock           | "rock"        | 90            | 2               | 0
  crust          | "crust"       | 72            | 3               | 20
  packed         | "packed sand" | 50            | 4               | 50
  sand           | "sand"        | 44            | 6               | 70
  drift          | "soft drift"  | 28            | 9               | 100
  churned        | "churned"     | 26            | 9               | 100
}

pub type Load = Int where 0 <= it <= 100_000

// The hardest that a pair of wheels can pull before it spins.
pub fn grip(load: Load, ground: Ground) -> Int {
  claim 0 <= result <= load

  load * ground.friction / 100
}

pub fn rolling_resistance(load: Load, ground: Ground) -> Int { load * ground.resistance / 100 }

// More load never means less grip.
claim every light: Load, heavy: Load, ground: Ground {
  if light <= heavy { grip(light, ground) <= grip(heavy, ground) }
}

// Nothing grips better than rock or worse than churned sand, so spinning can't improve the grip
// until it has dug down to rock.
claim every load: Load, ground: Ground {
  grip(load, :churned) <= grip(load, ground) <= grip(load, :rock)
}

test grip {
  1000, :rock    => 900
  1000, :crust   => 720
  1000, :packed  => 500
  1000, :sand    => 440
  1000, :drift   => 280
  1000, :churned => 260
  500, :drift    => 140
  0, :rock       => 0
}

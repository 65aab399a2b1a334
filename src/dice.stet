// Random amounts, for a hand that's never quite steady.
import random
import ./geometry { Point, point }

pub fn between(edit rng: random.Rng, low: F64, high: F64) -> F64 {
  geometry.mix(low, high, rng.float())
}

pub fn within(edit rng: random.Rng, reach: F64) -> F64 { between(edit rng, -reach, reach) }

pub fn nudge(edit rng: random.Rng, reach: F64) -> Point {
  point(within(edit rng, reach), within(edit rng, reach))
}

// A verb's way back: the part of its dash from the end of one row, along the lane, to the start of
// the next.
import random
import ./dice
import ./geometry { Knot, Line, Point, mix, point }
import ./pratfall { corner, looped, step }
import ./street { Street }
import ./victim { Victim }

// Swings around the end of a row, loops back along the lane, and comes down into the next row.
// `track` is from 0 to 1, and keeps the verbs that share a lane apart.
pub fn along_lane(
  town: Street,
  row: Size,
  from: Point,
  track: F64,
  victims: [Victim],
  edit rng: random.Rng,
) -> Line {
  ground = town.rows[row].ground
  next = town.rows[row + 1]
  bend = [
    corner(from),
    near(town.right() + 7, ground - mix(40, 10, track), edit rng),
    near(town.right() + mix(22, 14, track), ground + 10, edit rng),
    near(town.right() + mix(16, 9, track), ground + mix(35, 27, track), edit rng),
  ]

  var lane = List<Knot>()
  swerves = geometry.steps(town.right() - town.left(), 38)
  for swerve in 0..=swerves {
    x = mix(town.right() - 8, town.left(), F64(swerve) / F64(swerves))
    lane.push(Knot { at: point(x, next.ceiling + mix(7, -5, track) + dice.within(edit rng, 3.5)) })
  }

  sky = next.ground - next.ceiling
  descent = [
    near(town.left() - mix(9, 24, track), next.ceiling + sky * 0.28, edit rng),
    near(town.left() - mix(14, 29, track), next.ceiling + sky * 0.62, edit rng),
    corner(point(town.left() - mix(6, 17, track), next.ground - dice.between(edit rng, 1, 9))),
  ]

  // Going left, a loop hangs below the lane, where it's clear of the words.
  var loops = List<Loop>()
  for swerve in 1..swerves {
    if not rng.chance(0.55) { continue }
    spot = lane[swerve].at + point(dice.within(edit rng, 18), 0)
    loops.push(Loop { spot, radius: dice.between(edit rng, 3, 6) })
  }

  below = victims.filter(figure => figure.row == row + 1)
  with_loops(geometry.curve(bend + lane + descent, step), loops, below, town.scale())
}

type Loop { spot: Point, radius: F64 }

// A smaller loop would be a blot.
const least_radius = 1.5

// A loop that would touch a noun is made smaller, or left out if there's no room at all.
fn with_loops(plain: Line, loops: [Loop], below: [Victim], scale: F64) -> Line {
  require is_clear(plain, below, scale)
  claim is_clear(result, below, scale)

  // This pass keeps a seed's drawing the same whenever its finished line touches no noun. One loop
  // may pull another clear, so fitting them one at a time could shrink a loop that needn't change.
  var as_rolled = copy plain
  for one in loops { as_rolled = with_loop(as_rolled, one.spot, one.radius) }
  if is_clear(as_rolled, below, scale) { return as_rolled }

  var fitted = copy plain
  for one in loops { fitted = with_largest_loop(fitted, one, below, scale) }
  fitted
}

// Adds as much of this loop as there's room for.
fn with_largest_loop(line: Line, wanted: Loop, below: [Victim], scale: F64) -> Line {
  claim if is_clear(line, below, scale) { is_clear(result, below, scale) }

  var radius = wanted.radius
  while radius >= least_radius {
    tried = with_loop(line, wanted.spot, radius)
    if is_clear(tried, below, scale) { return tried }
    radius -= 0.5
  }

  line
}

fn with_loop(line: Line, spot: Point, radius: F64) -> Line {
  nearest = line.find_min_by(at => at.distance(spot)) else panic("a curve has points")
  looped(line, F64(nearest) / F64(line.size - 1), radius)
}

fn is_clear(line: Line, victims: [Victim], scale: F64) -> Bool {
  not victims.any(figure => figure.is_grazed_by(line, scale))
}

fn near(x: F64, y: F64, edit rng: random.Rng) -> Knot {
  Knot { at: point(x, y) + dice.nudge(edit rng, 1.5) }
}

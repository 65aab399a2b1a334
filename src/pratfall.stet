// The ways to get from one crash to the next.
import math { tau }
import random
import ./dice
import ./geometry { Knot, Line, Point, point }
import ./street { Row }

// The distance between a route's points, roughly.
pub const step = 0.6

pub type Pratfall = somersault | trip | skid | ricochet

// `knocks` are the points at which it bangs into the road.
pub data Leg { line: Line, knocks: List<Point> = [] }

// Goes from left to right, in the air above a row.
pub fn leg(pratfall: Pratfall, from: Point, to: Point, row: Row, edit rng: random.Rng) -> Leg {
  claim result.line.size >= 2 and identical(result.line[result.line.size - 1], to)

  floor = row.ground - 1.2
  roof = row.ceiling + street.lane_half_width
  start = corner(from)
  end = corner(to)
  match pratfall {
    :somersault => {
      radius = dice.between(edit rng, 5.5, 10.5)
      height = dice.between(edit rng, 20, min(floor - roof, 80) - 2 * radius - 3)
      top = Knot { at: along(from, to, dice.between(edit rng, 0.4, 0.6), floor - height) }
      arc = geometry.curve([start, top, end], step)
      if to.x - from.x < 65 { return Leg { line: looped(arc, 0.5, radius) } }
      Leg { line: looped(looped(arc, 0.68, radius * 0.7), 0.28, radius) }
    }
    :trip => {
      stumble = along(from, to, dice.between(edit rng, 0.3, 0.4), floor)
      bounce = along(from, to, dice.between(edit rng, 0.52, 0.62), floor)
      hop = stumble.toward(bounce, 0.5) - point(0, dice.between(edit rng, 9, 22))
      dive = point(geometry.mix(from.x, stumble.x, 0.6), from.y - 2)
      flight = point(geometry.mix(bounce.x, to.x, 0.5), max(roof + 9, to.y - 10))
      falling = geometry.curve(
        [start, Knot { at: dive }, corner(stumble), Knot { at: hop }, corner(bounce)],
        step,
      )
      flying = geometry.curve([corner(bounce), Knot { at: flight }, end], step)
      Leg { line: falling + looped(flying, 0.55, 3.2)[1..], knocks: [stumble] }
    }
    :skid => {
      // It slides on its heels, until they catch and it's thrown into the air.
      first = dice.between(edit rng, 0.25, 0.4)
      last = dice.between(edit rng, 0.62, 0.78)
      roughness = dice.between(edit rng, 2, 8)
      judders = 2 * geometry.steps((to.x - from.x).abs() * (last - first), 5.5)
      var knots: List<Knot> = [start, Knot { at: along(from, to, first - 0.1, floor - 4) }]
      for judder in 0..=judders {
        share = F64(judder) / F64(judders)
        lift = if judder % 2 == 1 { 1 + roughness * share } else { 0 }
        knots.push(corner(along(from, to, geometry.mix(first, last, share), floor - lift)))
      }

      knots.push(Knot { at: along(from, to, last + 0.08, max(roof + 4, to.y - 5)) })
      Leg { line: geometry.curve(knots + [end], step), knocks: [along(from, to, first, floor)] }
    }
    :ricochet => {
      high = along(from, to, dice.between(edit rng, 0.25, 0.45), roof)
      low = along(from, to, dice.between(edit rng, 0.55, 0.72), floor)
      Leg {
        line: geometry.curve([start, corner(high), corner(low), end], step),
        knocks: [high, low],
      }
    }
  }
}

pub fn corner(at: Point) -> Knot { Knot { at, is_corner: true } }

fn along(from: Point, to: Point, share: F64, y: F64) -> Point {
  point(geometry.mix(from.x, to.x, share), y)
}

// Puts a loop in a line, `share` of the way along and to its left. The line's ends don't move.
pub fn looped(line: Line, share: F64, radius: F64) -> Line {
  claim result.size >= line.size and line.size >= 1
  claim identical(result[result.size - 1], line[line.size - 1])

  middle = (share * F64(line.size - 1)).round().to_int() else panic("a share is from 0 to 1")
  reach = geometry.steps(1.5 * radius, step)
  first = max(middle - reach, 0)
  last = min(middle + reach, line.size - 1)
  ahead = (line[last] - line[first]).unit()

  var result: Line = copy line[..first + 1]
  pieces = 3
  for index in first..last {
    for piece in 1..=pieces {
      t = F64((index - first) * pieces + piece) / F64((last - first) * pieces)
      angle = tau * t * t * (3 - 2 * t)
      swing = ahead * angle.sin() - ahead.sideways() * (1 - angle.cos())
      result.push(line[index].toward(line[index + 1], F64(piece) / F64(pieces)) + swing * radius)
    }
  }

  result[result.size - 1] = line[last]
  result + line[last + 1..]
}

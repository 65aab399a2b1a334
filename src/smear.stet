// The paint that a verb picks up and leaves along its route.
import math { pi }
import random
import ./dash { Hit }
import ./dice
import ./geometry { Line }
import ./ink { Mark }
import ./lexicon { Noun }

pub type Manner =
  | streak(F64)  // It keeps about this far to the right of the route.
  | stain        // It's scrubbed into the next victim.

// One marker stroke in a noun's color, between two points of a route.
pub data Smear { noun: Noun, from: Int, to: Int, manner: Manner }

// How much paint a verb picks up. Where many run together, full loads would make nothing but mud.
// A load has `wet_strokes` beside the route just after a hit, and leaves gaps of `thirst` later on.
pub table Load | wet_strokes: Size | thirst: Int {
  full         | 6                 | 1
  light        | 2                 | 3
  faint        | 0                 | 12
}

// Each is how far it keeps from the route, and the least and the most that it lasts, in percent of
// the way to the next victim.
const fresh_streaks: List<(F64, Int, Int)> = [
  (0.7, 75, 100),
  (-0.8, 60, 100),
  (1.4, 30, 70),
  (-1.5, 30, 70),
  (2.3, 10, 35),
  (-2.4, 10, 35),
]

// A stain starts this many points before the hit, and ends as many after it.
const stain_reach = 15

// `end` is the route's last point.
pub fn along(hits: [Hit], end: Size, load: Load, edit rng: random.Rng) -> List<Smear> {
  // A color appears only after its owner has been hit.
  claim every smear in result {
    any hit in hits { hit.noun == smear.noun and hit.at <= smear.from }
  }

  // Each color is carried all the way to the next victim, and the last one to the end.
  claim every index, hit in hits {
    next = if index + 1 < hits.size { hits[index + 1].at } else { end }
    any smear in result {
      smear.noun == hit.noun and smear.from == hit.at and smear.to == next
    }
  }

  var all = List<Smear>()
  for index, hit in hits {
    stops = hits[index + 1..].map(later => Int(later.at)) + [end]
    all.append(while_wet(hit, stops[0], end, load, edit rng))
    all.append(while_drying(hit, stops, side: if index % 2 == 0 { 1 } else { -1 }, load, edit rng))
  }

  all
}

// From the hit to the `next` one, or to the end if there's no other.
fn while_wet(hit: Hit, next: Int, end: Int, load: Load, edit rng: random.Rng) -> List<Smear> {
  claim every smear in result { smear.noun == hit.noun and hit.at <= smear.from }
  claim result.size >= 1 and result[0].from == hit.at and result[0].to == next

  noun = hit.noun
  var all: List<Smear> = [Smear { noun, from: hit.at, to: next, manner: :streak(0) }]
  for (offset, least, most) in fresh_streaks[..load.wet_strokes] {
    length = ((next - hit.at) * rng.between(least, most)).ceil_div(100)
    all.push(Smear { noun, from: hit.at, to: hit.at + length, manner: :streak(offset) })
  }

  if next < end and load != :faint {
    from = max(hit.at, next - stain_reach)
    all.push(Smear { noun, from, to: min(next + stain_reach, end), manner: :stain })
  }

  all
}

// `stops` are the later hits, and then the end. After each, the dabs get shorter and further apart.
fn while_drying(
  hit: Hit,
  stops: [Int],
  side: F64,
  load: Load,
  edit rng: random.Rng,
) -> List<Smear> {
  require stops.size >= 1 and hit.at <= stops[0]
  claim every smear in result { smear.noun == hit.noun and hit.at <= smear.from }

  end = stops[stops.size - 1]
  var all = List<Smear>(), from = stops[0]
  while from < end {
    invariant hit.at <= from

    dryness = 1 + stops[1..].count(stop => stop <= from)
    to = min(end, from + 8 + rng.between(40, 140) / dryness)
    offset = side * (dice.between(edit rng, 2.1, 2.6) + if dryness > 2 { 1 } else { 0 })
    all.push(Smear { noun: hit.noun, from, to, manner: :streak(offset) })
    if load == :full {
      all.push(Smear {
        noun: hit.noun,
        from,
        to: to - (to - from) / 3,
        manner: :streak(offset * 1.1),
      })
    }

    from = to + rng.between(3, 16) * dryness * dryness * load.thirst
  }

  all
}

pub fn Smear.mark(self, route: Line) -> Mark {
  require 0 <= @from < @to < route.size
  claim result.ink == :paint(@noun) and result.line.size == @to - @from + 1

  var line = Line()
  for index in @from..=@to {
    swell = (pi * F64(index - @from) / F64(@to - @from)).sin().abs().sqrt()
    aside = match @manner {
      :streak(offset) => offset * (0.65 + 0.35 * swell)
      :stain => 5 * swell * (F64(index) * pi / 2).sin()
    }

    line.push(route[index] + geometry.across(route, index) * aside)
  }

  Mark { ink: :paint(@noun), line }
}

// A noun as it stands on the street, freshly painted.
import random
import ./art/living
import ./art/things
import ./clearance
import ./dice
import ./geometry { Bounds, Line, Point, Pose, point }
import ./ink { Ink, Mark }
import ./lexicon { Noun }
import ./shape
import ./sketch { Sketch }
import ./street { Street }

table drawing_of(noun: Noun) -> Str {
  :aunt         => living.aunt
  :cook         => living.cook
  :king         => living.king
  :witch        => living.witch
  :sailor       => living.sailor
  :goose        => living.goose
  :dachshund    => living.dachshund
  :pig          => living.pig
  :snail        => living.snail
  :elephant     => living.elephant
  :frog         => living.frog
  :owl          => living.owl
  :ladder       => things.ladder
  :plum_cake    => things.plum_cake
  :umbrella     => things.umbrella
  :piano        => things.piano
  :cactus       => things.cactus
  :cuckoo_clock => things.cuckoo_clock
  :watering_can => things.watering_can
  :pretzel      => things.pretzel
  :sofa         => things.sofa
  :bicycle      => things.bicycle
  :boot         => things.boot
  :bathtub      => things.bathtub
}

// `place` is the position of its word in the sentence.
pub data Victim { noun: Noun, place: Size, row: Size, foot: Point, parts: Sketch }

pub fn line_up(town: Street, edit rng: random.Rng) -> List<Victim> {
  var victims = List<Victim>()
  for index, place in town.places {
    :noun(noun) = place.word.role else continue

    // It's still rocking from the blow.
    foot = town.ground_at(place)
    pose = Pose { at: foot - point(0, 0.6), angle: dice.between(edit rng, -0.02, 0.09) }
    parts = sketch.posed(sketch.read(drawing_of(noun)), pose)
    victims.push(Victim { noun, place: index, row: place.row, foot, parts })
  }

  victims
}

// A random point of its paint, which tends to be near its middle.
pub fn Victim.wet_spot(self, edit rng: random.Rng) -> Point {
  claim sketch.is_wet_at(@parts, result)

  middle = sketch.bounds(@parts).center()
  one = @any_wet_spot(edit rng)
  other = @any_wet_spot(edit rng)
  if one.distance(middle) < other.distance(middle) { one } else { other }
}

fn Victim.any_wet_spot(self, edit rng: random.Rng) -> Point {
  loop {
    spot = @foot + point(dice.within(edit rng, 11), -dice.between(edit rng, 9, 32))
    if sketch.is_wet_at(@parts, spot) { return spot }
  }
}

// Whether a route that starts outside it would touch it, or all but, on a page of this scale.
pub fn Victim.is_grazed_by(self, route: Line, scale: F64) -> Bool {
  area = sketch.bounds(@parts).grown(clearance.route_to_painted_part_mm / scale)
  near =
    shape.clip(route, area.outline(), :inside).flat_map(piece => geometry.subdivided(piece, 0.2))
  @parts.any(part => {
    reach_mm = if part.finish.coats > 0 {
      clearance.route_to_painted_part_mm
    } else {
      clearance.route_to_unpainted_part_mm
    }

    near.any(at => geometry.is_within(at, reach_mm / scale, part.line))
  })
}

// The paint that has come off it.
pub fn Victim.spills(self, edit rng: random.Rng) -> List<Mark> {
  Ink.paint(@noun).marks(puddle(@foot, edit rng) + splashes(sketch.bounds(@parts), edit rng))
}

// Drops that were knocked out of it, and are flying on the way that the verb went.
fn splashes(body: Bounds, edit rng: random.Rng) -> List<Line> {
  var strokes = List<Line>()
  for _ in 0..9 {
    way = geometry.heading(dice.between(edit rng, -1.15, 0.15))
    from = body.center() + way * dice.between(edit rng, 16, 25)
    to = from + way * dice.between(edit rng, 0.8, 4)
    strokes += [[from, to], [from.toward(to, 0.5), to], [from.toward(to, 0.8), to]]
  }

  strokes
}

// The paint has run down, and is dripping off the curb.
fn puddle(foot: Point, edit rng: random.Rng) -> List<Line> {
  var strokes = List<Line>()
  for _ in 0..3 {
    y = dice.within(edit rng, 0.4)
    strokes.push([
      foot + point(dice.between(edit rng, -14, -5), y),
      foot + point(dice.between(edit rng, 5, 14), y),
    ])
    drip = foot + point(dice.within(edit rng, 10), 0)
    strokes.push([drip, drip + point(0, dice.between(edit rng, 1, 2.6))])
  }

  strokes
}

test "every figure stands on the ground, and fits its room" {
  box = sketch.bounds(sketch.read(drawing_of(each(Noun.all))))
  expect box.bottom.is_near(0, 0.7) and -44 < box.top < -25
  expect -19 < box.left and box.right < 19
}

test "every figure has paint to be hit in" {
  var rng = random.new(1)
  noun = each(Noun.all)
  figure = Victim {
    noun,
    place: 0,
    row: 0,
    foot: point(0, 0),
    parts: sketch.read(drawing_of(noun)),
  }

  expect sketch.is_wet_at(figure.parts, figure.wet_spot(edit rng))
}

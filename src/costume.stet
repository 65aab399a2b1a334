// A verb, and the bits of its victims that it wears.
import random
import ./alphabet { Style }
import ./art/bits
import ./art/verbs
import ./clearance
import ./dice
import ./geometry { Bounds, Line, Point, Pose, point }
import ./ink { Mark }
import ./lexicon { Noun }
import ./sketch { Sketch }

pub type Posture = sprinting | sprawling

pub data Bit { noun: Noun, parts: Sketch }

// `lettering` is what's on its nightshirt.
pub data Figure { body: Sketch, lettering: List<Line>, bits: List<Bit> }

pub spec fn Figure.worn(self) -> [Noun] { @bits.map(bit => bit.noun) }

// Where a stack of bits starts, and how far it leans from upright. The first peg is the head.
type Peg { at: Point, lean: F64 }

fn pegs(posture: Posture) -> [Peg; 4] {
  match posture {
    :sprinting => [
      Peg { at: point(2.4, -38), lean: 0 },
      Peg { at: point(18.6, -28.4), lean: 0.14 },
      Peg { at: point(-18.2, -29.4), lean: -0.2 },
      Peg { at: point(-19, -9.4), lean: -0.85 },
    ]
    :sprawling => [
      Peg { at: point(20.6, -11.6), lean: 0.4 },
      Peg { at: point(-23, -14), lean: -0.35 },
      Peg { at: point(29.4, -5.4), lean: 0.6 },
      Peg { at: point(-27, -5.4), lean: -0.75 },
    ]
  }
}

// `label` goes on its nightshirt.
pub fn dress(
  posture: Posture,
  label: Str,
  victims: [Noun],
  pose: Pose,
  edit rng: random.Rng,
) -> Figure {
  // It wears one bit of each victim, and nothing else.
  claim result.worn() == victims

  (body, lettering) = body_of(posture, label, pose, edit rng)
  var stacks = pegs(posture), heights = [0; 4], worn = List<Bit>()
  for noun in victims {
    // People lose their hats. Anything else goes on the lowest stack, and on the head last.
    lowest = [1, 2, 3, 0].min_by(peg => heights[peg]) else panic("there are pegs")
    chosen = if noun.kind == :person { 0 } else { lowest }
    heights[chosen] += 1
    worn.push(Bit { noun, parts: sketch.posed(stacks[chosen].stack(noun, edit rng), pose) })
  }

  Figure { body, lettering, bits: worn }
}

// Puts a bit on the peg, which then moves to the top of it.
fn Peg.stack(edit self, noun: Noun, edit rng: random.Rng) -> Sketch {
  parts = sketch.read(bits.drawing_of(noun))
  pose = Pose { at: @at, angle: @lean + dice.within(edit rng, 0.22) }
  @at = pose.point(point(0, 0.78 * sketch.bounds(parts).top))
  sketch.posed(parts, pose)
}

fn body_of(posture: Posture, label: Str, pose: Pose, edit rng: random.Rng) -> (Sketch, List<Line>) {
  (drawing, baseline, largest) = match posture {
    :sprinting => (verbs.sprinter, -13.4, 0.6)
    :sprawling => (verbs.casualty, -3.0, 0.27)
  }

  style = Style { scale: min(largest, 22.5 / Style { scale: 1 }.width(label)) }
  letters = style.write(label, point(0, baseline), edit rng)
  (sketch.posed(sketch.read(drawing), pose), Pose { ..pose, is_mirrored: false }.lines(letters))
}

pub fn Figure.posed(self, pose: Pose) -> Figure {
  Figure {
    body: sketch.posed(@body, pose),
    lettering: pose.lines(@lettering),
    bits: @bits.map(bit => Bit { noun: bit.noun, parts: sketch.posed(bit.parts, pose) }),
  }
}

// A route that has no point in this box passes the lettering with a pen's width to spare.
pub fn Figure.lettering_box(self) -> Bounds {
  geometry.bounds(@lettering.flat_map(line => line)).grown(clearance.route_to_nightshirt_letter)
}

pub fn Figure.parts(self) -> Sketch { @body + @bits.flat_map(bit => bit.parts) }

// From back to front. The nightshirts are lettered last, so that nothing lies on top of a word.
pub fn draw(edit marks: List<Mark>, figures: [Figure], edit rng: random.Rng) {
  for figure in figures {
    sketch.draw(edit marks, figure.body, :black, edit rng)
    for bit in figure.bits {
      sketch.draw(edit marks, bit.parts, :paint(bit.noun), edit rng)
    }
  }

  for figure in figures { sketch.write(edit marks, figure.lettering, :black) }
}

test "a verb that has hit everything shows every color" {
  var rng = random.new(1), marks = List<Mark>()
  figure = dress(each(Posture.all), "gegessen", Noun.all, Pose { at: point(0, 0) }, edit rng)
  draw(edit marks, [figure], edit rng)
  expect Noun.all.all(noun => marks.any(mark => mark.ink == :paint(noun)))
}

test "each bit is drawn as its own noun's" {
  var rng = random.new(1)
  for bit in dress(each(Posture.all), "?", Noun.all, Pose { at: point(0, 0) }, edit rng).bits {
    own = sketch.read(bits.drawing_of(bit.noun))
    expect bit.parts.map(part => (part.finish, part.line.size))
      == own.map(part => (part.finish, part.line.size))
  }
}

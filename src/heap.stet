// The verbs as they finish: the first to land at the bottom, and the main verb teetering on top.
import random
import ./art/verbs
import ./costume { Figure, Posture }
import ./dice
import ./geometry { Bounds, Point, Pose, point }
import ./ink { Mark }
import ./lexicon { Noun, Verb }
import ./sketch { Sketch }
import ./street { Finish, Street }

// A verb, and the nouns that are in its way.
pub data Errand { verb: Verb, victims: List<Noun> }

// `landing` is where its dash ends, which is at the left end of its layer.
pub data Arrival { verb: Verb, figure: Figure, landing: Point }

// The arrivals are in the order of landing, and the origin is on the ground.
pub data Heap { arrivals: List<Arrival> }

const layer_height = 9.6
const casualty_spacing = 50.0

// Between the last noun and the heap, and between the heap and the end of the last word.
const run_up = 30.0
const period_room = 5.0

pub fn pile(in_landing_order: [Errand], edit rng: random.Rng) -> Heap {
  require in_landing_order.size >= 1

  // The verbs arrive in order, each wearing a bit of every one of its own victims.
  claim result.arrivals.size == in_landing_order.size
  claim every index, arrival in result.arrivals {
    arrival.verb == in_landing_order[index].verb
      and arrival.figure.worn() == in_landing_order[index].victims
  }

  var arrivals = List<Arrival>(), y = 0.0
  casualties = in_landing_order.size - 1
  while arrivals.size < casualties {
    count = layer_size(casualties - arrivals.size)
    leftmost = arrivals.size
    for column in 0..count {
      x = (F64(column) - F64(count - 1) / 2) * casualty_spacing + dice.within(edit rng, 3)
      angle = dice.within(edit rng, if y == 0 { 0.02 } else { 0.11 })
      pose = Pose { at: point(x, y), angle, is_mirrored: arrivals.size % 2 == 1 }
      var arrival = arrive(in_landing_order[arrivals.size], :sprawling, pose, edit rng)

      // A layer's verbs all land at its left end, so that no line crosses a nightshirt.
      if column > 0 { arrival.landing = arrivals[leftmost].landing }
      arrivals.push(arrival)
    }

    y -= layer_height
  }

  pose = Pose { at: point(-2, y), angle: dice.between(edit rng, -0.16, 0.06) }
  arrivals.push(arrive(in_landing_order[casualties], :sprinting, pose, edit rng))
  Heap { arrivals }
}

// The widest layer that leaves enough verbs for a pyramid on top of it.
fn layer_size(left: Int) -> Int { ((8 * left + 1).isqrt() - 1) / 2 }

fn arrive(errand: Errand, posture: Posture, pose: Pose, edit rng: random.Rng) -> Arrival {
  figure = costume.dress(posture, errand.verb.german, errand.victims, pose, edit rng)
  left_end = if posture == :sprinting { point(-17, -12) } else { point(-17, -5) }
  Arrival {
    verb: errand.verb,
    figure,
    landing: Pose { ..pose, is_mirrored: false }.point(left_end),
  }
}

pub fn Heap.bounds(self) -> Bounds {
  sketch.bounds(@arrivals.flat_map(arrival => arrival.figure.parts()))
}

pub fn Heap.room(self) -> Finish {
  box = @bounds()
  Finish { width: run_up + box.width() + period_room, height: -box.top }
}

// Moves the heap to the end of the street.
pub fn Heap.placed(self, town: Street) -> Heap {
  claim result.arrivals.size == @arrivals.size
  claim every index, arrival in result.arrivals {
    arrival.verb == @arrivals[index].verb
      and arrival.figure.worn() == @arrivals[index].figure.worn()
  }

  pose = Pose { at: town.end() - point(period_room + @bounds().right, 0) }
  Heap {
    arrivals: @arrivals.map(arrival => Arrival {
      verb: arrival.verb,
      figure: arrival.figure.posed(pose),
      landing: pose.point(arrival.landing),
    }),
  }
}

pub fn Heap.draw(self, edit marks: List<Mark>, edit rng: random.Rng) {
  costume.draw(edit marks, @arrivals.map(arrival => arrival.figure), edit rng)
}

pub fn period(town: Street) -> Sketch {
  sketch.posed(sketch.read(verbs.period), Pose { at: town.end() + point(2.5, 0) })
}

test "no verb ends up under one that landed before it" (seed: Int) {
  var rng = random.new(seed)
  order = Verb.all[..each(1..=11)]
  arrivals = pile(order.map(verb => Errand { verb, victims: [] }), edit rng).arrivals
  expect arrivals.map(arrival => arrival.verb) == order
  heights = arrivals.map(arrival => sketch.bounds(arrival.figure.body).bottom)
  for at in 1..arrivals.size {
    expect arrivals[at].landing.y < arrivals[at - 1].landing.y + layer_height / 2
    expect heights[at] < heights[at - 1] + layer_height / 2
  }
}

expect [1, 2, 3, 5, 6, 10].map(layer_size) == [1, 1, 2, 2, 3, 4]

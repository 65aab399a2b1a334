// The verbs as they finish: the first to land at the bottom, and the main verb teetering on top.
import random
import ./alphabet { Style }
import ./art/verbs
import ./dice
import ./geometry { Bounds, Point, Pose, point }
import ./ink { Mark }
import ./lexicon { Verb }
import ./sketch { Part, Sketch }
import ./street { Finish, Street }

// `landing` is where its dash ends.
pub data Arrival { verb: Verb, body: Sketch, landing: Point }

// The arrivals are in the order of landing, and the origin is on the ground.
pub data Heap { arrivals: List<Arrival> }

const layer_height = 9.6
const casualty_spacing = 50.0

// Between the last noun and the heap, and between the heap and the end of the last word.
const run_up = 16.0
const period_room = 5.0

pub fn pile(in_landing_order: [Verb], edit rng: random.Rng) -> Heap {
  require in_landing_order.size >= 1

  var arrivals = List<Arrival>(), y = 0.0
  casualties = in_landing_order.size - 1
  while arrivals.size < casualties {
    count = layer_size(casualties - arrivals.size)
    for column in 0..count {
      x = (F64(column) - F64(count - 1) / 2) * casualty_spacing + dice.within(edit rng, 3)
      angle = dice.within(edit rng, if y == 0 { 0.02 } else { 0.11 })
      pose = Pose { at: point(x, y), angle, is_mirrored: arrivals.size % 2 == 1 }
      arrivals.push(casualty(in_landing_order[arrivals.size], pose, edit rng))
    }

    y -= layer_height
  }

  pose = Pose { at: point(-2, y), angle: dice.between(edit rng, -0.16, 0.06) }
  verb = in_landing_order[casualties]
  body = sprinter(verb.german, pose, edit rng)
  arrivals.push(Arrival { verb, body, landing: pose.point(point(-19, -8)) })
  Heap { arrivals }
}

// The widest layer that leaves enough verbs for a pyramid on top of it.
fn layer_size(left: Int) -> Int { ((8 * left + 1).isqrt() - 1) / 2 }

fn casualty(verb: Verb, pose: Pose, edit rng: random.Rng) -> Arrival {
  upright = Pose { ..pose, is_mirrored: false }
  name =
    shirt_label(verb.german, point(if pose.is_mirrored { 0.5 } else { -0.5 }, -3), 0.27, edit rng)
  body = sketch.posed(sketch.read(verbs.casualty), pose) + sketch.posed(name, upright)
  Arrival { verb, body, landing: upright.point(point(-17, -5)) }
}

pub fn sprinter(label: Str, pose: Pose, edit rng: random.Rng) -> Sketch {
  name = shirt_label(label, point(0, -13.4), 0.6, edit rng)
  sketch.posed(sketch.read(verbs.sprinter), pose)
    + sketch.posed(name, Pose { ..pose, is_mirrored: false })
}

fn shirt_label(text: Str, at: Point, largest_scale: F64, edit rng: random.Rng) -> Sketch {
  style = Style { scale: min(largest_scale, 22.5 / Style { scale: 1 }.width(text)) }
  style.write(text, at, edit rng).map(line => Part { finish: :line, line })
}

pub fn Heap.bounds(self) -> Bounds { sketch.bounds(@arrivals.flat_map(arrival => arrival.body)) }

pub fn Heap.room(self) -> Finish {
  box = @bounds()
  Finish { width: run_up + box.width() + period_room, height: -box.top }
}

// Moves the heap to the end of the street.
pub fn Heap.placed(self, town: Street) -> Heap {
  pose = Pose { at: town.end() - point(period_room + @bounds().right, 0) }
  Heap {
    arrivals: @arrivals.map(arrival => Arrival {
      verb: arrival.verb,
      body: sketch.posed(arrival.body, pose),
      landing: pose.point(arrival.landing),
    }),
  }
}

pub fn Heap.draw(self, edit marks: List<Mark>, edit rng: random.Rng) {
  for arrival in @arrivals { sketch.draw(edit marks, arrival.body, :black, edit rng) }
}

pub fn period(town: Street) -> Sketch {
  sketch.posed(sketch.read(verbs.period), Pose { at: town.end() + point(2.5, 0) })
}

test "no verb ends up under one that landed before it" (seed: Int) {
  var rng = random.new(seed)
  order = Verb.all[..each(1..=11)]
  arrivals = pile(order, edit rng).arrivals
  expect arrivals.map(arrival => arrival.verb) == order
  for at in 1..arrivals.size {
    expect arrivals[at].landing.y < arrivals[at - 1].landing.y + layer_height / 2
  }
}

expect [1, 2, 3, 5, 6, 10].map(layer_size) == [1, 1, 2, 2, 3, 4]

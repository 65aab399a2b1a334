// A verb's dash: one line from its bed, through every noun that's in its way, to the heap.
import random
import ./dice
import ./geometry { Bounds, Knot, Line, Point, mix, point }
import ./lexicon { Noun }
import ./pratfall { Pratfall, corner, looped, step }
import ./sketch
import ./street { Place, Street }
import ./victim { Victim }

// `at` is the point of the route at which the noun is hit.
pub data Hit { noun: Noun, at: Size }

pub data Knock { pratfall: Pratfall, at: Point }

pub data Dash { route: Line, hits: List<Hit>, knocks: List<Knock> }

// The nouns that have been hit by the time that the verb reaches this point of its route.
pub fn Dash.victims_by(self, reached: Int) -> List<Noun> {
  claim every noun in result {
    any hit in @hits { hit.noun == noun and hit.at <= reached }
  }

  claim every hit in @hits {
    if hit.at <= reached { result.has(hit.noun) }
  }

  @hits.filter(hit => hit.at <= reached).map(hit => hit.noun)
}

type Runner { dash: Dash, victims: [Victim], row: Size, track: F64, pratfalls: List<Pratfall> = [] }

const mattress = Point { x: -1, y: -7 }

// `track` is from 0 to 1, and keeps the verbs apart where they all take the same way down.
// `words` are the places in the heap that it has to keep off as it flies in.
pub fn run(
  town: Street,
  bed: Place,
  victims: [Victim],
  landing: Point,
  words: [Bounds],
  track: F64,
  edit rng: random.Rng,
) -> Dash {
  // It hits each victim in turn, at a point of its route that's in that victim's paint.
  claim result.hits.size == victims.size
  claim every index, hit in result.hits {
    hit.noun == victims[index].noun
      and hit.at < result.route.size
      and sketch.is_wet_at(victims[index].parts, result.route[hit.at])
  }

  claim every index in 1..result.hits.size { result.hits[index - 1].at <= result.hits[index].at }

  // It goes from the bed to the landing.
  claim result.route.size >= 1
  claim identical(result.route[0], town.ground_at(bed) + mattress)
  claim identical(result.route[result.route.size - 1], landing)

  dash = Dash { route: [town.ground_at(bed) + mattress], hits: [], knocks: [] }
  var runner = Runner { dash, victims, row: bed.row, track }
  for each_victim in victims {
    how = runner.next_pratfall(edit rng)
    runner.go_to(town, each_victim.row, each_victim.wet_spot(edit rng), how, [], edit rng)
    runner.dash.hits.push(Hit { noun: each_victim.noun, at: runner.dash.route.size - 1 })
  }

  // It flies in, since a skid would scribble over those who are already lying there.
  runner.go_to(town, town.rows.size - 1, landing, :somersault, words, edit rng)
  runner.dash
}

fn Runner.here(self) -> Point { @dash.route[@dash.route.size - 1] }

fn Runner.follow(edit self, line: Line) {
  require line.first() == @here()

  @dash.route.extend(line[1..])
}

fn Runner.go_to(
  edit self,
  town: Street,
  row: Size,
  goal: Point,
  how: Pratfall,
  keep_off: [Bounds],
  edit rng: random.Rng,
) {
  // The route only grows, and now ends at the goal.
  claim @dash.hits == old @dash.hits
  claim @dash.route.size >= old @dash.route.size and @dash.route.size >= 1
  claim every at, point in old @dash.route { identical(@dash.route[at], point) }
  claim identical(@dash.route[@dash.route.size - 1], goal)

  while @row < row {
    @follow(way_down(town, @row, @here(), @track, @victims, edit rng))
    @row += 1
  }

  leg = clear_leg(how, @here(), goal, town.rows[row], keep_off, edit rng)
  @follow(leg.line)
  for at in leg.knocks { @dash.knocks.push(Knock { pratfall: how, at }) }
}

// Now and then a loop swings past the goal, and the leg is made again.
fn clear_leg(
  how: Pratfall,
  from: Point,
  to: Point,
  row: street.Row,
  keep_off: [Bounds],
  edit rng: random.Rng,
) -> pratfall.Leg {
  for _ in 0..100 {
    leg = pratfall.leg(how, from, to, row, edit rng)
    if not keep_off.any(box => leg.line.any(at => box.has(at))) { return leg }
  }

  panic("a landing is clear of the words, and so is nearly every way to it")
}

// A verb leaps out of bed, and then has each pratfall in a random order before it repeats any.
fn Runner.next_pratfall(edit self, edit rng: random.Rng) -> Pratfall {
  if @dash.route.size == 1 { return :somersault }
  if @pratfalls.is_empty() {
    @pratfalls = rng.sample(Pratfall.all + [Pratfall.somersault], 5)
  }

  @pratfalls.pop() else panic("they were just dealt")
}

// Swings around the end of a row, loops back along the lane, and comes down into the next row.
fn way_down(
  town: Street,
  row: Size,
  from: Point,
  track: F64,
  victims: [Victim],
  edit rng: random.Rng,
) -> Line {
  ground = town.rows[row].ground
  next = town.rows[row + 1]
  bend = [
    corner(from),
    near(town.right() + 7, ground - mix(40, 10, track), edit rng),
    near(town.right() + mix(22, 14, track), ground + 10, edit rng),
    near(town.right() + mix(16, 9, track), ground + mix(35, 27, track), edit rng),
  ]

  var lane = List<Knot>()
  swerves = geometry.steps(town.right() - town.left(), 38)
  for swerve in 0..=swerves {
    x = mix(town.right() - 8, town.left(), F64(swerve) / F64(swerves))
    lane.push(Knot { at: point(x, next.ceiling + mix(7, -5, track) + dice.within(edit rng, 3.5)) })
  }

  sky = next.ground - next.ceiling
  descent = [
    near(town.left() - mix(9, 24, track), next.ceiling + sky * 0.28, edit rng),
    near(town.left() - mix(14, 29, track), next.ceiling + sky * 0.62, edit rng),
    corner(point(town.left() - mix(6, 17, track), next.ground - dice.between(edit rng, 1, 9))),
  ]

  // Going left, a loop hangs below the lane, where it's clear of the words.
  var loops = List<Loop>()
  for swerve in 1..swerves {
    if not rng.chance(0.55) { continue }
    spot = lane[swerve].at + point(dice.within(edit rng, 18), 0)
    loops.push(Loop { spot, radius: dice.between(edit rng, 3, 6) })
  }

  below = victims.filter(figure => figure.row == row + 1)
  with_loops(geometry.curve(bend + lane + descent, step), loops, below, town.scale())
}

type Loop { spot: Point, radius: F64 }

// A smaller loop would be a blot.
const least_radius = 1.5

// A loop that would touch a noun is made smaller, or left out if there's no room at all.
fn with_loops(plain: Line, loops: [Loop], below: [Victim], scale: F64) -> Line {
  require is_clear(plain, below, scale)
  claim is_clear(result, below, scale)

  // One loop may pull another clear, so they're first tried all together.
  var line = copy plain
  for one in loops { line = with_loop(line, one.spot, one.radius) }
  if is_clear(line, below, scale) { return line }

  line = plain
  for one in loops {
    var radius = one.radius
    while radius >= least_radius {
      tried = with_loop(line, one.spot, radius)
      if is_clear(tried, below, scale) {
        line = tried
        break
      }

      radius -= 0.5
    }
  }

  line
}

fn with_loop(line: Line, spot: Point, radius: F64) -> Line {
  nearest = line.find_min_by(at => at.distance(spot)) else panic("a curve has points")
  looped(line, F64(nearest) / F64(line.size - 1), radius)
}

fn is_clear(line: Line, victims: [Victim], scale: F64) -> Bool {
  not victims.any(figure => figure.is_grazed_by(line, scale))
}

fn near(x: F64, y: F64, edit rng: random.Rng) -> Knot {
  Knot { at: point(x, y) + dice.nudge(edit rng, 1.5) }
}

// A verb's dash: one line from its bed, through every noun that's in its way, to the heap.
import random
import ./geometry { Bounds, Line, Point }
import ./lexicon { Noun }
import ./pratfall { Pratfall }
import ./sketch
import ./street { Place, Street }
import ./victim { Victim }
import ./way_back

// `at` is the point of the route at which the noun is hit.
pub data Hit { noun: Noun, at: Size }

pub data Knock { pratfall: Pratfall, at: Point }

pub data Dash { route: Line, hits: List<Hit>, knocks: List<Knock> }

// The nouns that have been hit by the time that the verb reaches this point of its route.
pub fn Dash.victims_by(self, reached: Int) -> List<Noun> {
  claim every noun in result {
    any hit in @hits { hit.noun == noun and hit.at <= reached }
  }

  claim every hit in @hits {
    if hit.at <= reached { result.has(hit.noun) }
  }

  @hits.filter(hit => hit.at <= reached).map(hit => hit.noun)
}

type Runner { dash: Dash, victims: [Victim], row: Size, track: F64, pratfalls: List<Pratfall> = [] }

const mattress = Point { x: -1, y: -7 }

// `track` is from 0 to 1, and keeps the verbs apart where they all take the same way back.
// It keeps off `lettering_boxes`, which are around the words in the heap, as it flies in.
pub fn run(
  town: Street,
  bed: Place,
  victims: [Victim],
  landing: Point,
  lettering_boxes: [Bounds],
  track: F64,
  edit rng: random.Rng,
) -> Dash {
  // It hits each victim in turn, at a point of its route that's in that victim's paint.
  claim result.hits.size == victims.size
  claim every index, hit in result.hits {
    hit.noun == victims[index].noun
      and hit.at < result.route.size
      and sketch.is_wet_at(victims[index].parts, result.route[hit.at])
  }

  claim every index in 1..result.hits.size { result.hits[index - 1].at <= result.hits[index].at }

  // It goes from the bed to the landing.
  claim result.route.size >= 1
  claim identical(result.route[0], town.ground_at(bed) + mattress)
  claim identical(result.route[result.route.size - 1], landing)

  dash = Dash { route: [town.ground_at(bed) + mattress], hits: [], knocks: [] }
  var runner = Runner { dash, victims, row: bed.row, track }
  for each_victim in victims {
    how = runner.next_pratfall(edit rng)
    runner.go_to(town, each_victim.row, each_victim.wet_spot(edit rng), how, [], edit rng)
    runner.dash.hits.push(Hit { noun: each_victim.noun, at: runner.dash.route.size - 1 })
  }

  // It flies in, since a skid would scribble over those who are already lying there.
  runner.go_to(town, town.rows.size - 1, landing, :somersault, lettering_boxes, edit rng)
  runner.dash
}

fn Runner.here(self) -> Point { @dash.route[@dash.route.size - 1] }

fn Runner.follow(edit self, line: Line) {
  require line.first() == @here()

  @dash.route.extend(line[1..])
}

fn Runner.go_to(
  edit self,
  town: Street,
  row: Size,
  goal: Point,
  how: Pratfall,
  lettering_boxes: [Bounds],
  edit rng: random.Rng,
) {
  // The route only grows, and now ends at the goal.
  claim @dash.hits == old @dash.hits
  claim @dash.route.size >= old @dash.route.size and @dash.route.size >= 1
  claim every at, point in old @dash.route { identical(@dash.route[at], point) }
  claim identical(@dash.route[@dash.route.size - 1], goal)

  while @row < row {
    @follow(way_back.along_lane(town, @row, @here(), @track, @victims, edit rng))
    @row += 1
  }

  leg = clear_leg(how, @here(), goal, town.rows[row], lettering_boxes, edit rng)
  @follow(leg.line)
  for at in leg.knocks { @dash.knocks.push(Knock { pratfall: how, at }) }
}

// Now and then a loop swings past the goal, and the leg is made again.
fn clear_leg(
  how: Pratfall,
  from: Point,
  to: Point,
  row: street.Row,
  lettering_boxes: [Bounds],
  edit rng: random.Rng,
) -> pratfall.Leg {
  for _ in 0..100 {
    leg = pratfall.leg(how, from, to, row, edit rng)
    if not lettering_boxes.any(box => leg.line.any(at => box.has(at))) { return leg }
  }

  panic("a landing is clear of the words, and so is nearly every way to it")
}

// A verb leaps out of bed, and then has each pratfall in a random order before it repeats any.
fn Runner.next_pratfall(edit self, edit rng: random.Rng) -> Pratfall {
  if @dash.route.size == 1 { return :somersault }
  if @pratfalls.is_empty() {
    @pratfalls = rng.sample(Pratfall.all + [Pratfall.somersault], 5)
  }

  @pratfalls.pop() else panic("they were just dealt")
}

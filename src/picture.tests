import ./geometry { Bounds, Line }
import ./lanes
import ./plot { Paper }
import ./pratfall { Pratfall }
import ./survey

// The space that each word and its translation take up.
fn writing(town: Street) -> List<Bounds> {
  town.places.map(place => {
    ground = town.ground_at(place)
    half = max(
      street.german_style.width(place.word.punctuated_german()),
      street.english_style.width(place.word.punctuated_english()),
    ) / 2
    Bounds {
      left: ground.x - half,
      top: ground.y + 3.5,
      right: ground.x + half,
      bottom: ground.y + 22,
    }
  })
}

test "each verb runs from its own bed, through every noun of its clause, to its place in the heap" (
  nesting: author.Nesting,
  seed: Int,
) {
  drawing = compose(nesting, seed)
  clauses = author.make_up(nesting, seed)
  beds = drawing.town.places.filter(place => place.word.role == :bed)
  expect drawing.dashes.size == clauses.size
  for depth, clause in clauses {
    run = drawing.dashes[nesting - depth]
    arrival = drawing.pile.arrivals[nesting - depth]
    expect arrival.verb == clause.verb
    openings = if depth == 0 { "hat" } else { "der die das den dem" }
    expect openings.words().has(beds[depth].word.german)
    expect run.route[0].distance(drawing.town.ground_at(beds[depth])) < 8
    expect run.route.last() == arrival.landing
    expect every at in 1..run.route.size { run.route[at - 1].distance(run.route[at]) < 2.5 }

    nouns = clauses[depth..].flat_map(inner => inner.phrases.map(phrase => phrase.noun))
    expect run.hits.map(hit => hit.noun) == nouns
    expect arrival.figure.bits.map(bit => bit.noun) == nouns
    expect run.hits.map(hit => hit.at).is_sorted()
    for hit in run.hits {
      [owner] = drawing.victims.filter(figure => figure.noun == hit.noun) else panic("one owner")
      expect sketch.is_wet_at(owner.parts, run.route[hit.at])
    }
  }
}

// Whether a and b are on opposite sides of the line through `from` and `to`.
fn straddle(a: Point, b: Point, from: Point, to: Point) -> Bool {
  (to - from).cross(a - from) * (to - from).cross(b - from) < 0
}

fn crosses_itself(line: Line) -> Bool {
  for late in 1..line.size {
    for early in 1..late - 1 {
      (a, b, c, d) = (line[early - 1], line[early], line[late - 1], line[late])
      if straddle(a, b, c, d) and straddle(c, d, a, b) { return true }
    }
  }

  false
}

test "every verb loops out of bed, and the main one trips, skids and ricochets too" (seed: Int) {
  nesting = seed.floor_mod(3)
  dashes = compose(nesting, seed).dashes
  for run in dashes {
    expect crosses_itself(geometry.simplified(run.route[..run.hits[0].at], 0.1))
  }

  main = dashes[nesting]
  knocks = main.knocks.filter(knock => main.route.has(knock.at))
  expect Set.of(knocks.map(knock => knock.pratfall)) == Set.of([Pratfall.trip, :skid, :ricochet])
}

test "each noun stands above its word, and the heap is just ahead of the period" (
  nesting: author.Nesting,
  seed: Int,
) {
  drawing = compose(nesting, seed)
  for figure in drawing.victims {
    place = drawing.town.places[figure.place]
    box = sketch.bounds(figure.parts)
    expect place.word.role == :noun(figure.noun)
    expect box.center().x.is_near(place.x, 6)
    expect box.bottom.is_near(drawing.town.ground_at(place).y, 2)
    expect not box.overlaps(drawing.pile.bounds())
  }

  expect 0 < sketch.bounds(heap.period(drawing.town)).left - drawing.pile.bounds().right < 3
}

test "no verb runs over the words" (nesting: author.Nesting, seed: Int) {
  drawing = compose(nesting, seed)
  words = writing(drawing.town)
  for run in drawing.dashes {
    expect run.route.first_where(at => words.any(box => box.has(at))) == none
  }
}

// A whole drawing seldom has a low lane over a tall noun, so this makes nothing else.
test "on the paper, no verb's ink touches a noun's on its way back along a lane" (
  seed: Int,
  width: lanes.Width,
) {
  set_time_limit(120s)
  var rng = random.new(seed), marks = List<Mark>(), ways = List<Line>()
  town = lanes.crowded_street(width, edit rng)
  victims = victim.line_up(town, edit rng)
  for one in victims {
    sketch.draw(edit marks, one.parts, :paint(one.noun), edit rng)
  }

  for track in [0.0, 0.05, 0.1, 0.2] {
    run = dash.run(town, town.places[0], victims, town.end() - point(0, 9), [], track, edit rng)
    ways += lanes.ways_back(town, run.route)
  }

  expect ways.size == 4
  (phase, scale) = (rng.float() * tau, survey.scale_of(town))
  drawn_ways = ways.map(way => way.map(at => bent(at, phase) * scale))
  drawn_nouns = marks.map(mark => Mark {
    ink: mark.ink,
    line: geometry.subdivided(mark.line, 0.3).map(at => bent(at, phase) * scale),
  })

  expect survey.find_touch(drawn_nouns, drawn_ways, :gray, scale: 1) == none
}

// A route's points are less than 2.5 apart, so a line that has none of them this close to a box
// passes it with a pen's width to spare.
fn keeps_off(run: Dash, lettering: [Line]) -> Bool {
  box = geometry.bounds(lettering.flat_map(line => line)).grown(1.6)
  not run.route.any(at => box.has(at))
}

fn check_routes_into_the_heap(drawing: Picture) {
  for index, run in drawing.dashes {
    expect drawing.pile.arrivals.all(arrival => keeps_off(run, arrival.figure.lettering))

    // It ends on its own verb, or on one that lies beside it.
    end = run.route[run.route.size - 1]
    own = sketch.bounds(drawing.pile.arrivals[index].figure.body)
    expect own.top < end.y < own.bottom
    expect drawing.pile.arrivals.any(arrival => sketch.bounds(arrival.figure.body).has(end))
  }
}

test "each route ends in the heap, and crosses none of the words there" (
  nesting: author.Nesting,
  seed: Int,
) {
  check_routes_into_the_heap(compose(nesting, seed))
}

test "a route crosses no word on its way to the far side of a big heap" {
  check_routes_into_the_heap(compose(10, 3))
}

test "a route crosses no word in the heap when its last somersault swings past its landing" {
  check_routes_into_the_heap(compose(2, each(1019, 2528)))
}

test "a verb in mid-dash wears only what it has hit so far" (nesting: author.Nesting, seed: Int) {
  drawing = compose(nesting, seed)
  words = writing(drawing.town)
  for seen in drawing.glimpses {
    run = drawing.dashes[seen.dash]
    worn = seen.figure.bits.map(bit => bit.noun)
    for hit in run.hits { expect worn.has(hit.noun) == (hit.at <= seen.at) }
    expect worn.all(noun => run.hits.any(hit => hit.noun == noun))

    box = sketch.bounds(seen.figure.parts())
    expect box.has(run.route[seen.at]) and not words.any(word => word.overlaps(box))
    expect drawing.dashes.all(any_run => keeps_off(any_run, seen.figure.lettering))
  }
}

test "the verb can be glimpsed on most pages" {
  expect List.filled_by(20, seed => compose(2, seed).glimpses.size).count(count => count >= 2) >= 18
}

test "at every depth the drawing fits its paper, with a layer for each noun and every route whole" {
  set_time_limit(120s)
  nesting = each(0..=10)
  drawing = compose(nesting, nesting)
  sheet = drawing.plot()
  owners = drawing.victims.map(figure => Ink.paint(figure.noun))
  expect Set.of(sheet.strokes.keys()) == Set.of(owners + [Ink.gray, Ink.black])
  expect sheet.paper == drawing.town.paper()

  // The hills move a point up or down, and hardly at all sideways.
  scale = survey.scale_of(drawing.town)
  for run in drawing.dashes {
    (start, end) = (run.route[0] * scale, run.route[run.route.size - 1] * scale)
    expect sheet.strokes[:gray].any(line => {
      line[0].distance(start) < 4 * scale and line[line.size - 1].distance(end) < 4 * scale
    })
  }
}

// A smear strays up to 4 from its route, and the hills move everything up to 4 up or down.
fn is_clear_of_the_edge(drawing: Picture) -> Bool {
  reach = geometry.bounds(drawing.dashes.flat_map(run => run.route)).grown(4)
  edge = 5 / street.least_scale
  reach.left > edge and reach.right < drawing.town.width - edge and reach.top > edge + 4
}

test "the routes and their smears keep clear of the paper's edge" (
  nesting: author.Nesting,
  seed: Int,
) {
  expect is_clear_of_the_edge(compose(nesting, seed))
}

test "a verb that swings wide around the right bend keeps clear of the paper's edge" {
  expect is_clear_of_the_edge(compose(9, 8))
}

test "the paper is the smallest that takes the drawing at four fifths of its size" {
  drawing = compose(0, 1)
  (width, paper) = each(
    (262.0, Paper.a4),
    (263.0, Paper.a3),
    (371.0, Paper.a3),
    (372.0, Paper.a2),
    (526.0, Paper.a1),
  )

  expect Street { ..drawing.town, width }.paper() == paper
}

expect [0, 1, 2, 3, 10].map(load_at) == [smear.Load.full, :light, :light, :faint, :faint]

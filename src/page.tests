// Looks over a finished page as a reader would, by its strokes and not by how they were planned.
// Drawing a page is slow, so each one is drawn once and then checked for every rule.
import ./author
import ./costume { Bit, Figure }
import ./dash { Dash }
import ./lanes
import ./lexicon { Living, Noun }
import ./loading
import ./art/verbs
import ./geometry { Bounds, Line, Point, Pose, point }
import ./heap
import ./sketch { Part, Sketch }
import ./ink { Ink, Mark }
import ./picture { Picture }
import ./portraits
import ./proofreader { Writing }
import ./sentence
import ./shape
import ./street
import ./survey { Survey }

type Page { drawing: Picture, marks: List<Mark>, in_black: List<Writing>, in_gray: List<Writing> }

fn lines_in(marks: [Mark], ink: Ink) -> List<Line> {
  marks.filter(mark => mark.ink == ink).map(mark => mark.line)
}

fn Page.new(nesting: author.Nesting, seed: Int, subject: Living? = none) -> Page {
  drawing = picture.compose(nesting, seed, subject)
  marks = drawing.draft().marks
  Page {
    drawing,
    marks,
    in_black: proofreader.read(lines_in(marks, :black)),
    in_gray: proofreader.read(lines_in(marks, :gray)),
  }
}

fn Page.scale(self) -> F64 { survey.scale_of(@drawing.town) }

// The words that are between these depths below the upper curb, in the order of reading.
fn Page.along_street(self, words: [Writing], top: F64, bottom: F64) -> List<Writing> {
  @drawing.town.rows.flat_map(row => {
    words.filter(word => row.ground + top < word.box.top and word.box.bottom < row.ground + bottom)
  })
}

fn Page.german(self) -> List<Writing> { @along_street(@in_black, 0, street.road_depth) }

fn Page.english(self) -> List<Writing> {
  @along_street(@in_gray, street.road_depth, 2 * street.road_depth)
}

fn text_of(words: [Writing]) -> Text { words.map(word => word.text).join(" ") }

// The sentence is on the road, and each word's English is underneath it.
fn Page.check_street(self) {
  (german, english) = (@german(), @english())
  expect text_of(german) == sentence.german(@drawing.words)
  expect text_of(english) == sentence.english(@drawing.words)
  for index, place in @drawing.town.places {
    (above, below) = (german[index].box.center(), english[index].box.center())
    expect above.x.is_near(place.x, 1) and below.x.is_near(place.x, 1)
    expect 0 < above.y - @drawing.town.ground_at(place).y < street.road_depth
    expect 0 < below.y - above.y < street.road_depth
  }
}

// What's written on a figure, whose widest part is its nightshirt.
fn Page.worn_by(self, figure: Figure) -> List<Writing> {
  shirt = figure.body.max_by(part => geometry.bounds(part.line).width()) else panic("it has parts")
  @in_black.filter(word => word.lines.all(line => line.all(at => shape.contains(shirt.line, at))))
}

// In the heap each verb wears its German, and nothing lies on top of that.
fn Page.check_heap_shirts(self) {
  endings = @drawing.words.filter(word => word.role is :verb(_))
  expect @drawing.pile.arrivals.size == endings.size
  for index, arrival in @drawing.pile.arrivals {
    expect text_of(@worn_by(arrival.figure)) == endings[index].german
  }
}

// Until then it's only a question mark, and nothing else on the page names a verb.
fn Page.check_suspense(self) {
  for seen in @drawing.glimpses { expect text_of(@worn_by(seen.figure)) == "?" }

  writing = (@in_black + @in_gray).map(word => "{word.text.trim_chars(punctuation)}")
  for word in @drawing.words {
    if word.role is not :verb(_) { continue }
    expect writing.count(text => text == word.german) == 2
    expect writing.count(text => text == word.english) == 1
  }
}

const punctuation = ascii_set(",.!?")

// Tells one stroke from another.
fn start_of(line: Line) -> (u64, u64) { (line[0].x.bits(), line[0].y.bits()) }

// No other ink touches any letter on the page: no route, smear, drip, curb, star or figure.
fn Page.check_words_are_clear(self) {
  letters = (@in_black + @in_gray).flat_map(word => word.lines)
  starts = Set.of(letters.map(start_of))
  others = @marks.filter(mark => not starts.has(start_of(mark.line)))

  // One clearance serves both fineliners, so everything gray is measured as black, the wider one.
  widened = others.map(mark => if mark.ink == :gray { Mark { ..mark, ink: :black } } else { mark })
  expect survey.find_touch(widened, letters, :black, @scale()) == none
}

// A sketch that belongs on the page, and the ink of its washes.
type Actor { parts: Sketch, paint: Ink }

fn actors_of(figure: Figure) -> List<Actor> {
  [Actor { parts: figure.body, paint: :black }]
    + figure.bits.map(bit => Actor { parts: bit.parts, paint: :paint(bit.noun) })
}

// Everybody, from back to front.
fn Page.cast(self) -> List<Actor> {
  town = @drawing.town
  beds = town.places.filter(place => place.word.role == :bed).map(place => {
    sketch.posed(sketch.read(verbs.bed), Pose { at: town.ground_at(place) })
  })

  beds.map(parts => Actor { parts, paint: :black })
    + @drawing.victims.map(one => Actor { parts: one.parts, paint: :paint(one.noun) })
    + @drawing.glimpses.flat_map(seen => actors_of(seen.figure))
    + [Actor { parts: heap.period(town), paint: :black }]
    + @drawing.pile.arrivals.flat_map(arrival => actors_of(arrival.figure))
}

// An area that hides what's behind it.
type Cover { edge: Line, box: Bounds }

fn Cover.hides(self, at: Point) -> Bool { @box.has(at) and shape.contains(@edge, at) }

fn covers_of(parts: [Part]) -> List<Cover> {
  solid = parts.filter(part => part.finish.is_solid)
  solid.map(part => Cover { edge: part.line, box: geometry.bounds(part.line) })
}

// The room around each word, in which other strokes may be cut back.
fn Page.clearings(self) -> List<Cover> {
  @in_black.map(word => Cover { edge: word.box.grown(1.3).outline(), box: word.box.grown(1.3) })
}

fn Page.survey(self, ink: Ink, reach: F64) -> Survey { Survey(lines_in(@marks, ink), reach) }

// Every bed, noun, verb and bit is outlined wherever it isn't hidden, and so is the period. Each
// noun and bit is washed in its owner's color.
fn Page.check_figures(self) {
  black = @survey(:black, 0.05)
  var covers = @clearings()
  for actor in reverse @cast() {
    box = sketch.bounds(actor.parts)
    var in_front = covers.filter(cover => cover.box.overlaps(box))
    wet = grid(box).filter(at => {
      sketch.is_wet_at(actor.parts, at) and not in_front.any(cover => cover.hides(at))
    })

    // A sliver may fall between two strokes.
    nearby = lines_in(@marks, actor.paint).filter(line => line.any(at => box.grown(1).has(at)))
    wash = Survey(nearby, actor.paint.pen().width / 2)
    expect wet.count(at => not wash.is_near(at)) <= 3 + wet.size / 10

    for part in reverse actor.parts {
      showing = part.line.filter(at => not in_front.any(cover => cover.hides(at)))
      expect showing.first_where(at => not black.is_near(at)) == none
      in_front += covers_of([part])
    }

    covers += covers_of(actor.parts)
  }
}

fn grid(box: Bounds) -> List<Point> {
  (columns, rows) = (geometry.steps(box.width(), 1.5), geometry.steps(box.height(), 1.5))
  List.filled_by(columns * rows, at => {
    point(box.left + 1.5 * F64(at % columns), box.top + 1.5 * F64(at / columns))
  })
}

// A solid part hides every line that's behind it. Only letters, routes and the parts in front of it
// are drawn across it. A dark part is left out, since no line would show there.
fn Page.check_nothing_shows_through(self) {
  parts = @cast().flat_map(actor => actor.parts)
  boxes = parts.map(part => geometry.bounds(part.line))
  solid = List.filled_by(parts.size, index => index).filter(index => parts[index].finish.is_solid)
  outlines = Survey(parts.map(part => part.line), 0.05)
  letters = @in_black.flat_map(word => word.lines)
  on_top = Set.of((letters + @drawing.dashes.map(run => run.route)).map(start_of))
  for mark in @marks {
    if mark.ink is :paint(_) or on_top.has(start_of(mark.line)) { continue }
    box = geometry.bounds(mark.line)
    nearby = solid.filter(index => boxes[index].overlaps(box))
    showing = geometry.subdivided(mark.line, 1).first_where(at => {
      front = nearby.last_where(
        index => boxes[index].has(at) and shape.contains(parts[index].line, at)
      ) else return false
      parts[front].finish != :dark and not outlines.is_near_one(at, index => index >= front)
    })

    expect showing.map(at => "{mark.ink} at {at}") == none
  }
}

// Each noun on the road has a figure above it that looks like that noun.
fn Page.check_likenesses(self) {
  german = @german()
  places = @drawing.town.places
  expect @drawing.victims.size == places.count(place => place.word.role is :noun(_))
  for one in @drawing.victims {
    name = portraits.name_of_figure(one.parts, @drawing.town.ground_at(places[one.place]))
    expect german[one.place].text.starts_with(name) and one.noun.plain == name
  }
}

fn Page.signature(self) -> Text {
  text_of(@in_gray.filter(word => word.box.top > @drawing.town.height - 20))
}

// The title and the noises are there, and a curb runs above and below every word.
fn Page.check_scenery(self) {
  town = @drawing.town
  title = @in_black.filter(word => word.box.bottom < town.rows[0].ceiling)
  expect text_of(title) == "Wait for the Verb"

  black = @survey(:black, 0.5)
  noises = @drawing.noises.flat_map(noise => noise.lines)
  expect noises.size > 0 and noises.all(line => black.is_near(line[0]))
  for place in town.places {
    expect black.is_near(town.ground_at(place))
    expect black.is_near(town.ground_at(place) + point(0, street.road_depth))
  }
}

// Each route up to its hit on this noun, or all of it if its verb never hits that one.
fn Page.routes_before(self, noun: Noun) -> List<Line> {
  @drawing.dashes.map(run => {
    end = run.hits.first_where(hit => hit.noun == noun)?.at else (run.route.size - 1)
    geometry.simplified(run.route[..end + 1], 0.05)
  })
}

// Each route is one stroke, and carries each victim's color all the way to the next one, skipping
// only over routes that haven't got that color. Verbs that are nested less than three deep rub it
// into the next victim too.
fn Page.check_dashes(self) {
  covers = @clearings() + @cast().flat_map(actor => covers_of(actor.parts))
  for run in @drawing.dashes { expect @marks.has(Mark { ink: :gray, line: run.route }) }

  for owner in @drawing.victims {
    paint = @survey(:paint(owner.noun), 0.05)

    // The marker keeps 1.4 from such a route, and may lift one step of 1 sooner.
    dry = Survey(@routes_before(owner.noun), 2.45)
    for depth, run in @drawing.dashes.reversed() {
      index = run.hits.find_where(hit => hit.noun == owner.noun) else continue
      next = run.hits.get(index + 1)?.at
      leg = run.route[run.hits[index].at..(next else run.route.size)]
      bare = leg.filter(at => not paint.is_near(at) and not dry.is_near(at))
      expect bare.first_where(at => not covers.any(cover => cover.hides(at))) == none
      if next is some(at) and depth < 3 {
        expect paint.is_near(run.route[at]) or paint.is_near(run.route[at + 1])
      }
    }
  }
}

// A stretch of a route from one hit to the next, and the nouns that its verb has hit by then.
type Leg { line: Line, nouns: List<Noun> }

fn legs_of(run: Dash) -> List<Leg> {
  List.filled_by(run.hits.size, index => {
    end = run.hits.get(index + 1)?.at else (run.route.size - 1)
    Leg {
      line: geometry.simplified(run.route[run.hits[index].at..end + 1], 0.1),
      nouns: run.hits[..index + 1].map(hit => hit.noun),
    }
  })
}

// The bits of this noun that are worn by verbs that have already hit it.
fn Page.trophies(self, noun: Noun) -> List<Bounds> {
  dashes = @drawing.dashes
  var worn = List<Bit>()
  for seen in @drawing.glimpses {
    has_hit = dashes[seen.dash].hits.any(hit => hit.noun == noun and hit.at <= seen.at)
    if has_hit { worn += seen.figure.bits }
  }

  for index, arrival in @drawing.pile.arrivals {
    if dashes[index].hits.any(hit => hit.noun == noun) { worn += arrival.figure.bits }
  }

  worn.filter(bit => bit.noun == noun).map(bit => sketch.bounds(bit.parts).grown(0.4))
}

// Each color is only on its owner, in the owner's puddle and splashes, on a bit that was knocked
// off it, or beside a route whose verb has hit it. That goes for the whole length of every stroke.
fn Page.check_colors(self) {
  legs = @drawing.dashes.flat_map(legs_of)
  routes = Survey(legs.map(leg => leg.line), 5.1)
  for mark in @marks {
    if mark.ink is :paint(noun) { expect @drawing.victims.any(owner => owner.noun == noun) }
  }

  for owner in @drawing.victims {
    body = sketch.bounds(owner.parts)
    (x, y) = (owner.foot.x, owner.foot.y)
    puddle = Bounds { left: x - 14, top: y - 0.4, right: x + 14, bottom: y + 2.6 }
    areas = @trophies(owner.noun) + [body.grown(0.4)]

    // What's spilled goes up and to the right, and hardly at all onto the road.
    spill_room = Bounds { ..body, top: body.top - 12, right: body.right + 16 }.grown(4)
    is_wet = legs.map(leg => leg.nouns.has(owner.noun))
    for line in lines_in(@marks, :paint(owner.noun)) {
      stray = geometry.subdivided(line, 2).first_where(at => {
        // Splashes fly on, and never back toward the verb that's coming.
        is_splash = at.x > body.center().x and at.distance(body.center()) <= 29
        is_spill = spill_room.has(at) and (is_splash or puddle.has(at))
        not (is_spill
          or areas.any(area => area.has(at))
          or routes.is_near_one(at, leg => is_wet[leg]))
      })

      expect stray.map(at => "{owner.noun} at {at}") == none
    }
  }
}

// Where each verb rubs this noun's color into its next victim.
fn Page.stains(self, noun: Noun) -> List<Bounds> {
  @drawing.dashes.filter_map(run => {
    index = try run.hits.find_where(hit => hit.noun == noun)
    next = try run.hits.get(index + 1)
    geometry.bounds(run.route[next.at - 15..next.at + 16]).grown(5)
  })
}

// No color touches a route whose verb hasn't hit its owner, whichever verb left it there. Only the
// washes on the owner and on its bits may lie under such a route, and the stains on the next noun.
fn Page.check_routes_are_dry(self) {
  for owner in @drawing.victims {
    figures = @trophies(owner.noun) + @stains(owner.noun) + [sketch.bounds(owner.parts).grown(0.4)]
    loose = @marks.filter(mark => {
      mark.ink == :paint(owner.noun) and not figures.any(area => mark.line.all(at => area.has(at)))
    })

    expect survey.find_touch(loose, @routes_before(owner.noun), :gray, @scale()) == none
  }
}

// On its way back along a lane, a verb's line touches no noun's outline or wash.
fn Page.check_lanes_are_clear(self) {
  ways = @drawing.dashes.flat_map(run => lanes.ways_back(@drawing.town, run.route))
  for one in @drawing.victims {
    body = sketch.bounds(one.parts).grown(0.4)
    wash = lines_in(@marks, :paint(one.noun)).filter(line => line.all(at => body.has(at)))
    outline = one.parts.map(part => part.line)
    near = Ink.gray.marks(ways.flat_map(way => shape.clip(way, body.grown(2).outline(), :inside)))
    expect survey.find_touch(near, outline, :black, @scale(), step: 0.1) == none
    expect survey.find_touch(near, wash, :paint(one.noun), @scale(), step: 0.1) == none
  }
}

fn inspect(nesting: author.Nesting, seed: Int, subject: Living? = none) {
  page = Page(nesting, seed, subject)
  choice = subject.map(noun => ", subject {noun.plain}") else ""
  expect page.signature() == "seed {seed}, nested {nesting}{choice}"
  page.check_street()
  page.check_heap_shirts()
  page.check_suspense()
  page.check_words_are_clear()
  page.check_figures()
  page.check_nothing_shows_through()
  page.check_likenesses()
  page.check_scenery()
  page.check_dashes()
  page.check_colors()
  page.check_routes_are_dry()
  page.check_lanes_are_clear()
}

test "a page keeps every rule, at every depth" {
  set_time_limit(120s)
  nesting = each(0..=10)
  inspect(nesting, each(3, 100 + nesting, Int.min_value() + nesting))
}

test "the page of any seed keeps every rule, with little nesting" (seed: Int) {
  set_time_limit(120s)
  inspect(seed.floor_mod(3), seed)
}

test "a page keeps every rule, with each subject that can be chosen" {
  set_time_limit(120s)
  at = each(0..12)
  inspect(at % 11, 17 + at, lexicon.living()[at])
}

test "the smallest page keeps every rule, with the longest note at its foot" {
  inspect(0, Int.min_value(), :snail)
}

test "the note at the foot names the chosen subject, even if it's the seed's own" {
  (subject, name) = each((Noun.dachshund, "Dackel"), (Noun.witch, "Hexe"), (Noun.king, "König"))
  expect Page(2, 11, subject).signature() == "seed 11, nested 2, subject {name}"
}

test "an animal that eats has gefressen on the street and on top of the heap" {
  page = Page(2, 17, :dachshund)
  expect text_of(page.german()).starts_with("Gestern hat der Dackel ")
  expect text_of(page.german()).ends_with(", gefressen.")
  expect text_of(page.worn_by(page.drawing.pile.arrivals[2].figure)) == "gefressen"
  inspect(2, 17, :dachshund)
}

test "a verb's word is whole, though another verb's bits reach over its nightshirt" {
  Page(7, 107).check_heap_shirts()
}

test "the road's center line stops short of a row's first word" {
  Page(1, 70).check_words_are_clear()
}

test "paint that comes over the curb stops short of the words" {
  Page(1, 12).check_words_are_clear()
}

test "a word that starts at a round number is read like any other" {
  Page(0, -18).check_words_are_clear()
}

test "stray strokes and specks in the heap aren't read as letters" {
  Page(each(4, 5), 1109).check_heap_shirts()
}

test "the goose's gold stays off the lane by which the verb is still on its way to the goose" {
  Page(0, 340).check_routes_are_dry()
}

test "a loop that hangs from a lane keeps off the ladder's wet rail" {
  Page(8, 21).check_lanes_are_clear()
}

test "a loop that hangs from a lane keeps off the cactus's flower, which has no paint" {
  Page(8, 157).check_lanes_are_clear()
}

test "a loop that hangs from a lane keeps off a wash that reaches past its outline" {
  Page(7, 6076).check_lanes_are_clear()
}

test "the curb goes behind a verb that's glimpsed in a bend" {
  Page(0, 20).check_nothing_shows_through()
}

test "neither the curb nor a splash runs over a sound word" {
  (nesting, seed, text) = each((1, 260, "boing!"), (0, 128, "MATSCH!"))
  page = Page(nesting, seed)
  expect page.in_black.any(word => word.text == text)
  page.check_words_are_clear()
}

// One layer of an SVG, read back from its text.
type Layer { tag: Text, lines: List<Line> = [] }

fn layers_of(svg: Str) -> List<Layer> {
  var layers = List<Layer>()
  for row in svg.lines() {
    if row.starts_with("<g ") { layers.push(Layer { tag: row }) }
    path = row.strip_prefix(`<path d="M`)?.strip_suffix(`"/>`) else continue
    layers[layers.size - 1].lines.push(path.split('L').map(pair => {
      [some(x), some(y)] = pair.words().map(word => word.to_float()) else panic("a point is x y")
      point(x, y)
    }))
  }

  layers
}

fn length(line: Line) -> F64 {
  List.filled_by(line.size - 1, at => line[at].distance(line[at + 1])).sum()
}

// The other checks look at the page before it's bent over its hills and scaled to its paper.
test "the SVG has every stroke of the page and no other, each in its own ink's layer" {
  set_time_limit(120s)
  page = Page(each(0, 2, 10), 5)
  layers = layers_of(page.drawing.svg(loading.usual(page.drawing.nouns())))
  expect layers.size == page.drawing.victims.size + 2
  expect layers.sum(layer => layer.lines.size) == page.marks.size
  for ink in Set.of(page.marks.map(mark => mark.ink)) {
    [layer] = layers.filter(layer => layer.tag.contains(" stroke=\"{ink.pen().color.hex()}\""))
      else panic("an ink has one layer")

    drawn = lines_in(page.marks, ink)
    expect layer.lines.size == drawn.size
    for index, line in layer.lines {
      (saved, flat) = (line.map(at => at / page.scale()), drawn[index])
      for moved in [saved[0] - flat[0], saved[saved.size - 1] - flat[flat.size - 1]] {
        expect moved.x.abs() < 0.12 and moved.y.abs() < 3.72
      }

      expect length(saved).is_near(length(flat), 0.15 + 0.15 * length(flat))
    }
  }
}

// Puts the whole drawing together, and onto a sheet of paper.
import math { tau }
import random
import ./art/verbs
import ./author
import ./costume
import ./dash { Dash }
import ./geometry { Point, Pose, point }
import ./glimpse { Glimpse }
import ./heap { Heap }
import ./ink { Ink, Mark }
import ./lexicon { Living, Noun }
import ./loading { Layer }
import ./plot { Plot }
import ./racket { Noise }
import ./scenery
import ./sentence { Clause, Word }
import ./sketch { Sketch }
import ./sky { Sky }
import ./smear
import ./stencil { Stencil }
import ./street { Street }
import ./victim { Victim }

// What happens where. The dashes are in the order of the heap's arrivals.
pub data Picture {
  seed: Int,
  subject: Living?,  // if it was chosen
  words: List<Word>,
  town: Street,
  victims: List<Victim>,
  pile: Heap,
  dashes: List<Dash>,
  glimpses: List<Glimpse>,
  noises: List<Noise>,
}

pub fn compose(nesting: author.Nesting, seed: Int, subject: Living? = none) -> Picture {
  // The verbs land innermost first, each wearing a bit of every noun of its clause and no other.
  spec story = author.make_up(nesting, seed, subject)
  claim result.pile.arrivals.size == nesting + 1
  claim every depth, clause in story {
    arrival = result.pile.arrivals[nesting - depth]
    arrival.verb == clause.verb
      and arrival.figure.worn()
        == story[depth..].flat_map(inner => inner.phrases.map(phrase => phrase.noun))
  }

  // The words end with the heap's verbs in that same order, and no verb comes any earlier.
  claim result.words.size > nesting
  claim every depth in 0..=nesting {
    word = result.words[result.words.size - 1 - depth]
    verb = result.pile.arrivals[nesting - depth].verb
    word.german == verb.german and word.english == verb.english
  }

  claim every at in 0..result.words.size - 1 - nesting { result.words[at].role is not :verb(_) }

  // Each dash ends at its own verb's landing.
  claim every index, run in result.dashes {
    index <= nesting
      and run.route.size >= 1
      and identical(run.route[run.route.size - 1], result.pile.arrivals[index].landing)
  }

  claim every seen in result.glimpses { seen.is_true_to(result.dashes) }

  clauses = author.make_up(nesting, seed, subject)
  words = sentence.words(clauses)
  var rng = random.stream(seed, 1)
  unplaced = heap.pile(errands(clauses).reversed(), edit rng)
  town = street.lay_out(words, unplaced.room())
  pile = unplaced.placed(town)
  prove every depth in 0..clauses.size {
    pile.arrivals[nesting - depth].figure.worn() == errands(clauses)[depth].victims
  }

  victims = victim.line_up(town, edit rng)

  lettering_boxes = pile.arrivals.map(arrival => arrival.figure.lettering_box())

  // The last verb to set out is the first to land.
  var dashes = List<Dash>()
  for index, place in reverse town.places {
    if place.word.role != :bed { continue }
    in_the_way = victims.filter(each_victim => each_victim.place > index)
    landing = pile.arrivals[dashes.size].landing
    track = (F64(dashes.size) + 0.5) / F64(clauses.size)
    dashes.push(dash.run(town, place, in_the_way, landing, lettering_boxes, track, edit rng))
  }

  standing = victims.map(figure => figure.parts) + beds(town) + [heap.period(town)]
  traffic = dashes.flat_map(run => run.route.chunks(4).map(stretch => stretch[0]))
  var sky = Sky { town, taken: standing.map(sketch.bounds) + [pile.bounds()], traffic }
  glimpses = glimpse.catch_all(dashes, edit sky, edit rng)
  noises = racket.of(dashes[nesting], edit sky, edit rng)
  Picture { seed, subject, words, town, victims, pile, dashes, glimpses, noises }
}

fn beds(town: Street) -> List<Sketch> {
  places = town.places.filter(place => place.word.role == :bed)
  places.map(place => sketch.posed(sketch.read(verbs.bed), Pose { at: town.ground_at(place) }))
}

// A clause includes those that are nested in it.
fn errands(clauses: [Clause]) -> List<heap.Errand> {
  claim result.size == clauses.size
  claim every depth, errand in result {
    errand.verb == clauses[depth].verb
      and errand.victims
        == clauses[depth..].flat_map(inner => inner.phrases.map(phrase => phrase.noun))
  }

  List.filled_by(clauses.size, depth => heap.Errand {
    verb: clauses[depth].verb,
    victims: clauses[depth..].flat_map(clause => clause.phrases.map(phrase => phrase.noun)),
  })
}

// The main verb is at depth 0.
table load_at(depth: Int) -> smear.Load {
  0     => :full
  1..=2 => :light
  else  => :faint
}

// From back to front. The routes come after everything solid, which would otherwise break them.
fn Picture.marks(self, edit rng: random.Rng) -> List<Mark> {
  stencil = Stencil(@dashes)

  // Only the stains go in front of the victims, who would otherwise drown. They skip the stencil,
  // since another verb's way through the same victim could wipe one out.
  var marks = List<Mark>(), stains = List<Mark>()
  for index, run in @dashes {
    load = load_at(depth: @dashes.size - 1 - index)
    for each_smear in smear.along(run.hits, run.route.size - 1, load, edit rng) {
      stroke = each_smear.mark(run.route)
      if each_smear.manner == :stain { stains.push(stroke) } else { marks += stencil.cut([stroke]) }
    }
  }

  marks += scenery.road(@town)
  for bed in beds(@town) { sketch.draw(edit marks, bed, :black, edit rng) }
  for each_victim in @victims {
    marks += stencil.cut(each_victim.spills(edit rng))
    sketch.draw(edit marks, each_victim.parts, :paint(each_victim.noun), edit rng)
  }

  marks += stains
  costume.draw(edit marks, @glimpses.map(seen => seen.figure), edit rng)
  sketch.draw(edit marks, heap.period(@town), :black, edit rng)
  @pile.draw(edit marks, edit rng)
  for noise in @noises { sketch.write(edit marks, noise.lines, :black) }
  scenery.write(edit marks, @town, @signature(), edit rng)
  marks + Ink.gray.marks(@dashes.map(each_dash => each_dash.route))
}

// All that's needed to make the drawing again.
fn Picture.signature(self) -> Text {
  var note = "seed {@seed}, nested {@dashes.size - 1}"
  if @subject is some(chosen) { note += ", subject {chosen.plain}" }
  note
}

// The page before it's bent and scaled to its paper. `phase` says where its hills will fall.
pub data Draft { phase: F64, marks: List<Mark> }

pub fn Picture.draft(self) -> Draft {
  var rng = random.stream(@seed, 2)
  phase = rng.float() * tau
  Draft { phase, marks: @marks(edit rng) }
}

pub fn Picture.plot(self) -> Plot {
  Draft { phase, marks } = @draft()
  scale = @town.scale()
  var sheet = Plot(@town.paper())
  for mark in marks {
    // allow(slow-guard): every point is checked against the paper on purpose.
    sheet.draw(mark.ink, geometry.subdivided(mark.line, 1.5).map(at => bent(at, phase) * scale))
  }

  sheet
}

// Gives the street its hills and the hand its tremor. It moves the whole page at once, so lines
// that meet still meet, and what's above a word stays above it.
fn bent(at: Point, phase: F64) -> Point {
  hills = 3.6 * (at.x / 41 + at.y / 83 + phase).sin()
  tremor = point((at.y / 1.9 + at.x / 5.3).sin(), (at.x / 2.3 - at.y / 4.7).sin()) * 0.11
  at + point(0, hills) + tremor
}

// In the sentence's order.
pub fn Picture.nouns(self) -> List<Noun> { @victims.map(figure => figure.noun) }

pub fn Picture.svg(self, layers: [Layer]) -> Text {
  @plot().svg(scenery.title, "{sentence.german(@words)} {sentence.english(@words)}", layers)
}

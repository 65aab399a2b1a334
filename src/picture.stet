// Puts the whole drawing together, and onto a sheet of paper.
import math { tau }
import random
import ./author
import ./geometry { Point, point }
import ./heap
import ./ink { Mark }
import ./plot { Paper, Plot }
import ./scenery
import ./sentence { Word }
import ./sketch
import ./street { Street }
import ./victim

pub data Picture { words: List<Word>, town: Street, marks: List<Mark>, bend: F64 }

pub fn compose(nesting: author.Nesting, seed: Int) -> Picture {
  clauses = author.make_up(nesting, seed)
  words = sentence.words(clauses)
  var rng = random.stream(seed, 1)
  unplaced = heap.pile(clauses.reversed().map(clause => clause.verb), edit rng)
  town = street.lay_out(words, unplaced.room())
  pile = unplaced.placed(town)
  victims = victim.line_up(town, edit rng)

  var marks = List<Mark>()
  for each_victim in victims { marks += each_victim.draw(edit rng) }
  sketch.draw(edit marks, heap.period(town), :black, edit rng)
  pile.draw(edit marks, edit rng)
  marks += scenery.draw(town, "seed {seed}, nested {nesting}", edit rng)
  Picture { words, town, marks, bend: rng.float() * tau }
}

// The pens are as wide on any paper, so a drawing that's shrunk any further would clog up.
const least_scale = 0.8

pub fn Picture.plot(self) -> Plot {
  paper = Paper.all.first_where(paper => paper.width >= @town.width * least_scale) else {
    panic("the longest sentence fits the largest paper")
  }

  scale = paper.width / @town.width
  var sheet = Plot(paper)
  for mark in @marks {
    // allow(slow-guard): every point is checked against the paper on purpose.
    sheet.draw(mark.ink, geometry.subdivided(mark.line, 1.5).map(at => bent(at, @bend) * scale))
  }

  sheet
}

// Gives the street its hills and the hand its tremor. It moves the whole page at once, so lines
// that meet still meet, and what's above a word stays above it.
fn bent(at: Point, phase: F64) -> Point {
  hills = 3.6 * (at.x / 41 + at.y / 83 + phase).sin()
  tremor = point((at.y / 1.9 + at.x / 5.3).sin(), (at.x / 2.3 - at.y / 4.7).sin()) * 0.11
  at + point(0, hills) + tremor
}

pub fn Picture.svg(self) -> Text {
  @plot().svg(scenery.title, "{sentence.german(@words)} {sentence.english(@words)}")
}

// Looks over a finished page as a reader would, by its strokes and not by how they were planned.
// Drawing a page is slow, so each one is drawn once and then checked for every rule.
import random
import ./author
import ./costume { Figure }
import ./geometry { Line }
import ./ink { Ink, Mark }
import ./picture { Picture }
import ./proofreader { Writing }
import ./sentence
import ./shape
import ./street
import ./survey { Survey }

type Page { drawing: Picture, marks: List<Mark>, in_black: List<Writing>, in_pencil: List<Writing> }

fn lines_in(marks: [Mark], pen: Ink) -> List<Line> {
  marks.filter(mark => mark.ink == pen).map(mark => mark.line)
}

fn Page.new(nesting: author.Nesting, seed: Int) -> Page {
  drawing = picture.compose(nesting, seed)

  // These are the very strokes that `plot` draws, after it has drawn a number for the hills.
  var rng = random.stream(seed, 2)
  _ = rng.float()
  marks = drawing.marks(edit rng)
  Page {
    drawing,
    marks,
    in_black: proofreader.read(lines_in(marks, :black)),
    in_pencil: proofreader.read(lines_in(marks, :pencil)),
  }
}

// The words that are between these depths below the upper curb, in the order of reading.
fn Page.along_street(self, words: [Writing], top: F64, bottom: F64) -> List<Writing> {
  @drawing.town.rows.flat_map(row => {
    words.filter(word => row.ground + top < word.box.top and word.box.bottom < row.ground + bottom)
  })
}

fn Page.german(self) -> List<Writing> { @along_street(@in_black, 0, street.road_depth) }

fn Page.english(self) -> List<Writing> {
  @along_street(@in_pencil, street.road_depth, 2 * street.road_depth)
}

fn text_of(words: [Writing]) -> Text { words.map(word => word.text).join(" ") }

// The sentence is on the road, and each word's English is underneath it.
fn Page.check_street(self) {
  (german, english) = (@german(), @english())
  expect text_of(german) == sentence.german(@drawing.words)
  expect text_of(english) == sentence.english(@drawing.words)
  for index, place in @drawing.town.places {
    (above, below) = (german[index].box.center(), english[index].box.center())
    expect above.x.is_near(place.x, 1) and below.x.is_near(place.x, 1)
    expect 0 < above.y - @drawing.town.ground_at(place).y < street.road_depth
    expect 0 < below.y - above.y < street.road_depth
  }
}

// What's written on a figure, whose widest part is its nightshirt.
fn Page.worn_by(self, figure: Figure) -> List<Writing> {
  shirt = figure.body.max_by(part => geometry.bounds(part.line).width()) else panic("it has parts")
  @in_black.filter(word => word.lines.all(line => line.all(at => shape.contains(shirt.line, at))))
}

// In the heap each verb wears its German, and nothing lies on top of that.
fn Page.check_heap_shirts(self) {
  verbs = @drawing.words.filter(word => word.role is :verb(_))
  expect @drawing.pile.arrivals.size == verbs.size
  for index, arrival in @drawing.pile.arrivals {
    expect text_of(@worn_by(arrival.figure)) == verbs[index].german
  }
}

// Until then it's only a question mark, and nothing else on the page names a verb.
fn Page.check_suspense(self) {
  for seen in @drawing.glimpses { expect text_of(@worn_by(seen.figure)) == "?" }

  writing = (@in_black + @in_pencil).map(word => "{word.text.trim_chars(marks_after_a_word)}")
  for word in @drawing.words {
    if word.role is not :verb(_) { continue }
    expect writing.count(text => text == word.german) == 2
    expect writing.count(text => text == word.english) == 1
  }
}

const marks_after_a_word = ascii_set(",.!?")

// No other ink touches a letter of the sentence or of a nightshirt: no route, smear, drip or
// figure.
fn Page.check_words_are_clear(self) {
  figures =
    @drawing.glimpses.map(seen => seen.figure) + @drawing.pile.arrivals.map(one => one.figure)
  words = @german() + @english() + figures.flat_map(figure => @worn_by(figure))
  letters = words.flat_map(word => word.lines)
  starts = Set.of(letters.map(line => (line[0].x.bits(), line[0].y.bits())))

  // The pens are as wide on a drawing that's been shrunk.
  scale = @drawing.paper().width / @drawing.town.width
  fineliner = Ink.black.pen().width
  for is_paint in [true, false] {
    width = if is_paint { Ink.paint(:aunt).pen().width } else { fineliner }
    writing = Survey(letters, (width + fineliner) / 2 / scale)
    for mark in @marks {
      is_letter = starts.has((mark.line[0].x.bits(), mark.line[0].y.bits()))
      if is_letter or (mark.ink is :paint(_)) != is_paint { continue }
      touch = geometry.subdivided(mark.line, 0.7).first_where(at => writing.is_near(at))
      expect touch.map(at => "{mark.ink} at {at}") == none
    }
  }
}

fn inspect(nesting: author.Nesting, seed: Int) {
  page = Page(nesting, seed)
  page.check_street()
  page.check_heap_shirts()
  page.check_suspense()
  page.check_words_are_clear()
}

test "a page keeps every rule, at every depth" {
  set_time_limit(120s)
  nesting = each(0..=10)
  inspect(nesting, each(3, 100 + nesting, Int.min_value() + nesting))
}

test "so does the page of any seed, with little nesting" (seed: Int) {
  set_time_limit(120s)
  inspect(seed.floor_mod(3), seed)
}

test "a verb's word is whole, though another verb's bits reach over its nightshirt" {
  Page(7, 107).check_heap_shirts()
}

test "the road's center line stops short of a row's first word" {
  Page(1, 70).check_words_are_clear()
}

test "so does paint that comes over the curb" { Page(1, 12).check_words_are_clear() }

test "a word that starts at a round number is read like any other" {
  Page(0, -18).check_words_are_clear()
}

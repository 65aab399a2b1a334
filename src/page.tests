// Looks over a finished page as a reader would, by its strokes and not by how they were planned.
// Drawing a page is slow, so each one is drawn once and then checked for every rule.
import random
import ./author
import ./geometry { Line }
import ./ink { Ink, Mark }
import ./picture { Picture }
import ./proofreader { Writing }
import ./sentence
import ./street

type Page { drawing: Picture, marks: List<Mark>, in_black: List<Writing>, in_pencil: List<Writing> }

fn lines_in(marks: [Mark], pen: Ink) -> List<Line> {
  marks.filter(mark => mark.ink == pen).map(mark => mark.line)
}

fn Page.new(nesting: author.Nesting, seed: Int) -> Page {
  drawing = picture.compose(nesting, seed)

  // These are the very strokes that `plot` draws, after it has drawn a number for the hills.
  var rng = random.stream(seed, 2)
  _ = rng.float()
  marks = drawing.marks(edit rng)
  Page {
    drawing,
    marks,
    in_black: proofreader.read(lines_in(marks, :black)),
    in_pencil: proofreader.read(lines_in(marks, :pencil)),
  }
}

// The words that are between these depths below the upper curb, in the order of reading.
fn Page.along_street(self, words: [Writing], top: F64, bottom: F64) -> List<Writing> {
  @drawing.town.rows.flat_map(row => {
    words.filter(word => row.ground + top < word.box.top and word.box.bottom < row.ground + bottom)
  })
}

fn Page.german(self) -> List<Writing> { @along_street(@in_black, 0, street.road_depth) }

fn Page.english(self) -> List<Writing> {
  @along_street(@in_pencil, street.road_depth, 2 * street.road_depth)
}

fn text_of(words: [Writing]) -> Text { words.map(word => word.text).join(" ") }

// The sentence is on the road, and each word's English is underneath it.
fn Page.check_street(self) {
  (german, english) = (@german(), @english())
  expect text_of(german) == sentence.german(@drawing.words)
  expect text_of(english) == sentence.english(@drawing.words)
  for index, place in @drawing.town.places {
    (above, below) = (german[index].box.center(), english[index].box.center())
    expect above.x.is_near(place.x, 1) and below.x.is_near(place.x, 1)
    expect 0 < above.y - @drawing.town.ground_at(place).y < street.road_depth
    expect 0 < below.y - above.y < street.road_depth
  }
}

fn inspect(nesting: author.Nesting, seed: Int) {
  page = Page(nesting, seed)
  page.check_street()
}

test "a page keeps every rule, at every depth" {
  set_time_limit(120s)
  nesting = each(0..=10)
  inspect(nesting, each(3, 100 + nesting, Int.min_value() + nesting))
}

test "so does the page of any seed, with little nesting" (seed: Int) {
  set_time_limit(120s)
  inspect(seed.floor_mod(3), seed)
}

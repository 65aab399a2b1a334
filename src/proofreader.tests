// Finds the writing among a page's strokes, without being told where it is or what it should say.
// It knows the shape of each letter, and reads one only if all of its strokes are there and whole.
import random
import ./alphabet { Style }
import ./geometry { Bounds, Line, Point, point }

// A word, with any punctuation that's attached to it.
pub data Writing { text: Text, lines: List<Line>, box: Bounds }

const known = "abcdefghijklmnopqrstuvwxyzßäöüABCDEFGHIJKLMNOPQRSTUVWXYZÄÖÜ0123456789,.!?-"

// It can't read a hand with any other slant.
const slants: List<F64> = [0, 0.15, 0.2, 0.25]

// A letter at scale 1, with the middle of its baseline on the origin, and its longest stroke first.
type Model { letter: Char, width: F64, lines: List<Line> }

// Those with the most points come first, so that an ä isn't taken for an a.
fn models() -> List<Model> {
  var all = List<Model>(), rng = random.new(0)
  for slant in slants {
    style = Style { scale: 1, slant }
    for letter in known.chars {
      lines = style.write("{letter}", point(0, 0), edit rng).sorted_by(line => -line.size)
      all.push(Model { letter, width: style.width("{letter}"), lines })
    }
  }

  all.sorted_by(model => -model.lines.sum(line => line.size))
}

// An I or a hyphen, which looks like any other straight stroke.
fn Model.is_bare(self) -> Bool { @lines.size == 1 and @lines[0].size == 2 }

// Where a model's origin is on the page, and where a step to the right of it leads.
type Fit { origin: Point, right: Point }

fn Fit.point(self, at: Point) -> Point { @origin + @right * at.x + @right.sideways() * at.y }

// The only fit that could lay a model's stroke on this one.
fn fit_of(stroke: Line, line: Line) -> Fit {
  middle = stroke.size / 2
  (from, to) = (stroke[middle] - stroke[0], line[middle] - line[0])
  right = point(dot(from, to), from.cross(to)) / dot(from, from)
  Fit { origin: line[0] - Fit { origin: point(0, 0), right }.point(stroke[0]), right }
}

fn dot(a: Point, b: Point) -> F64 { a.x * b.x + a.y * b.y }

fn Fit.lays(self, stroke: Line, line: Line) -> Bool {
  stroke.size == line.size
    and every at in 0..line.size { @point(stroke[at]).distance(line[at]) < 0.000_001 }
}

type Letter { letter: Char, width: F64, fit: Fit, lines: List<Line> }

// Whether `next` comes straight after it in a word.
fn Letter.leads_to(self, next: Letter) -> Bool {
  scale = @fit.right.length()
  way = (next.fit.origin - @fit.origin) / scale
  gap = dot(way, @fit.right.unit()) - (@width + next.width) / 2
  0 < gap < 6.5
    and @fit.right.unit().cross(way).abs() < 4
    and next.fit.right.distance(@fit.right) < 0.25 * scale
}

// A letter may start at a round number, where rounding could put it on either side of a cell's
// edge.
fn cell_of(at: Point) -> (Int, Int) { (cell(at.x + 0.123_457), cell(at.y + 0.123_457)) }

fn cell(length: F64) -> Int { length.floor().to_int() else panic("it's finite") }

fn letters_in(lines: [Line]) -> List<Letter> {
  var by_size = Map<Int, List<Int>>(), by_start = Map<(Int, Int), List<Int>>()
  for index, line in lines {
    by_size.get_or_insert(line.size, []).push(index)
    by_start.get_or_insert(cell_of(line[0]), []).push(index)
  }

  var found = List<Letter>(), used = Set<Int>()
  for model in models() {
    candidates = by_size.get(model.lines[0].size) else continue
    for first in candidates {
      fit = fit_of(model.lines[0], lines[first])

      // A speck that's left over from clipping would fit any letter, at a small enough scale.
      is_legible = fit.right.x > max(0.05, fit.right.y.abs() / 2)
      if used.has(first) or not is_legible or not fit.lays(model.lines[0], lines[first]) {
        continue
      }

      strokes = model.lines.filter_map(stroke => {
        nearby = try by_start.get(cell_of(fit.point(stroke[0])))
        nearby.first_where(index => not used.has(index) and fit.lays(stroke, lines[index]))
      })

      if strokes.size < model.lines.size { continue }
      var letter = Letter {
        letter: model.letter,
        width: model.width,
        fit,
        lines: strokes.map(index => lines[index]),
      }

      // One straight stroke fits every slant at some tilt, so it takes its neighbor's tilt.
      if model.is_bare() {
        letter.fit.right = letter.neighbor_among(found)?.fit.right else continue
      }

      used.extend(strokes)
      found.push(letter)
    }
  }

  found
}

// A straight stroke is an I only beside a capital, and a hyphen only inside a word or as a minus.
fn Letter.neighbor_among(self, others: [Letter]) -> Letter? {
  before = others.first_where(other => other.leads_to(self))
  after = others.first_where(other => @leads_to(other))
  if @letter == '-' {
    return if before is not none or after?.letter is some('0'..='9') { after } else { none }
  }

  if before?.letter is some('A'..='Z') { return before }
  if after?.letter is some('A'..='Z') { after } else { none }
}

// A bold letter is written twice.
fn Letter.repeats(self, other: Letter) -> Bool {
  @letter == other.letter and @fit.origin.distance(other.fit.origin) < @fit.right.length()
}

// The words among these strokes, from left to right.
pub fn read(lines: [Line]) -> List<Writing> {
  var words = List<List<Letter>>()
  for letter in letters_in(lines).sorted_by(letter => letter.fit.origin.x) {
    if edit words.first_where(word => letter.repeats(word[word.size - 1])) is some(word) {
      word[word.size - 1].lines += letter.lines
    } else if edit words.first_where(word => word[word.size - 1].leads_to(letter)) is some(word) {
      word.push(letter)
    } else {
      words.push([letter])
    }
  }

  words.map(word => {
    strokes = word.flat_map(letter => letter.lines)
    Writing {
      text: word.map(letter => "{letter.letter}").join(""),
      lines: strokes,
      box: geometry.bounds(strokes.flat_map(line => line)),
    }
  })
}

fn written(style: Style, text: Str, seed: Int) -> List<Line> {
  var rng = random.new(seed)
  style.write(text, point(0, 0), edit rng)
}

test "the proofreader reads back every letter, in any hand and at a tilt" (
  seed: Int,
  is_bold: Bool,
) {
  pose = geometry.Pose { at: point(500, 80), angle: each(0.0, -0.4) }
  style = Style { scale: 0.3, slant: slants[seed.floor_mod(slants.size)], is_bold }
  lines = pose.lines(written(style, "Zwölf {known}a", seed))
  expect read(lines.reversed()).map(word => word.text) == ["Zwölf", "{known}a"]
}

test "the proofreader reads a slanted I as part of its word" {
  lines = written(Style { scale: 0.3, slant: 0.25 }, "Zwölf {known}a", 15)
  expect read(lines).map(word => word.text) == ["Zwölf", "{known}a"]
}

test "the proofreader doesn't read a letter that's cut short or mirrored, or take hatching for one" {
  var lines = written(Style { scale: 1 }, "Gans", 1)
  mirror = geometry.Pose { at: point(0, 0), is_mirrored: true }
  expect read(mirror.lines(lines)).is_empty()
  expect read([[point(0, 0), point(4, 0)], [point(6, 0), point(10, 0)]]).is_empty()
  expect read([[point(5, 5), point(5, 5.000_000_001)]]).is_empty()

  _ = lines[lines.size - 1].pop()
  expect read(lines).map(word => word.text) == ["Gan"]
}

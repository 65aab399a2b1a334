// Answers what's near a point, on a page with too many strokes to look at them all each time, and
// so whether two inks touch.
import ./geometry { Bounds, Line, Point, point }
import ./ink { Ink, Mark }
import ./street { Street }

const cell_size = 4.0

// `line` is the position of the line that it's part of.
type Piece { line: Size, from: Point, to: Point }

// The straight pieces of some lines, filed under each square of the page that they come near.
pub type Survey { reach: F64, pieces: Map<(Int, Int), List<Piece>> }

fn cell(length: F64) -> Int {
  (length / cell_size).floor().to_int() else panic("it's finite")
}

// It can tell what's within `reach` of the lines, and no further.
pub fn Survey.new(lines: [Line], reach: F64) -> Survey {
  var pieces = Map<(Int, Int), List<Piece>>()
  for index, line in lines {
    fine = geometry.subdivided(line, cell_size)
    for at in 1..fine.size {
      box = geometry.bounds(fine[at - 1..at + 1]).grown(reach)
      for x in cell(box.left)..=cell(box.right) {
        for y in cell(box.top)..=cell(box.bottom) {
          pieces.get_or_insert((x, y), [])
            .push(Piece { line: index, from: fine[at - 1], to: fine[at] })
        }
      }
    }
  }

  Survey { reach, pieces }
}

pub fn Survey.is_near(self, at: Point) -> Bool { @is_near_one(at, _ => true) }

// `counts` is asked about lines by their positions.
pub fn Survey.is_near_one(self, at: Point, counts: fn(Size) -> Bool) -> Bool {
  nearby = @pieces.get((cell(at.x), cell(at.y))) else return false
  nearby.any(piece => {
    counts(piece.line) and geometry.distance_to_segment(at, piece.from, piece.to) <= @reach
  })
}

// Millimeters of paper to one of the street's units. The pens are as wide at any scale. This
// doesn't ask `Street.scale`, so that the checks would notice a slip there.
pub fn scale_of(town: Street) -> F64 { town.paper().width / town.width }

// Describes a place where a mark's ink touches these lines, when they're drawn in `ink` on a page
// of this scale. Each mark is tried at its own points, and at least every `step` between them.
pub fn find_touch(marks: [Mark], lines: [Line], ink: Ink, scale: F64, step: F64 = 0.7) -> Text? {
  var widths = List<F64>()
  for mark in marks { widths.push_unique(mark.ink.pen().width) }
  for width in widths {
    inked = Survey(lines, (width + ink.pen().width) / 2 / scale)
    for mark in marks {
      if mark.ink.pen().width != width { continue }
      if geometry.subdivided(mark.line, step).first_where(at => inked.is_near(at)) is some(at) {
        return "{mark.ink} touches {ink} at {at}"
      }
    }
  }

  none
}

test "two inks touch within half of each pen's width, which is more of a page that's been shrunk" {
  (ink, scale, reach) =
    each((Ink.black, 1.0, 0.375), (Ink.paint(:goose), 1.0, 0.9), (Ink.paint(:goose), 0.8, 1.125))

  route: Line = [point(0, 0), point(1, 0)]
  far_off = Mark { ink: :gray, line: [point(0, 9), point(1, 9)] }
  for gap in [reach - 0.01, reach + 0.01] {
    passing = Mark { ink, line: [point(-9, gap), point(9, gap)] }
    expect (find_touch([far_off, passing], [route], :gray, scale) is not none) == (gap < reach)
  }
}

test "a survey agrees with measuring" (x: i8, y: i8) {
  (from, to, at) = (point(-9, -7), point(11, 5), point(F64(x), F64(y)) / 9)
  expect Survey([[from, to]], 3).is_near(at) == (geometry.distance_to_segment(at, from, to) <= 3)
}

// Answers what's near a point, on a page with too many strokes to look at them all each time.
import ./geometry { Bounds, Line, Point, point }

const cell_size = 4.0

// `line` is the position of the line that it's part of.
type Piece { line: Size, from: Point, to: Point }

// The straight pieces of some lines, filed under each square of the page that they come near.
pub type Survey { reach: F64, pieces: Map<(Int, Int), List<Piece>> }

fn cell(length: F64) -> Int {
  (length / cell_size).floor().to_int() else panic("it's finite")
}

// It can tell what's within `reach` of the lines, and no further.
pub fn Survey.new(lines: [Line], reach: F64) -> Survey {
  var pieces = Map<(Int, Int), List<Piece>>()
  for index, line in lines {
    fine = geometry.subdivided(line, cell_size)
    for at in 1..fine.size {
      box = geometry.bounds(fine[at - 1..at + 1]).grown(reach)
      for x in cell(box.left)..=cell(box.right) {
        for y in cell(box.top)..=cell(box.bottom) {
          pieces.get_or_insert((x, y), [])
            .push(Piece { line: index, from: fine[at - 1], to: fine[at] })
        }
      }
    }
  }

  Survey { reach, pieces }
}

pub fn Survey.is_near(self, at: Point) -> Bool { @is_near_one(at, _ => true) }

// `counts` is asked about lines by their positions.
pub fn Survey.is_near_one(self, at: Point, counts: fn(Size) -> Bool) -> Bool {
  nearby = @pieces.get((cell(at.x), cell(at.y))) else return false
  nearby.any(piece => {
    counts(piece.line) and geometry.distance_to_segment(at, piece.from, piece.to) <= @reach
  })
}

test "it agrees with measuring" (x: i8, y: i8) {
  (from, to, at) = (point(-9, -7), point(11, 5), point(F64(x), F64(y)) / 9)
  expect Survey([[from, to]], 3).is_near(at) == (geometry.distance_to_segment(at, from, to) <= 3)
}

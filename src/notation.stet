// The shorthand in which letters and figures are drawn. In it, y grows upward, as on graph paper.
//
//   0,0 4,9 8,0          straight lines from point to point
//   ~ 0,0 4,9 8,0! 9,2   a curve through the points, which turns sharply at one marked with !
//   0,0 4,9 8,0 z        either kind, closed
//   o 4,5 2,3            an ellipse, by its center and its two radii
//
// A semicolon lifts the pen. Only the program's own drawings are read, so a slip in one is a bug.
import ./geometry { Knot, Line, Point, point }

pub fn lines(text: Str) -> List<Line> { text.split(';').map(stroke => line(stroke)) }

pub fn line(text: Str) -> Line {
  words = text.words().list()
  if words is ["o", center, size] {
    radii = read_point(size)
    return geometry.ellipse(read_point(center), radii.x, -radii.y)
  }

  is_curved = words[0] == "~"
  knots = words.filter(word => word != "~" and word != "z").map(word => Knot {
    at: read_point(word.trim_suffix("!")),
    is_corner: not is_curved or word.ends_with("!"),
  })

  geometry.curve(knots, if is_curved { 0.7 } else { 1000 }, is_closed: words.has("z"))
}

fn read_point(text: Str) -> Point {
  (x, some(y)) = text.cut(',') else panic("a point has a comma")
  point(x.to_float() else panic("x is a number"), -(y.to_float() else panic("y is a number")))
}

expect lines("0,1 4,9; 1,1 2,2 3,1 z").map(line => line.size) == [2, 4]
expect line("0,1 4,9") == [point(0, -1), point(4, -9)]
expect line("~ 0,1 4,9 8,1").has(point(4, -9))
expect geometry.bounds(line("o 4,5 2,3")).center().distance(point(4, -5)) < 0.05

// Points and lines on the page. y grows downward, so a positive angle turns clockwise.
import math { tau }

pub data Point { x: F64, y: F64 }
pub Point is vector

// A pen's path, which is straight from each point to the next.
pub type Line = List<Point>

pub fn point(x: F64, y: F64) -> Point { Point { x, y } }
pub fn heading(angle: F64) -> Point { point(angle.cos(), angle.sin()) }
pub fn mix(a: F64, b: F64, share: F64) -> F64 { a + (b - a) * share }

pub fn Point.length(self) -> F64 { (@x * @x + @y * @y).sqrt() }
pub fn Point.distance(self, other: Point) -> F64 { (other - self).length() }
pub fn Point.toward(self, other: Point, share: F64) -> Point { self + (other - self) * share }
pub fn Point.cross(self, other: Point) -> F64 { @x * other.y - @y * other.x }
pub fn Point.sideways(self) -> Point { point(-@y, @x) }

// A point with no length has no direction, and stays as it is.
pub fn Point.unit(self) -> Point {
  if @length() == 0 { self } else { self / @length() }
}

pub fn Point.turned(self, angle: F64) -> Point { self * angle.cos() + @sideways() * angle.sin() }

// Where a drawing's origin goes, and how the drawing is scaled, mirrored and turned about it.
pub data Pose { at: Point, scale: F64 = 1, angle: F64 = 0, is_mirrored: Bool = false }

pub fn Pose.point(self, local: Point) -> Point {
  facing = if @is_mirrored { point(-local.x, local.y) } else { local }
  @at + facing.turned(@angle) * @scale
}

pub fn Pose.line(self, line: Line) -> Line { line.map(local => @point(local)) }
pub fn Pose.lines(self, lines: [Line]) -> List<Line> { lines.map(line => @line(line)) }

pub data Bounds { left: F64, top: F64, right: F64, bottom: F64 }

pub fn bounds(points: [Point]) -> Bounds {
  far = F64.infinity()
  var box = Bounds { left: far, top: far, right: -far, bottom: -far }
  for at in points {
    box = Bounds {
      left: min(box.left, at.x),
      top: min(box.top, at.y),
      right: max(box.right, at.x),
      bottom: max(box.bottom, at.y),
    }
  }

  box
}

pub fn Bounds.width(self) -> F64 { @right - @left }
pub fn Bounds.height(self) -> F64 { @bottom - @top }
pub fn Bounds.center(self) -> Point { point(@left + @right, @top + @bottom) / 2 }

pub fn Bounds.has(self, at: Point) -> Bool { @left <= at.x <= @right and @top <= at.y <= @bottom }

pub fn Bounds.grown(self, by: F64) -> Bounds {
  Bounds { left: @left - by, top: @top - by, right: @right + by, bottom: @bottom + by }
}

pub fn Bounds.outline(self) -> Line {
  start = point(@left, @top)
  [start, point(@right, @top), point(@right, @bottom), point(@left, @bottom), start]
}

pub fn Bounds.overlaps(self, other: Bounds) -> Bool {
  @left <= other.right and other.left <= @right and @top <= other.bottom and other.top <= @bottom
}

// How many steps of at most `step` cover `length`. It's at least one.
pub fn steps(length: F64, step: F64) -> Int {
  max(1, (length / step).ceil().to_int() else panic("lengths are finite"))
}

// The same line, with points added so that none is further than `step` from the next.
pub fn subdivided(line: Line, step: F64) -> Line {
  var fine: Line = copy line.first_items(1)
  for at in 1..line.size {
    count = steps(line[at - 1].distance(line[at]), step)
    for done in 1..count {
      fine.push(line[at - 1].toward(line[at], F64(done) / F64(count)))
    }

    fine.push(line[at])
  }

  fine
}

pub fn ellipse(center: Point, radius_x: F64, radius_y: F64) -> Line {
  count = 10 + steps(radius_x + radius_y, 0.5)
  List.filled_by(count + 1, at => {
    around = heading(tau * F64(at % count) / F64(count))
    center + point(around.x * radius_x, around.y * radius_y)
  })
}

// A point that a curve goes through, either smoothly or with a sharp turn.
pub data Knot { at: Point, is_corner: Bool = false }

// A curve through every knot, with points about `step` apart. It's straight between two corners.
pub fn curve(knots: [Knot], step: F64, is_closed: Bool = false) -> Line {
  claim result.size >= knots.size >= 1
  claim if not is_closed { identical(result[result.size - 1], knots[knots.size - 1].at) }

  var line: Line = [knots[0].at]
  for index in 0..if is_closed { knots.size } else { knots.size - 1 } {
    next = (index + 1) % knots.size
    from = knots[index].at
    to = knots[next].at
    length = from.distance(to)
    leaving = direction_at(knots, index, is_closed).map(direction => direction * length)
    arriving = direction_at(knots, next, is_closed).map(direction => direction * length)

    // A corner has no direction of its own, so it gets the one that makes this piece a parabola.
    chord = to - from
    start = leaving else (chord * 2 - (arriving else chord))
    end = arriving else (chord * 2 - start)
    count = steps(length, step)
    for done in 1..count {
      line.push(hermite(from, start, to, end, F64(done) / F64(count)))
    }

    line.push(to)
  }

  line
}

fn direction_at(knots: [Knot], index: Int, is_closed: Bool) -> Point? {
  is_end = not is_closed and (index == 0 or index == knots.size - 1)
  if is_end or knots[index].is_corner { return none }

  here = knots[index].at
  before = knots[(index - 1).floor_mod(knots.size)].at
  after = knots[(index + 1) % knots.size].at
  ((here - before).unit() + (after - here).unit()).unit()
}

fn hermite(from: Point, start: Point, to: Point, end: Point, t: F64) -> Point {
  rest = 1 - t
  from.toward(to, t * t * (3 - 2 * t)) + start * (t * rest * rest) - end * (t * t * rest)
}

// Drops the points that a line can do without, and still be within `tolerance` of them.
pub fn simplified(line: [Point], tolerance: F64) -> Line {
  if line.size <= 2 { return copy line }

  first = line[0]
  last = line[line.size - 1]
  furthest = line.find_max_by(at => distance_to_segment(at, first, last)) else panic("not empty")
  if distance_to_segment(line[furthest], first, last) <= tolerance { return [first, last] }

  var kept = simplified(line[..furthest + 1], tolerance)
  kept.extend(simplified(line[furthest..], tolerance)[1..])
  kept
}

pub fn distance_to_segment(at: Point, from: Point, to: Point) -> F64 {
  along = (to - from).unit()
  reach = (at - from).x * along.x + (at - from).y * along.y
  at.distance(from + along * reach.clamp(0, from.distance(to)))
}

pub fn is_within(at: Point, reach: F64, line: Line) -> Bool {
  any index in 1..line.size {
    distance_to_segment(at, line[index - 1], line[index]) <= reach
  }
}

// The direction that points to the right of a line at one of its points.
pub fn across(line: Line, index: Size) -> Point {
  before = line[max(index - 1, 0)]
  after = line[min(index + 1, line.size - 1)]
  ((line[index] - before).unit() + (after - line[index]).unit()).unit().sideways()
}

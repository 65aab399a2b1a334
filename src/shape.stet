// Areas, each given by the closed line around it. A pen can't fill an area or paint over a line, so
// it hatches the one and leaves out the other.
import ./geometry { Line, Point, point }

pub fn contains(shape: Line, at: Point) -> Bool {
  var is_inside = false
  for index in 1..shape.size {
    a = shape[index - 1]
    b = shape[index]
    if (a.y > at.y) != (b.y > at.y) and at.x < geometry.mix(a.x, b.x, (at.y - a.y) / (b.y - a.y)) {
      is_inside = not is_inside
    }
  }

  is_inside
}

// How far along the way from `from` to `to` it crosses the shape's edge each time, from 0 to 1.
fn crossings(shape: Line, from: Point, to: Point) -> List<F64> {
  way = to - from
  var shares = List<F64>()
  for index in 1..shape.size {
    a = shape[index - 1] - from
    b = shape[index] - from
    if (way.cross(a) > 0) == (way.cross(b) > 0) { continue }
    share = a.cross(b - a) / way.cross(b - a)
    if 0 < share < 1 { shares.push(share) }
  }

  shares.sorted_by(share => share)
}

pub type Side = inside | outside

// The pieces of a line that are on one side of the shape's edge.
pub fn clip(line: Line, shape: Line, keep: Side) -> List<Line> {
  box = geometry.bounds(shape)
  var pieces = List<Line>(), is_pen_down = false
  for index in 1..line.size {
    var from = line[index - 1]
    is_near = geometry.bounds(line[index - 1..index + 1]).overlaps(box)
    shares: List<F64> = if is_near { crossings(shape, from, line[index]) } else { [] }
    for cut in 0..=shares.size {
      to = if cut < shares.size {
        line[index - 1].toward(line[index], shares[cut])
      } else {
        line[index]
      }

      is_kept = (is_near and contains(shape, from.toward(to, 0.5))) == (keep == :inside)
      if is_kept and not is_pen_down { pieces.push([from]) }
      if is_kept { pieces[pieces.size - 1].push(to) }
      is_pen_down = is_kept
      from = to
    }
  }

  pieces
}

// Parallel strokes across the shape, at most `spacing` apart.
pub fn hatch(shape: Line, angle: F64, spacing: F64) -> List<Line> {
  box = geometry.bounds(shape.map(at => at.turned(-angle)))
  count = geometry.steps(box.height(), spacing)
  var strokes = List<Line>()
  for index in 0..count {
    y = geometry.mix(box.top, box.bottom, (F64(index) + 0.5) / F64(count))
    across: Line = [point(box.left - 1, y).turned(angle), point(box.right + 1, y).turned(angle)]
    strokes += clip(across, shape, :inside)
  }

  strokes
}

// The direction in which the shape is longest, roughly.
pub fn grain(shape: Line) -> F64 {
  one_end = shape.max_by(at => at.distance(shape[0])) else panic("a shape has points")
  other_end = shape.max_by(at => at.distance(one_end)) else panic("a shape has points")
  (other_end.y - one_end.y).atan2(other_end.x - one_end.x)
}

// The shape of a sausage that follows a line.
pub fn tube(line: Line, width: F64) -> Line {
  var left = Line(), right = Line()
  for index, at in line {
    across = geometry.across(line, index) * (width / 2)
    left.push(at - across)
    right.push(at + across)
  }

  last = line.size - 1
  left + cap(line[last], left[last]) + right.reversed() + cap(line[0], right[0]) + [left[0]]
}

fn cap(center: Point, from: Point) -> Line {
  List.filled_by(5, step => center + (from - center).turned(F64(30 * (step + 1)).to_radians()))
}

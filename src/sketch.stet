// Pictures made of parts, each of which lies in front of those before it. A sketch is written with
// a finish at the start of each line, followed by strokes in the shorthand of ./notation.
import random
import ./clearance
import ./dice
import ./geometry { Bounds, Line, Point, Pose, point }
import ./ink { Ink, Mark }
import ./notation
import ./shape

// `coats` counts the washes of paint. A solid part hides what's behind it.
pub table Finish | is_solid: Bool | coats: Int {
  line           | false          | 0
  white          | true           | 0
  dark           | true           | 0
  paint          | true           | 2
  deep           | true           | 4
}

pub data Part { finish: Finish, line: Line }
pub type Sketch = List<Part>

// Besides a finish, a line may start with `eye` or `dot`, which take points. A number after the
// finish turns each stroke into a tube of that width. A # starts a comment.
pub fn read(text: Str) -> Sketch {
  var parts = Sketch()
  for entry in text.lines() {
    (name, some(rest)) = entry.cut('#').0.cut(' ') else panic("a sketch's line has strokes")
    if name == "eye" or name == "dot" {
      for at in notation.line(rest) {
        parts += if name == "eye" { eye(at) } else { dot(at) }
      }

      continue
    }

    finish = Finish.from_name(name) else panic("a sketch's line starts with a finish")
    (first, after_first) = rest.cut(' ')
    lines = if first.to_float() is some(width) and after_first is some(strokes) {
      notation.lines(strokes).map(line => shape.tube(line, width))
    } else {
      notation.lines(rest)
    }

    for line in lines { parts.push(Part { finish, line }) }
  }

  parts
}

fn dot(at: Point) -> Sketch {
  [Part { finish: :line, line: geometry.ellipse(at, 0.25, 0.3) }]
}

// It looks to the left, where the trouble comes from.
fn eye(at: Point) -> Sketch {
  [Part { finish: :white, line: geometry.ellipse(at, 1.45, 1.75) }] + dot(at - point(0.4, 0))
}

pub fn posed(parts: Sketch, pose: Pose) -> Sketch {
  parts.map(part => Part { finish: part.finish, line: pose.line(part.line) })
}

pub fn bounds(parts: Sketch) -> Bounds { geometry.bounds(parts.flat_map(part => part.line)) }

// Whether paint shows at this point.
pub fn is_wet_at(parts: Sketch, at: Point) -> Bool {
  front = parts.last_where(part => part.finish.is_solid and shape.contains(part.line, at))
  front is some(part) and part.finish.coats > 0
}

// Draws a sketch in front of the marks that are already there.
pub fn draw(edit marks: List<Mark>, parts: Sketch, paint: Ink, edit rng: random.Rng) {
  var near = take_near(edit marks, bounds(parts))
  for part in parts {
    if part.finish.is_solid { hide_behind(edit near, part.line) }
    for coat in 0..part.finish.coats { near += paint.marks(wash(part.line, coat, edit rng)) }
    if part.finish == :dark { near += Ink.black.marks(shape.hatch(part.line, 1, 0.4)) }
    near.push(Mark { ink: :black, line: part.line })
  }

  marks += near
}

// Writes in front of the marks that are already there, and cuts them back from every letter.
pub fn write(edit marks: List<Mark>, writing: [Line], ink: Ink) {
  area = geometry.bounds(writing.flat_map(line => line)).grown(clearance.marker_to_letter)

  // A long smear that only goes around the writing would be slow to try against every letter.
  var near = List<Mark>()
  for mark in take take_near(edit marks, area) {
    is_clear = shape.clip(mark.line, area.outline(), :inside).is_empty()
    if is_clear { marks.push(mark) } else { near.push(mark) }
  }

  for line in writing {
    box = geometry.bounds(line)
    for mark in take_near(edit near, box.grown(clearance.marker_to_letter)) {
      is_marker = mark.ink is :paint(_)
      room = box.grown(
        if is_marker { clearance.marker_to_letter } else { clearance.fineliner_to_letter }
      )
      near += mark.ink.marks(shape.clip(mark.line, room.outline(), :outside))
    }
  }

  marks += near + ink.marks(writing)
}

fn hide_behind(edit marks: List<Mark>, cover: Line) {
  for mark in take_near(edit marks, geometry.bounds(cover)) {
    marks += mark.ink.marks(shape.clip(mark.line, cover, :outside))
  }
}

// Takes out the marks that may reach into the box, which are few of those on a page.
fn take_near(edit marks: List<Mark>, box: Bounds) -> List<Mark> {
  var near = List<Mark>()
  for mark in take replace(edit marks, []) {
    if geometry.bounds(mark.line).overlaps(box) { near.push(mark) } else { marks.push(mark) }
  }

  near
}

// How far each end of a wash's stroke may stray, sideways and up or down.
pub const wash_wobble = 0.3

// One coat of loose, overlapping marker strokes. Every second coat is a shadow, which leaves out
// the upper left.
fn wash(area: Line, coat: Int, edit rng: random.Rng) -> List<Line> {
  is_shadow = coat % 2 == 1
  angle = shape.grain(area) + F64(coat) * 0.3 + dice.within(edit rng, 0.08)
  center = geometry.bounds(area).center()
  var strokes = List<Line>()
  for hatch in shape.hatch(area, angle, if is_shadow { 1.3 } else { 1.0 }) {
    from = hatch[0]
    to = hatch[hatch.size - 1]
    off_center = from.toward(to, 0.5) - center
    if is_shadow and off_center.x + off_center.y < dice.within(edit rng, 2) { continue }

    // The marker's round tip reaches past the end of its stroke.
    inset = (to - from).unit() * min(0.6, from.distance(to) / 3)
    strokes.push([
      from + inset + dice.nudge(edit rng, wash_wobble),
      to - inset + dice.nudge(edit rng, wash_wobble),
    ])
  }

  strokes
}

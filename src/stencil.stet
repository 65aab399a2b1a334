// Keeps each color off the routes of verbs that haven't hit its owner. Routes cross and run
// together, so the paint that one verb leaves could otherwise be taken for another's.
import ./clearance { marker_to_route }
import ./dash { Dash }
import ./geometry { Line, Point }
import ./ink { Mark }
import ./lexicon { Noun }

// Routes and strokes are compared at points that are at most this far apart.
pub const step = 1.0

const cell_size = 3.0

// A point of a route, and the position of its leg in `victims`.
type Spot { at: Point, leg: Size }

pub type Stencil {
  victims: List<List<Noun>>,           // for each leg of each route, those that were hit before it
  spots: Map<(Int, Int), List<Spot>>,  // filed under each square of the page that they come near
}

pub fn Stencil.new(dashes: [Dash]) -> Stencil {
  var stencil = Stencil { victims: [], spots: Map() }
  for run in dashes {
    var start = 0
    for end in run.hits.map(hit => Int(hit.at)) + [run.route.size - 1] {
      stencil.add_leg(run.route[start..end + 1], run.victims_by(start))
      start = end
    }
  }

  stencil
}

fn Stencil.add_leg(edit self, line: Line, take victims: List<Noun>) {
  for at in geometry.subdivided(line, step) {
    for x in cell(at.x - marker_to_route)..=cell(at.x + marker_to_route) {
      for y in cell(at.y - marker_to_route)..=cell(at.y + marker_to_route) {
        @spots.get_or_insert((x, y), []).push(Spot { at, leg: @victims.size })
      }
    }
  }

  @victims.push(victims)
}

fn cell(length: F64) -> Int {
  (length / cell_size).floor().to_int() else panic("it's finite")
}

fn Stencil.allows(self, noun: Noun, at: Point) -> Bool {
  nearby = @spots.get((cell(at.x), cell(at.y))) else return true
  nearby.all(spot => spot.at.distance(at) > marker_to_route or @victims[spot.leg].has(noun))
}

// What's left of these marker strokes, when each is lifted wherever its color isn't allowed.
pub fn Stencil.cut(self, strokes: [Mark]) -> List<Mark> {
  var marks = List<Mark>()
  for stroke in strokes {
    :paint(noun) = stroke.ink else panic("only paint goes through the stencil")
    for piece in geometry.subdivided(stroke.line, step).split_where(at => not @allows(noun, at)) {
      if piece.size >= 2 { marks.push(Mark { ink: stroke.ink, line: piece }) }
    }
  }

  marks
}

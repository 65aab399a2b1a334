import ./geometry { Bounds }
import ./ink { Ink }
import ./lanes
import ./sketch { Part }
import ./survey { Survey }
import ./victim

test "a way back changes only if its ink would come within 1 mm of a noun's, and it stays whole" (
  seed: Int,
  width: lanes.Width,
) {
  var rng = random.new(seed)
  town = lanes.crowded_street(width, edit rng)
  victims = victim.line_up(town, edit rng)
  var same_rng = copy rng
  from = town.ground_at(town.places[0]) - point(1, 7)
  free = along_lane(town, 0, from, 0, [], edit rng)
  line = along_lane(town, 0, from, 0, victims, edit same_rng)

  // The hills can stretch a gap by an eighth.
  reach = (1 + (Ink.gray.pen().width + Ink.black.pen().width) / 2) / 1.125 / survey.scale_of(town)
  outlines = Survey(victims.flat_map(figure => figure.parts.map(part => part.line)), reach)
  expect line == free or geometry.subdivided(free, 0.1).any(at => outlines.is_near(at))
  expect line.first() == free.first() and line.last() == free.last()
  expect every at in 1..line.size { line[at - 1].distance(line[at]) < 2.5 }
}

// How far each of three loops hangs, when there's a noun this far below the middle one.
fn depths_of_loops(room: F64) -> List<F64> {
  box = Bounds { left: 40, top: room, right: 60, bottom: 50 }
  parts: List<Part> = [Part { finish: :paint, line: box.outline() }]
  noun = Victim { noun: :piano, place: 0, row: 0, foot: point(50, 50), parts }
  spots = [point(80, 0), point(50, 0), point(20, 0)]
  plain = geometry.subdivided([point(100, 0), point(0, 0)], step)
  line = with_loops(plain, spots.map(spot => Loop { spot, radius: 6 }), [noun], 1)
  spots.map(spot => geometry.bounds(line.filter(at => at.x.is_near(spot.x, 15))).bottom.round())
}

test "a loop gives way only as far as it has to, and its neighbors stay as they are" {
  (room, depth) = each((13.5, 12.0), (12.5, 11.0), (8.5, 7.0), (4.5, 3.0), (3.5, 0.0))
  expect depths_of_loops(room) == [12, depth, 12]
}

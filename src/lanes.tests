// Helps to look at the verbs' ways back along the lanes.
import ./geometry { Line }
import ./street { Street }

// Each stretch of a route from where it passes the end of one row until it's down in the next.
pub fn ways_back(town: Street, route: Line) -> List<Line> {
  var ways = List<Line>()
  for row in 1..town.rows.size {
    (above, below) = (town.rows[row - 1].ground, town.rows[row].ground)
    if route[0].y > above { continue }
    start = route.find_where(at => at.y > above + 5) else panic("a route goes on to the last row")
    rest = route[start..]
    end = rest.find_where(at => at.x < town.left() and at.y > below - 10)
      else panic("it comes down at the left")
    ways.push(copy rest[..end + 1])
  }

  ways
}

// Keeps track of the free room above the rows.
import ./geometry { Bounds, Point }
import ./street { Street }

// `traffic` is a sample of the points on the routes.
pub data Sky { town: Street, taken: List<Bounds>, traffic: List<Point> }

pub fn Sky.traffic_in(self, box: Bounds) -> Int { @traffic.count(at => box.has(at)) }

// The row that has all of this box in the air above it, with nothing else there.
pub fn Sky.row_with_room(self, box: Bounds) -> Size? {
  if box.left < @town.left() - 16 or box.right > @town.right() + 22 { return none }
  if @taken.any(other => other.overlaps(box)) { return none }
  @town.rows.find_where(
    row => row.ceiling + street.lane_half_width < box.top and box.bottom < row.ground
  )
}

// The path that a contest's machines try to draw.
import ./geometry { Point, Spot }

pub const max_points = 60

pub type Corners = List<Spot>
  where 2 <= it.size <= max_points and it.any(spot => spot != it[0]),
    "Enter from 2 to 60 points, which aren't all the same."

// Straight lines join the corners in order. A loop also has one from the last back to the first.
pub data Target { corners: Corners, is_loop: Bool }

pub fn Target.path(self) -> List<Point> {
  var path = @corners.map(corner => corner.point())
  if @is_loop { path.push(@corners[0].point()) }
  path
}

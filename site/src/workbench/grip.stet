// What the pointer has hold of, and what dragging that does to the machine.
import /share/geometry { Point, distance, nearest_between }
import /share/machine { Machine, Node }
import /share/motion { Run }
import /share/pen_lines
import /share/poses { Pose, place_of }
import ../drawing/linkage { loose_ends }
import ./edits
import ./stroke_ends { End, ends_of }
import ./whole

pub type Held = point(Node) | end(end: End, steps: List<Point>, reach: F64) | drawing

// `machine` and `pose` are as they were when the drag began, so its errors don't add up. `place` is
// where the held thing was then, and `pressed` is where the pointer was.
pub data Grip { held: Held, machine: Machine, pose: Pose, place: Point, pressed: Point }

// Takes hold of the nearest point or end of the stroke within `reach`, or else of the pen's path.
pub fn grab(machine: Machine, pose: Pose, run: Run, pressed: Point, reach: F64) -> Grip? {
  var points =
    machine.nodes_before(pose.joints.size).map(node => (node, place_of(machine, pose, node)))
  if pose.joints.size < machine.joints.size {
    points.push((:joint(pose.joints.size), loose_ends(machine, pose).0))
  }

  // The pen passes over both ends. There its pin is the point, and the ring around that is the end.
  steps = run.pen_by_degree(machine)
  if nearest_of(points, pressed, reach / 2.0) is none
      and nearest_of(ends_of(machine, steps), pressed, reach) is some((end, place)) {
    return Grip { held: :end(end, steps, reach), machine, pose, place, pressed }
  }

  if nearest_of(points, pressed, reach) is some((node, place)) {
    return Grip { held: :point(node), machine, pose, place, pressed }
  }

  path = pen_lines.drawn(run, machine) + pen_lines.lifted(run, machine)
  if not path.any(line => passes_near(line, pressed, reach * 0.6)) { return none }
  Grip { held: :drawing, machine, pose, place: pressed, pressed }
}

// Its corners may be far apart on the screen, so what's between them counts too.
fn passes_near(line: [Point], pressed: Point, reach: F64) -> Bool {
  for i, corner in line {
    nearest = nearest_between(line[max(i - 1, 0)], corner, pressed)
    if distance(nearest, pressed) <= reach { return true }
  }

  false
}

fn nearest_of<T: Copy>(things: [(T, Point)], pressed: Point, reach: F64) -> (T, Point)? {
  nearest = try things.min_by(((_, it)) => distance(it, pressed).ordered_bits())
  if distance(nearest.1, pressed) <= reach { nearest } else { none }
}

// `shown` is the machine so far in this drag. Returns none if the machine can't go there.
pub fn Grip.dragged_to(self, pointer: Point, shown: Machine) -> Machine? {
  match @held {
    :point(node) => edits.move(@machine, @pose, node, @place_under(pointer))
    :end(end, steps, reach) => end.slid_to(@place_under(pointer), shown, steps, slack: reach)
    :drawing => whole.shifted(@machine, pointer.x - @pressed.x, pointer.y - @pressed.y)
  }
}

// The crank's tip follows the pointer round, as well as in and out.
pub fn Grip.crank_angle(self, pointer: Point) -> Int? {
  if @held != :point(:crank) { return none }
  (hub, tip) = (@machine.pivots[0].point(), @place_under(pointer))
  (tip.y - hub.y).atan2(tip.x - hub.x).to_degrees().round().to_int_clamped(-180, 180).floor_mod(360)
}

fn Grip.place_under(self, pointer: Point) -> Point {
  Point { x: @place.x + pointer.x - @pressed.x, y: @place.y + pointer.y - @pressed.y }
}

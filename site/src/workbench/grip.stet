// What the pointer has hold of, and what dragging that does to the machine.
import /share/geometry { Point, distance }
import /share/machine { Machine, Node }
import /share/motion { Pose, place_of }
import ../drawing/linkage { loose_ends }
import ./edits
import ./whole

pub type Held = point(Node) | drawing

// `machine` and `pose` are as they were when the drag began, so its errors don't add up. `place` is
// where the held thing was then, and `pressed` is where the pointer was.
pub data Grip { held: Held, machine: Machine, pose: Pose, place: Point, pressed: Point }

// Takes hold of the nearest point within `reach`, or else of the pen's path.
pub fn grab(machine: Machine, pose: Pose, trace: [Point], pressed: Point, reach: F64) -> Grip? {
  var points =
    machine.nodes_before(pose.joints.size).map(node => (node, place_of(machine, pose, node)))
  if pose.joints.size < machine.joints.size {
    points.push((:joint(pose.joints.size), loose_ends(machine, pose).0))
  }

  if points.min_by(((_, it)) => distance(it, pressed).ordered_bits()) is some((node, place))
      and distance(place, pressed) <= reach {
    return Grip { held: :point(node), machine, pose, place, pressed }
  }

  if not trace.any(point => distance(point, pressed) <= reach * 0.6) { return none }
  Grip { held: :drawing, machine, pose, place: pressed, pressed }
}

// Returns none if the machine can't go there.
pub fn Grip.dragged_to(self, pointer: Point) -> Machine? {
  match @held {
    :point(node) => edits.move(@machine, @pose, node, @place_under(pointer))
    :drawing => whole.shifted(@machine, pointer.x - @pressed.x, pointer.y - @pressed.y)
  }
}

// The crank's tip follows the pointer round, as well as in and out.
pub fn Grip.crank_angle(self, pointer: Point) -> Int? {
  if @held != :point(:crank) { return none }
  (hub, tip) = (@machine.pivots[0].point(), @place_under(pointer))
  (tip.y - hub.y).atan2(tip.x - hub.x).to_degrees().round().to_int_clamped(-180, 180).floor_mod(360)
}

fn Grip.place_under(self, pointer: Point) -> Point {
  Point { x: @place.x + pointer.x - @pressed.x, y: @place.y + pointer.y - @pressed.y }
}

// Turns a machine's crank, a degree at a time. The page and the server both run this.
import ./geometry { Mm, Point, Spot, distance, nearest_between, to_float }
import ./machine { Bar, Joint, Machine, Node }
import ./triangle { are_apart_by, clearance, signed_area }

pub const full_turn = 360

// Where the moving points are at one angle of the crank.
pub data Pose { crank: Point, joints: List<Point> }

// What's wrong with the two points that a jammed joint hangs from.
pub type Cause = too_far_apart | too_close

// `pose` has the machine at that angle, as far as the joint before the one that jammed.
pub data Jam { angle: Int, joint: Size, cause: Cause, pose: Pose }

// There's a pose for each angle from 0 to 360, or else for each one before the jam.
pub data Run { poses: List<Pose>, jam: Jam? }

pub fn Jam.message(self) -> Text { "{Node.joint(@joint).label()} jams at {@angle}°" }

pub fn place_of(machine: Machine, pose: Pose, node: Node) -> Point {
  match node {
    :pivot(index) => machine.pivots[index].point()
    :crank => pose.crank
    :joint(index) => pose.joints[index]
  }
}

pub fn turn(machine: Machine) -> Run {
  // At every step, the bars keep their lengths and no joint is in its mirror position.
  claim every pose in result.poses { is_assembled(machine, pose, machine.joints.size) }

  // The crank either goes all the way round, or stops at the angle and the joint that are reported.
  claim if result.jam is some(jam) {
    jam.angle == result.poses.size
      and jam.angle <= 360
      and jam.joint < machine.joints.size
      and is_assembled(machine, jam.pose, jam.joint)
  } else {
    result.poses.size == 361
  }

  var poses = List<Pose>()
  for angle in 0..=full_turn {
    pose = assemble(machine, angle, poses.last())
    if pose.joints.size < machine.joints.size {
      joint = pose.joints.size
      cause = cause_of_jam(machine, pose, machine.joints[joint])
      return Run { poses, jam: Jam { angle, joint, cause, pose } }
    }

    poses.push(pose)
  }

  Run { poses, jam: none }
}

// The machine at one angle, whether or not its crank could get there. It may lack later joints.
pub fn set_up_at(machine: Machine, angle: Int) -> Pose { assemble(machine, angle, previous: none) }

// Places the joints in order, and stops at the first one that jams.
fn assemble(machine: Machine, angle: Int, previous: Pose?) -> Pose {
  claim result.joints.size <= machine.joints.size
  claim is_assembled(machine, result, result.joints.size)

  crank = triangle.on_circle(machine.pivots[0].point(), to_float(machine.crank), angle)
  var pose = Pose { crank, joints: [] }
  for index, joint in machine.joints {
    invariant is_assembled(machine, pose, index)

    if previous is some(before) and folds_between(machine, joint, before, pose) { return pose }
    place = hang(machine, pose, joint) else return pose
    pose.joints.push(place)
  }

  pose
}

fn anchors_of(machine: Machine, pose: Pose, joint: Joint) -> (Point, Point) {
  (place_of(machine, pose, joint.first.anchor), place_of(machine, pose, joint.second.anchor))
}

fn hang(machine: Machine, pose: Pose, joint: Joint) -> Point? {
  claim if result is some(place) { hangs_at(machine, pose, joint, place) }

  (a, b) = anchors_of(machine, pose, joint)
  (to_a, to_b) = (to_float(joint.first.length), to_float(joint.second.length))
  may_be_flat = machine.is_plate(joint)
  match joint.side {
    :left => triangle.apex(a, to_a, b, to_b, may_be_flat)
    :right => triangle.apex(b, to_b, a, to_a, may_be_flat)
  }
}

// Anchors can pass each other between two steps. "Left" then points the other way, so the joint
// would jump to its mirror position, though it's on the right side of them in both poses.
fn folds_between(machine: Machine, joint: Joint, before: Pose, after: Pose) -> Bool {
  if machine.is_plate(joint) { return false }
  origin = Point { x: 0.0, y: 0.0 }
  nearest = nearest_between(span_of(machine, before, joint), span_of(machine, after, joint), origin)
  folded = (extent_when_folded(joint.first) - extent_when_folded(joint.second)).abs()
  distance(origin, nearest) < max(folded, clearance)
}

// How far a bar reaches along the line through the anchors, when its joint is only just clear of
// it.
fn extent_when_folded(bar: Bar) -> F64 {
  length = to_float(bar.length)
  (length * length - clearance * clearance).sqrt()
}

// Where a joint's second anchor is, as seen from its first.
fn span_of(machine: Machine, pose: Pose, joint: Joint) -> Point {
  (a, b) = anchors_of(machine, pose, joint)
  Point { x: b.x - a.x, y: b.y - a.y }
}

fn cause_of_jam(machine: Machine, pose: Pose, joint: Joint) -> Cause {
  (a, b) = anchors_of(machine, pose, joint)
  longer = to_float(max(joint.first.length, joint.second.length))
  if distance(a, b) > longer { :too_far_apart } else { :too_close }
}

// From a jam's angle on, this is the pose that the machine is stuck in.
pub fn Run.pose_at(self, angle: Int) -> Pose {
  @poses.get(angle) else (@jam?.pose else panic("only a jam cuts a run short"))
}

// The line that the pen has drawn. It ends where it began, unless the machine jams.
pub fn Run.trace(self, machine: Machine) -> List<Point> {
  @poses.map(pose => place_of(machine, pose, machine.pen))
}

// ## What the claims mean

// The pose has the crank and the first `count` joints, each where its bars and its side say.
spec fn is_assembled(machine: Machine, pose: Pose, count: Int) -> Bool {
  pose.joints.size == count
    and count <= machine.joints.size
    and are_apart_by(entered_place(machine.pivots[0]), pose.crank, entered(machine.crank))
    and every index in 0..count {
      hangs_at(machine, pose, machine.joints[index], pose.joints[index])
    }
}

spec fn hangs_at(machine: Machine, pose: Pose, joint: Joint, place: Point) -> Bool {
  a = spot_of(machine, pose, joint.first.anchor) else return false
  b = spot_of(machine, pose, joint.second.anchor) else return false
  area = if joint.side is :left { signed_area(a, b, place) } else { signed_area(b, a, place) }
  are_apart_by(a, place, entered(joint.first.length))
    and are_apart_by(b, place, entered(joint.second.length))
    and area >= if machine.is_plate(joint) { -0.001 } else { 0.1 }
}

spec fn spot_of(machine: Machine, pose: Pose, node: Node) -> Point? {
  match node {
    :pivot(index) => entered_place(try machine.pivots.get(index))
    :crank => pose.crank
    :joint(index) => pose.joints.get(index)
  }
}

// The claims read the player's numbers for themselves, so a slip in the code's conversion shows.
spec fn entered(length: Mm) -> F64 { F64(length.units) / 10.0 }
spec fn entered_place(spot: Spot) -> Point { Point { x: entered(spot.x), y: entered(spot.y) } }

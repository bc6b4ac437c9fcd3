// Where a machine's points are at one angle of its crank, and which joint is stuck if any is.
import ./geometry { Point, distance, to_float }
import ./machine { Bar, Joint, Machine, Node }
import ./motion_spec {
  goes_as_far_as_it_can, hangs_at, is_assembled, is_jammed, is_stuck, room_for,
}
import ./triangle

pub type Degrees = F64 where 0.0 <= it <= 360.0

// Where the moving points are at one angle of the crank.
pub data Pose { angle: Degrees, crank: Point, joints: List<Point> }

// A joint jams if the two points that it hangs from are too far apart or too close. `too_sudden`
// isn't a jam: the joint moves so wildly that it can't be followed, and it may well get through.
pub type Cause = too_far_apart | too_close | too_sudden

pub fn place_of(machine: Machine, pose: Pose, node: Node) -> Point {
  match node {
    :pivot(index) => machine.pivots[index].point()
    :crank => pose.crank
    :joint(index) => pose.joints[index]
  }
}

// The machine at one angle, whether or not its crank could get there. It may lack later joints.
pub fn set_up_at(machine: Machine, angle: Int) -> Pose { assemble(machine, F64(angle)) }

// Places the joints in order, and stops at the first one that jams.
pub fn assemble(machine: Machine, angle: Degrees) -> Pose {
  claim result.joints.size <= machine.joints.size
  claim result.angle == angle and goes_as_far_as_it_can(machine, result)

  crank = triangle.on_circle(machine.pivots[0].point(), to_float(machine.crank), angle)
  var pose = Pose { angle, crank, joints: [] }
  for index, joint in machine.joints {
    invariant pose.angle == angle and is_assembled(machine, pose, index)

    place = hang(machine, pose, joint) else return pose
    pose.joints.push(place)
  }

  pose
}

// A joint is on the left for someone who looks from the first of these bars' anchors to the second.
fn bars_of(joint: Joint) -> (Bar, Bar) {
  match joint.side {
    :left => (joint.first, joint.second)
    :right => (joint.second, joint.first)
  }
}

fn gap_of(machine: Machine, pose: Pose, joint: Joint) -> F64 {
  (near, far) = bars_of(joint)
  distance(place_of(machine, pose, near.anchor), place_of(machine, pose, far.anchor))
}

// Where a joint goes, if the points that it hangs from are in this pose. It's none if it's jammed.
pub fn hang(machine: Machine, pose: Pose, joint: Joint) -> Point? {
  claim if result is some(place) { hangs_at(machine, pose, joint, place) }
  claim if result is none { is_jammed(machine, pose, joint) }

  (near, far) = bars_of(joint)
  (a, b) = (place_of(machine, pose, near.anchor), place_of(machine, pose, far.anchor))
  triangle.apex(a, to_float(near.length), b, to_float(far.length), machine.is_plate(joint))
}

pub fn cause_of_jam(machine: Machine, pose: Pose, joint: Joint) -> Cause {
  claim result is not :too_sudden
  claim if is_jammed(machine, pose, joint) { is_stuck(machine, pose, joint, result) }

  (near, far) = bars_of(joint)
  (gap, to_a, to_b) = (gap_of(machine, pose, joint), to_float(near.length), to_float(far.length))
  proof triangle.longer_bar_is_between_limits(gap, to_a, to_b, room_for(machine, joint))
  if gap > to_a and gap > to_b { :too_far_apart } else { :too_close }
}

pub fn halfway(from: Degrees, to: Degrees) -> Degrees {
  claim if from <= to { from <= result <= to }

  // The mean is never outside the two, but a proof assumes the worst of each rounding.
  min(max((from + to) / 2.0, from), to)
}

// What the claims about motion mean. These repeat the code on purpose, so none of them may call it.
import ./geometry { Mm, Point, Spot }
import ./machine { Joint, Machine, Node }
import ./poses { Cause, Pose }
import ./triangle {
  are_apart_by, gap_between, is_flat, is_too_narrow, is_too_wide, lies_toward, signed_area,
}

// The pose has the crank and the first `count` joints, each where its bars and its side say.
pub spec fn is_assembled(machine: Machine, pose: Pose, count: Int) -> Bool {
  pose.joints.size == count
    and count <= machine.joints.size
    and are_apart_by(entered_place(machine.pivots[0]), pose.crank, entered(machine.crank))
    and lies_toward(entered_place(machine.pivots[0]), pose.crank, pose.angle)
    and every index in 0..count {
      hangs_at(machine, pose, machine.joints[index], pose.joints[index])
    }
}

// The area is the gap times the joint's distance from the line, on the side that was chosen.
pub spec fn hangs_at(machine: Machine, pose: Pose, joint: Joint, place: Point) -> Bool {
  (a, to_a, b, to_b) = hold_of(machine, pose, joint) else return false
  least_area = if is_rigid(machine, joint) { -0.001 } else { max(0.1, 0.499 * gap_between(a, b)) }
  are_apart_by(a, place, to_a)
    and are_apart_by(b, place, to_b)
    and signed_area(a, b, place) >= least_area
}

// Each anchor's place and its bar's length, in the order that should have the joint on their left.
spec fn hold_of(machine: Machine, pose: Pose, joint: Joint) -> (Point, F64, Point, F64)? {
  a = try spot_of(machine, pose, joint.first.anchor)
  b = try spot_of(machine, pose, joint.second.anchor)
  (to_a, to_b) = (entered(joint.first.length), entered(joint.second.length))
  if joint.side is :left { (a, to_a, b, to_b) } else { (b, to_b, a, to_a) }
}

pub spec fn goes_as_far_as_it_can(machine: Machine, pose: Pose) -> Bool {
  is_assembled(machine, pose, pose.joints.size)
    and if machine.joints.get(pose.joints.size) is some(next) { is_jammed(machine, pose, next) }
}

pub spec fn is_jammed(machine: Machine, pose: Pose, joint: Joint) -> Bool {
  is_stuck(machine, pose, joint, :too_far_apart) or is_stuck(machine, pose, joint, :too_close)
}

pub spec fn is_stuck(machine: Machine, pose: Pose, joint: Joint, cause: Cause) -> Bool {
  (a, to_a, b, to_b) = hold_of(machine, pose, joint) else return false
  if is_rigid(machine, joint) and is_flat(gap_between(a, b), to_a, to_b) { return false }
  room = room_for(machine, joint)
  match cause {
    :too_far_apart => is_too_wide(gap_between(a, b), to_a, to_b, room)
    :too_close => is_too_narrow(gap_between(a, b), to_a, to_b, room)
    :too_sudden => false
  }
}

// How far a joint has to stay from the line through its anchors.
pub spec fn room_for(machine: Machine, joint: Joint) -> F64 {
  if is_rigid(machine, joint) { 0.0 } else { 0.5 }
}

// The joint's anchors are both on the board, or are the two ends of one of the machine's bars.
spec fn is_rigid(machine: Machine, joint: Joint) -> Bool {
  (joint.first.anchor is :pivot(_) and joint.second.anchor is :pivot(_))
    or spans(joint, :pivot(0), :crank)
    or any index, other in machine.joints {
      spans(joint, other.first.anchor, :joint(index))
        or spans(joint, other.second.anchor, :joint(index))
    }
}

spec fn spans(joint: Joint, a: Node, b: Node) -> Bool {
  (joint.first.anchor == a and joint.second.anchor == b)
    or (joint.first.anchor == b and joint.second.anchor == a)
}

// The poses are whole, and in order from one angle to the other.
pub spec fn lies_between(machine: Machine, poses: [Pose], from: F64, to: F64) -> Bool {
  every i, pose in poses {
    is_assembled(machine, pose, machine.joints.size)
      and from <= pose.angle <= to
      and (i == 0 or poses[i - 1].angle <= pose.angle)
  }
}

// A crank that starts at `start` gets to `a` no later than to `b`. It only gets to an angle that's
// below its start by going through 0°.
pub spec fn comes_no_later(a: F64, b: F64, start: Int) -> Bool {
  if (a < F64(start)) == (b < F64(start)) { a <= b } else { b < F64(start) }
}

pub spec fn are_in_order(poses: [Pose]) -> Bool {
  every later in 0..poses.size {
    every i in 0..later { poses[i].angle <= poses[later].angle }
  }
}

pub spec fn is_on_way(angle: F64, from: Int, to: Int) -> Bool {
  comes_no_later(angle, F64(to), from)
}

pub spec fn is_drawn_in(machine: Machine, poses: [Pose], place: Point) -> Bool {
  any pose in poses {
    identical(some(place), spot_of(machine, pose, machine.pen))
      and if machine.stroke is some(stroke) { is_on_way(pose.angle, stroke.from, stroke.to) }
  }
}

pub spec fn joins_pen_places(machine: Machine, poses: [Pose], line: [Point]) -> Bool {
  line.size == poses.size and every i, pose in poses {
    identical(some(line[i]), spot_of(machine, pose, machine.pen))
  }
}

spec fn spot_of(machine: Machine, pose: Pose, node: Node) -> Point? {
  match node {
    :pivot(index) => entered_place(try machine.pivots.get(index))
    :crank => pose.crank
    :joint(index) => pose.joints.get(index)
  }
}

// The claims read the player's numbers for themselves, so a slip in the code's conversion shows.
spec fn entered(length: Mm) -> F64 { F64(length.units) / 10.0 }
spec fn entered_place(spot: Spot) -> Point { Point { x: entered(spot.x), y: entered(spot.y) } }

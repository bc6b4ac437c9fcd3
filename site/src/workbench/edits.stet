// The changes that a player can make to a machine's parts. Each returns the changed machine.
import /share/geometry { Point, Spot, board_width, distance, leftward, to_mm }
import /share/machine { Bar, Joint, Length, Machine, Node, longest_bar, shortest_bar }
import /share/motion
import /share/poses { Pose, place_of }

// The nearest length that a bar may have.
pub fn bar_length(millimeters: F64) -> Length {
  to_mm(millimeters.clamp(shortest_bar, longest_bar))
}

pub fn with_pivot(machine: Machine, index: Size, spot: Spot) -> Machine {
  var pivots = copy machine.pivots
  pivots[index] = spot
  Machine { ..machine, pivots }
}

pub fn with_joint(machine: Machine, index: Size, joint: Joint) -> Machine {
  var joints = copy machine.joints
  joints[index] = joint
  Machine { ..machine, joints }
}

// ## Adding and removing

// The new pivot is beside the last one, toward the middle of the board.
pub fn add_pivot(machine: Machine) -> Machine {
  last = machine.pivots[machine.pivots.size - 1].point()
  shift = if last.x < F64(board_width) / 2.0 { 45.0 } else { -55.0 }
  beside = Point { x: last.x + shift, y: last.y }
  Machine { ..machine, pivots: machine.pivots + [beside.nearest_spot()] }
}

// The new joint takes the pen, and its bars are long enough to reach all the way round.
pub fn add_joint(machine: Machine) -> Machine {
  (first, second) = usual_anchors(machine)
  var widest = 40.0
  for pose in motion.turn(machine).poses {
    widest = max(widest, distance(place_of(machine, pose, first), place_of(machine, pose, second)))
  }

  length = bar_length((widest * 0.7).round())
  joint = Joint {
    first: Bar { anchor: first, length },
    second: Bar { anchor: second, length },
    side: :left,
  }

  Machine { ..machine, joints: machine.joints + [joint], pen: :joint(machine.joints.size) }
}

// A pivot that holds nothing was probably added for this joint. Otherwise it makes a plate.
fn usual_anchors(machine: Machine) -> (Node, Node) {
  newest_pivot = Node.pivot(machine.pivots.size - 1)
  last = machine.joints.last() else return (:crank, newest_pivot)
  newest_joint = Node.joint(machine.joints.size - 1)
  if why_needed(machine, newest_pivot) is none {
    (newest_joint, newest_pivot)
  } else {
    (last.first.anchor, newest_joint)
  }
}

// Says why a point can't be removed, or returns none if it can be.
pub fn why_needed(machine: Machine, node: Node) -> Text? {
  if node == :pivot(0) or node == :crank { return "The crank needs it." }
  index = try machine.joints.find_where(joint => joint.hangs_from(node))
  "{Node.joint(index).label()} hangs from it."
}

// The later points of its kind move up, and everything still hangs from what it did.
pub fn remove(machine: Machine, removed: Node) -> Machine {
  require why_needed(machine, removed) is none

  var pivots = copy machine.pivots, joints = copy machine.joints
  if removed is :pivot(index) { _ = pivots.remove(index) }
  if removed is :joint(index) { _ = joints.remove(index) }
  last: Node = if joints.is_empty() { :crank } else { :joint(joints.size - 1) }
  Machine {
    ..machine,
    pivots,
    joints: joints.map(joint => Joint {
      first: Bar { ..joint.first, anchor: renumbered(joint.first.anchor, removed) },
      second: Bar { ..joint.second, anchor: renumbered(joint.second.anchor, removed) },
      side: joint.side,
    }),
    pen: if machine.pen == removed { last } else { renumbered(machine.pen, removed) },
  }
}

fn renumbered(node: Node, removed: Node) -> Node {
  match (node, removed) {
    (:pivot(index), :pivot(gone)) if index > gone => :pivot(index - 1)
    (:joint(index), :joint(gone)) if index > gone => :joint(index - 1)
    else => node
  }
}

// ## Moving a point

// Changes the measurements so that, in this pose, `node` is as near to `place` as it can be.
pub fn move(machine: Machine, pose: Pose, node: Node, place: Point) -> Machine {
  match node {
    :pivot(index) => with_pivot(machine, index, place.nearest_spot())
    :crank => Machine { ..machine, crank: bar_length(distance(machine.pivots[0].point(), place)) }
    :joint(index) => {
      joint = machine.joints[index]
      with_joint(
        machine,
        index,
        joint_at(machine, pose, joint.first.anchor, joint.second.anchor, place),
      )
    }
  }
}

// Hangs a joint from other points. It stays where it is in this pose, unless it has jammed.
pub fn rehang(machine: Machine, pose: Pose, index: Size, first: Node, second: Node) -> Machine {
  if pose.joints.get(index) is some(place) {
    return with_joint(machine, index, joint_at(machine, pose, first, second, place))
  }

  was = machine.joints[index]
  with_joint(machine, index, Joint {
    first: Bar { ..was.first, anchor: first },
    second: Bar { ..was.second, anchor: second },
    side: was.side,
  })
}

fn joint_at(machine: Machine, pose: Pose, first: Node, second: Node, place: Point) -> Joint {
  (a, b) = (place_of(machine, pose, first), place_of(machine, pose, second))
  Joint {
    first: Bar { anchor: first, length: bar_length(distance(a, place)) },
    second: Bar { anchor: second, length: bar_length(distance(b, place)) },
    side: if leftward(a, b, place) >= 0.0 { :left } else { :right },
  }
}

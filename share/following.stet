// Follows the pen between two steps.
//
// A pen can whip round an arc within a degree, so a straight line between two steps may be one that
// it never draws. The line that's drawn has to be within 0.1 mm of the pen's real path.
import ./geometry
import ./geometry { distance }
import ./jam_search { first_in_doubt }
import ./machine { Machine }
import ./motion_spec { goes_as_far_as_it_can, is_assembled, lies_between }
import ./poses { Pose, assemble, halfway, place_of }

// This is counted apart from the search for jams, so that neither takes from the other.
pub const max_pen_halvings = 10_000

// How far the pen may stray from a straight line between two poses that it has been followed to.
const max_bend = 0.01

// Adds to `way` the poses that the pen's line needs between the last step and `after`. If it comes
// on a jam, or the halvings run out, it gives a pose that stops short of the joint that's at fault.
pub fn follow_pen(
  machine: Machine,
  poses: [Pose],
  after: Pose,
  edit way: List<Pose>,
  edit halvings: Int,
) -> Pose? {
  proved require if poses.last() is some(before) { before.angle <= after.angle }
  proved require is_assembled(machine, after, machine.joints.size)
  proved require way.is_empty(), halvings <= max_pen_halvings

  spec start = poses.last()?.angle else after.angle
  claim if result is some(pose) {
    is_assembled(machine, pose, pose.joints.size)
      and (halvings > max_pen_halvings or goes_as_far_as_it_can(machine, pose))
      and pose.joints.size < machine.joints.size
      and start <= pose.angle <= after.angle
  } else {
    halvings <= max_pen_halvings and lies_between(machine, way, start, after.angle)
  }

  // A degree of the longest crank's circle is only 0.012 mm from straight.
  :joint(pen) = machine.pen else return none
  var from = copy poses.last() else return none

  // Each stretch has the bend of the one that it's half of. A pen that swerves one way and then the
  // other can be dead on line in the middle, but not for both.
  first_bend = if poses.size >= 2 {
    bend_of(machine, poses[poses.size - 2], from, after)
  } else {
    F64.infinity()
  }

  var ahead: List<(Pose, F64)> = [(after, first_bend)]
  while ahead.pop() is some((to, wider_bend)) {
    invariant halvings <= max_pen_halvings and start <= from.angle <= after.angle
    invariant lies_between(machine, way, start, from.angle)
    invariant every i, it in ahead {
      is_assembled(machine, it.0, machine.joints.size)
        and from.angle <= it.0.angle <= after.angle
        and every j in 0..i { it.0.angle <= ahead[j].0.angle }
    }

    middle = assemble(machine, halfway(from.angle, to.angle))
    if middle.joints.size < machine.joints.size { return middle }
    bend = bend_of(machine, from, middle, to)

    // Halving a smooth stretch leaves a quarter of its bend.
    if max(bend, wider_bend / 4.0) <= max_bend
        and first_in_doubt(machine, pen + 1, from, middle, to) is none {
      if not ahead.is_empty() { way.push(to) }
      from = to
    } else {
      halvings += 1
      if halvings > max_pen_halvings { return Pose { ..middle, joints: copy middle.joints[..pen] } }
      ahead.push((to, bend))
      ahead.push((middle, bend))
    }
  }

  none
}

// How far the pen is, halfway through a stretch, from where a steady, straight move would have it.
fn bend_of(machine: Machine, from: Pose, middle: Pose, to: Pose) -> F64 {
  (start, end) = (place_of(machine, from, machine.pen), place_of(machine, to, machine.pen))
  distance(place_of(machine, middle, machine.pen), geometry.between(start, end, 0.5))
}

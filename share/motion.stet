// Turns a machine's crank, a degree at a time. The page and the server both run this.
//
// poses.stet places the points at each angle. Between two steps, jam_search.stet looks for a jam
// and following.stet follows the pen. pen_lines.stet then cuts the result into lines.
import ./following { follow_pen, max_pen_halvings }
import ./geometry { Point }
import ./jam_search { max_jam_halvings, step_to }
import ./machine { Machine }
import ./motion_spec { are_in_order, is_assembled, is_jammed, is_stuck }
import ./poses { Cause, Pose, cause_of_jam, place_of }

pub const full_turn = 360

// `pose` has the machine where it stopped, as far as the joint before the one that's named. That's
// at `angle`, or on the way there from the step before.
pub data Stop { angle: Int, joint: Size, cause: Cause, pose: Pose }

// There's a pose for each angle from 0 to 360, or else for each one before the stop. `followed` has
// those too, and as many between them as it takes to follow the pen.
pub data Run { poses: List<Pose>, followed: List<Pose>, stop: Stop?, halvings: Halvings }

// How many stretches between two steps were in doubt, when looking for a jam and for the pen.
pub data Halvings { for_jams: Int = 0, for_pen: Int = 0 }

pub fn Stop.message(self) -> Text {
  match @cause {
    :too_far_apart | :too_close => "J{@joint + 1} jams at {@angle}°"
    :too_sudden => "J{@joint + 1} moves too suddenly to follow at {@angle}°"
  }
}

pub fn turn(machine: Machine) -> Run {
  // At every step, the bars keep their lengths and no joint is in its mirror position.
  claim every pose in result.poses { is_assembled(machine, pose, machine.joints.size) }

  // The steps are the whole degrees, in order.
  claim every step, pose in result.poses { pose.angle == F64(step) }

  // The crank either goes all the way round, or stops at the angle and the joint that are reported.
  claim if result.stop is some(stop) {
    stop.angle == result.poses.size
      and stop.angle <= 360
      and max(F64(stop.angle) - 1.0, 0.0) <= stop.pose.angle <= F64(stop.angle)
      and stop.joint < machine.joints.size
      and is_assembled(machine, stop.pose, stop.joint)
  } else {
    result.poses.size == 361
  }

  // No machine is stopped for nothing. The joint really is stuck there, for the reason that's
  // given.
  claim if result.stop is some(stop) and stop.cause is not :too_sudden {
    is_stuck(machine, stop.pose, machine.joints[stop.joint], stop.cause)
  }

  // Whatever is called a jam is a real one, and the report has its joint and its angle.
  claim if result.stop is some(stop) {
    if is_jammed(machine, stop.pose, machine.joints[stop.joint]) and stop.cause is not :too_sudden {
      stop.message() == "J{stop.joint + 1} jams at {stop.angle}°"
    } else {
      stop.message() == "J{stop.joint + 1} moves too suddenly to follow at {stop.angle}°"
    }
  }

  // The search never gives up early, and a machine that it gives up on doesn't go round.
  claim (result.stop?.cause == :too_sudden)
    == (result.halvings.for_jams > 1_500 or result.halvings.for_pen > 10_000)

  // The pen is only followed to where the machine really goes, in order, and no step is left out.
  claim every pose in result.followed { is_assembled(machine, pose, machine.joints.size) }
  claim are_in_order(result.followed)
  claim every pose in result.poses { result.followed.any(it => it.angle == pose.angle) }

  var poses = List<Pose>(), followed = List<Pose>(), halvings = Halvings {}
  for angle in 0..=full_turn {
    invariant halvings.for_jams <= max_jam_halvings and halvings.for_pen <= max_pen_halvings
    invariant every it in followed { poses.last() is some(last) and it.angle <= last.angle }

    var pose = step_to(machine, poses, F64(angle), edit halvings.for_jams)
    var way = List<Pose>()
    if pose.joints.size == machine.joints.size
        and follow_pen(machine, poses, pose, edit way, edit halvings.for_pen) is some(short) {
      pose = short
    }

    if pose.joints.size < machine.joints.size {
      joint = pose.joints.size
      cause: Cause = if halvings.for_jams > max_jam_halvings
          or halvings.for_pen > max_pen_halvings {
        :too_sudden
      } else {
        cause_of_jam(machine, pose, machine.joints[joint])
      }

      return Run { poses, followed, stop: Stop { angle, joint, cause, pose }, halvings }
    }

    followed.append(way)
    followed.push(pose)
    poses.push(pose)
  }

  Run { poses, followed, stop: none, halvings }
}

// From a stop's angle on, this is the pose that the machine stopped in.
pub fn Run.pose_at(self, angle: Int) -> Pose {
  @poses.get(angle) else (@stop?.pose else panic("only a stop cuts a run short"))
}

// Where the pen is at each whole degree from 0 to 359, or at each before the stop. This is for
// looking up an angle. For a line to draw or score, see pen_lines.stet.
pub fn Run.pen_by_degree(self, machine: Machine) -> List<Point> {
  @poses[..min(@poses.size, full_turn)].map(pose => place_of(machine, pose, machine.pen))
}

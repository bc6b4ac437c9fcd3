// Cuts the pen's way into the lines that are scored and drawn.
//
// - `scored` is the one line that's measured against a target. The machine has to go round.
// - `drawn` is the same for a picture, and `lifted` is the rest of the way. They take any machine.
// - `whole_way` is everywhere that the pen goes, up or down.
import ./geometry { Point }
import ./machine { Machine }
import ./motion { Run, full_turn }
import ./motion_spec { are_in_order, comes_no_later, is_drawn_in, is_on_way, joins_pen_places }
import ./paths
import ./poses { Pose, place_of }

// The line that the pen draws while it's down. Nothing joins the ends of a stroke.
pub fn scored(run: Run, machine: Machine) -> List<Point> {
  // A stop can leave a stroke in two pieces, which `drawn` keeps apart.
  require run.stop is none or machine.stroke is none

  // The corners are all the pen's places from the stroke's start to its end, in order.
  claim if machine.stroke is some(stroke) {
    joins_pen_places(machine, passed(run.poses, stroke.from, stroke.to), result)
      or joins_pen_places(machine, passed(run.followed, stroke.from, stroke.to), result)
  } else {
    joins_pen_places(machine, run.poses, result) or joins_pen_places(machine, run.followed, result)
  }

  // Nobody is scored on a place that their pen only passes while it's up.
  claim every corner in result {
    is_drawn_in(machine, run.poses, corner) or is_drawn_in(machine, run.followed, corner)
  }

  stroke = machine.stroke else return whole_way(run, machine)
  line_between(run, machine, stroke.from, stroke.to)
}

pub fn drawn(run: Run, machine: Machine) -> List<List<Point>> {
  stroke = machine.stroke else return [whole_way(run, machine)]
  pieces_around_stop(run, machine, stroke.from, stroke.to)
}

pub fn lifted(run: Run, machine: Machine) -> List<List<Point>> {
  stroke = machine.stroke else return []
  pieces_around_stop(run, machine, stroke.to, stroke.from)
}

// It ends where it began, unless the machine stops.
pub fn whole_way(run: Run, machine: Machine) -> List<Point> {
  steps_or_followed(machine, run.poses, run.followed)
}

// A machine that stops never comes round to 0° again, so a line that would pass it is in two.
fn pieces_around_stop(run: Run, machine: Machine, from: Int, to: Int) -> List<List<Point>> {
  if from < to or run.stop is none { return [line_between(run, machine, from, to)] }
  [line_between(run, machine, 0, to), line_between(run, machine, from, full_turn)]
}

fn line_between(run: Run, machine: Machine, from: Int, to: Int) -> List<Point> {
  steps_or_followed(machine, passed(run.poses, from, to), passed(run.followed, from, to))
}

// The poses that the crank passes on its way from one angle to another, in that order.
fn passed(poses: [Pose], from: Int, to: Int) -> List<Pose> {
  require 0 <= from <= 360, 0 <= to <= 360

  claim every pose in result {
    poses.any(it => identical(it, pose)) and is_on_way(pose.angle, from, to)
  }

  claim every pose in poses {
    if is_on_way(pose.angle, from, to) { result.any(it => identical(it, pose)) }
  }

  // The line never goes back, as it would if something joined its ends.
  claim if are_in_order(poses) {
    every i in 1..result.size { comes_no_later(result[i - 1].angle, result[i].angle, from) }
  }

  if from <= to { return poses.filter(it => F64(from) <= it.angle <= F64(to)) }
  poses.filter(it => F64(from) <= it.angle) + poses.filter(it => it.angle <= F64(to))
}

fn steps_or_followed(machine: Machine, poses: [Pose], followed: [Pose]) -> List<Point> {
  claim joins_pen_places(machine, poses, result) or joins_pen_places(machine, followed, result)

  steps = poses.map(pose => place_of(machine, pose, machine.pen))
  path = followed.map(pose => place_of(machine, pose, machine.pen))

  // The steps alone will do if they make the same drawing. More corners would move the miss a
  // little, and entries that were judged by their steps have saved theirs.
  if paths.are_close(steps, path) { steps } else { path }
}

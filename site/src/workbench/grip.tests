import random
import /share/geometry { between }
import /share/machine { compass, four_bar }
import /share/motion
import /share/samples

// From the closest zoom on a large screen to the furthest on a phone, in millimeters.
const reaches = [0.1, 0.4, 3.0, 30.0, 300.0]

// The places where something other than the path may be held. A stuck joint is drawn at its bar's
// end.
fn handles(machine: Machine, pose: Pose, run: Run) -> List<Point> {
  var places = machine.pivots.map(it => it.point()) + [pose.crank] + pose.joints
  if pose.joints.size < machine.joints.size { places.push(loose_ends(machine, pose).0) }
  places + ends_of(machine, run.pen_by_degree(machine)).map(it => it.1)
}

test "a press anywhere on the path holds the machine, unless a point or an end is in reach" (
  seed: Int,
  has_stroke: Bool,
) {
  var rng = random.new(seed)
  whole = samples.tight_machine(edit rng)
  machine = if has_stroke { samples.with_any_stroke(edit rng, whole) } else { whole }
  run = motion.turn(machine)
  pose = run.pose_at(rng.below(360))
  for line in pen_lines.drawn(run, machine) + pen_lines.lifted(run, machine) {
    if line.is_empty() { continue }
    for reach in reaches {
      i = rng.below(line.size)
      pressed = between(line[i], line[min(i + 1, line.size - 1)], rng.float())
      is_clear = handles(machine, pose, run).all(it => distance(it, pressed) > reach)
      expect grab(machine, pose, run, pressed, reach) is some(grip)
        and (grip.held is :drawing) == is_clear
    }
  }
}

test "a press that's out of reach of the path holds nothing" (degrees: u8, is_inside: Bool) {
  (machine, angle) = (compass(300), (F64(degrees) + 50.5).to_radians())
  run = motion.turn(machine)
  for reach in reaches[..4] {
    radius = if is_inside { 300.0 - reach } else { 300.0 + reach }
    pressed = Point { x: 200.0 + radius * angle.cos(), y: 150.0 + radius * angle.sin() }
    expect grab(machine, run.pose_at(0), run, pressed, reach) is none
  }
}

test "nothing joins the two ends of a path that stops" {
  machine = four_bar(30, 60, 60, 100)
  run = motion.turn(machine)
  way = pen_lines.whole_way(run, machine)
  pressed = between(way[0], way[way.size - 1], 0.5)
  expect grab(machine, run.pose_at(0), run, pressed, 0.4) is none
}

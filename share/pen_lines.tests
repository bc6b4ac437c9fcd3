import random
import ./geometry
import ./geometry { distance }
import ./machine { compass, four_bar, near_miss, stroked }
import ./model
import ./motion { is_at, stop_of, turn }
import ./samples

fn check_line(machine: Machine) {
  run = turn(machine)
  expect run.stop?.cause != :too_sudden
  if run.poses.size < 2 { return }
  path = model.pen_way(machine, 0, run.poses.size - 1)

  // The page rounds each corner to a hundredth, which can take up the rest of 0.1 mm.
  expect model.are_within(scored(run, machine), path, 0.092)
}

test "the line is where the pen goes, and leaves none of that out" (seed: u64) {
  var rng = random.new(seed)
  check_line(samples.tight_machine(edit rng))
}

test "the line is where the pen goes, however it whips round" (seed: u64) {
  var rng = random.new(seed)
  check_line(samples.whipping_machine(edit rng, 1.0 + 358.0 * rng.float()))
}

// ## A stroke

test "a stroke runs counterclockwise, through 0° if need be, and has both its ends" {
  machine = stroked(compass(50), 300, 60)
  trace = scored(turn(machine), machine)
  expect is_at(trace[0], 225.0, 106.699) and is_at(trace[60], 250.0, 150.0)
  expect is_at(trace.last() else never, 225.0, 193.301) and trace.all(it => it.x > 224.999)
}

test "a stroke of one degree follows the pen round an arc" {
  machine = stroked(near_miss(), 0, 1)
  trace = scored(turn(machine), machine)
  expect distance(trace[0], trace.last() else never) > 170.0
  for i in 1..trace.size {
    place = geometry.between(trace[i - 1], trace[i], 0.5)
    expect 104.9 <= distance(place, machine.pivots[1].point()) <= 105.1
  }
}

test "the line of a stroke is all that the pen draws while it's down, and nothing else" (
  seed: u64,
) {
  var rng = random.new(seed)
  degrees = 1.0 + 358.0 * rng.float()
  whole = if rng.chance(0.5) {
    samples.tight_machine(edit rng)
  } else {
    samples.whipping_machine(edit rng, degrees)
  }

  machine = samples.with_any_stroke(edit rng, whole, degrees.to_int_clamped())
  run = turn(machine)
  expect stop_of(machine) == stop_of(whole)
  if run.stop is not none { return }
  expect model.are_within(scored(run, machine), model.pen_path(machine), 0.092)
}

test "a stop leaves a gap in a stroke that passes 0°, and nothing joins the pieces" {
  machine = stroked(four_bar(30, 60, 60, 100), 100, 20)
  (run, steps) =
    (turn(machine), List.filled_by(126, angle => model.last_place(machine, F64(angle))))
  [early, late] = drawn(run, machine) else never
  expect model.are_within(early, steps[..21], 0.05)
    and model.are_within(late, model.pen_way(machine, 100, 125), 0.092)
  [lifted] = lifted(run, machine) else never
  expect model.are_within(lifted, steps[20..101], 0.05)
}

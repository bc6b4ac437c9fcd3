import random
import ./geometry { Spot }
import ./machine { compass, fitted_lambda, four_bar, joint, lambda, near_miss, stroked }
import ./model
import ./pen_lines
import ./samples
import ./target { false_edge, ready_made_line, square, upright }

fn line(from_x: F64, to_x: F64, y: F64) -> List<Point> {
  [Point { x: from_x, y }, Point { x: to_x, y }]
}

const bottom_edge = Target { corners: square.corners[..2], is_loop: false }

test "a drawing that follows the target misses by nothing, whichever way it goes" {
  expect miss_of(gaps(square.path(), square)) == 0
  expect miss_of(gaps(square.path().reversed(), square)) == 0
}

test "a line that runs 3 mm beside the target misses by 3" {
  expect miss_of(gaps(line(150.0, 250.0, 103.0), bottom_edge)) == 3
}

test "leaving out part of the target costs as much as overshooting it" {
  // On one path, half of the points are on the other, and the rest average 25 or 50 from its end.
  expect miss_of(gaps(line(150.0, 200.0, 100.0), bottom_edge)) == 6.25
  expect miss_of(gaps(line(150.0, 350.0, 100.0), bottom_edge)) == 12.5
}

test "a pen gains nothing by dawdling" {
  dawdling = List.filled(300, Point { x: 150.0, y: 100.0 }) + line(150.0, 350.0, 100.0)
  expect miss_of(gaps(dawdling, bottom_edge)) == 12.5
}

test "a circle inside a square misses by what calculus says" {
  // From the square it's 25 (sqrt 2 + asinh 1) - 50 = 7.39, and from the circle it's
  // 50 - 100 sqrt 2 / pi = 4.98.
  expect judge(compass(50), square) == some(6.19)
}

test "a pen that never moves is judged as a dot" {
  // The dot is on the target's left end, so the target is 50 from it on average.
  machine = Machine {
    pivots: [Spot { x: 120, y: 60 }, Spot { x: 180, y: 60 }],
    crank: 10,
    joints: [joint(:pivot(0), 50, :pivot(1), 50)],
    pen: :joint(0),
  }

  expect judge(machine, bottom_edge) == some(25)
}

expect judge(four_bar(60, 50, 50, 80), square) is none
expect score_of(6.19, 5, 0.25) == 7.44

// Entries save their misses, so these can't change without being unfair to earlier ones. A separate
// program worked them out.
test "lopsided drawings miss a zigzag by what they always have" {
  zigzag = Target {
    corners: [
      Spot { x: 100, y: 250 },
      Spot { x: 140, y: 290 },
      Spot { x: 190, y: 240 },
      Spot { x: 270, y: 285 },
    ],
    is_loop: false,
  }

  (closed, rocker) = (Target { ..zigzag, is_loop: true }, four_bar(20, 60, 80, 100, :right))
  expect judge(lambda(), zigzag) == some(11.28) and judge(lambda(), closed) == some(9.18)
  expect judge(rocker, zigzag) == some(201.77) and judge(rocker, closed) == some(202.39)
}

test "a machine whose pen keeps close to the lines between its steps misses by what it always has" {
  expect judge(fitted_lambda(), ready_made_line) == some(5.5)
}

test "only the stroke is scored, and it matters which way round it runs" {
  expect judge(stroked(fitted_lambda(), 90, 270), ready_made_line) == some(0.15)
  expect judge(stroked(fitted_lambda(), 270, 90), ready_made_line) == some(18.89)
  expect judge(stroked(compass(50), 300, 60), upright) == some(8.02)
  expect judge(stroked(compass(50), 60, 300), upright) == some(51.97)
}

test "a stroke isn't scored as a straight line between its ends" {
  machine = stroked(near_miss(), 0, 1)
  expect judge(machine, false_edge) is some(miss) and 28.72 <= miss <= 28.92
  expect miss_of(gaps(model.whole_degrees(machine), false_edge)) == 0.13
}

// ## On random machines and targets

// Whether `miss` is `exact`, to the nearest hundredth.
pub fn is_rounded_from(miss: Score, exact: F64) -> Bool {
  (F64(miss.units) / 100.0 - exact).abs() <= 0.00501
}

test "the judge agrees with a plain model" (seed: u64) {
  var rng = random.new(seed)
  machine = if rng.chance(0.8) {
    samples.tight_machine(edit rng)
  } else {
    samples.whipping_machine(edit rng, 1.0 + 358.0 * rng.float())
  }

  target = samples.any_target(edit rng)
  check_judge(machine, target)
  check_judge(samples.with_any_stroke(edit rng, machine), target)
}

fn check_judge(machine: Machine, target: Target) {
  miss = judge(machine, target) else return
  trace = pen_lines.scored(motion.turn(machine), machine)
  exact = model.miss(trace, target)
  expect is_rounded_from(miss, exact)

  // A slip that's far under a hundredth would still tip a close ranking now and then.
  expect (gaps(trace, target).sum(it => model.gap(it.from, it.to)) / 400.0 - exact).abs() < 1e-9

  // The model does its own drawing too. If the steps are close to it, they alone give the miss.
  (steps, path) = (model.whole_degrees(machine), model.pen_path(machine))
  if model.are_within(steps, path, 0.05) {
    expect is_rounded_from(miss, model.miss(steps, target))
  } else {
    expect (F64(miss.units) / 100.0 - model.miss(path, target)).abs() <= 0.1
  }
}

test "a drawing that's the target moved a little misses by no more than it was moved" (seed: u64) {
  var rng = random.new(seed)
  target = samples.any_target(edit rng)
  (dx, dy) = (rng.normal(), rng.normal())
  moved = target.path().map(it => Point { x: it.x + dx, y: it.y + dy })
  expect F64(miss_of(gaps(moved, target)).units) / 100.0 <= dx.hypot(dy) + 0.005
}

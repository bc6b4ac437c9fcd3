import random
import /share/geometry { Spot }
import /share/machine { compass, fitted_lambda, four_bar, stroked }
import /share/model
import /share/samples
import /share/target { ready_made_line, upright }

fn open(corners: List<Spot>) -> Target { Target { corners, is_loop: false } }

test "trimming takes the better of the two strokes, whichever way the target runs" {
  (machine, target, from, to) =
    each((fitted_lambda(), ready_made_line, 90, 270), (compass(50), upright, 315, 45))
  expect trimmed(machine, target) == stroked(machine, from, to)
  expect trimmed(stroked(machine, 1, 2), open(target.corners.reversed()))
    == stroked(machine, from, to)
}

expect judge(stroked(compass(50), 315, 45), upright) == some(6.19)

test "every angle ties for an end that's at the middle of a circle, and the lowest is taken" {
  spoke = open([Spot { x: 200, y: 150 }, Spot { x: 200, y: 200 }])
  expect trimmed(stroked(compass(50), 260, 280), spoke) == stroked(compass(50), 0, 90)
}

test "of two strokes with the same miss, the one that starts lower is taken" {
  diameter = open([Spot { x: 200, y: 100 }, Spot { x: 200, y: 200 }])
  expect trimmed(stroked(compass(50), 0, 1), diameter) == stroked(compass(50), 90, 270)
}

test "a machine isn't trimmed if it stops, if the angles are equal or if it would do no better" {
  expect trimmed(stroked(four_bar(30, 60, 60, 100), 0, 90), ready_made_line) fails :stops
  expect trimmed(
    compass(50),
    open([Spot { x: 200, y: 210 }, Spot { x: 200, y: 290 }]),
  ) fails :same_angle(90)
  expect trimmed(stroked(fitted_lambda(), 90, 270), ready_made_line) fails :no_better(_, _)

  // A shorter stroke than the one that trimming finds can do better.
  expect trimmed(stroked(compass(50), 320, 40), upright) fails e
    and e.reason() == "From 315° to 45° it misses by 6.19, which is no better."
}

// This is written from NOTES.md, and finds the pen by the plain model.
fn plainly_trimmed(machine: Machine, target: Target) -> Machine? {
  present = try judge(machine, target)
  steps = model.whole_degrees(Machine { ..machine, stroke: none })
  [a, b] = [0, target.corners.size - 1].map(index => {
    end = model.point_at(target.corners[index])
    var best = 0
    for angle in 1..360 {
      if model.gap(steps[angle], end) < model.gap(steps[best], end) - 1e-9 { best = angle }
    }

    best
  }) else never

  if a == b { return none }
  choices = [stroked(machine, a, b), stroked(machine, b, a)]
  best =
    try choices.min_by(it => ((judge(it, target) else never).units, it.stroke?.from else never))
  if (try judge(best, target)) < present { best } else { none }
}

test "trimming agrees with a plain model" (seed: u64) {
  var rng = random.new(seed)
  var machine = samples.tight_machine(edit rng)
  if rng.chance(0.5) { machine = samples.with_any_stroke(edit rng, machine) }
  target = open(samples.any_target(edit rng).corners)
  expect (some(trimmed(machine, target)) catch _ { none }) == plainly_trimmed(machine, target)
}

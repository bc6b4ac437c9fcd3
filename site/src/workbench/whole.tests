import random
import /share/geometry { Mm, distance, leftward }
import /share/machine { compass, Node, joint, lambda, stroked }
import /share/model
import /share/poses { set_up_at }
import /share/samples
import ./starter { four_bar }

test "enlarging scales every bar, and the gap between the pivots" {
  larger = apply(lambda(), :enlarge) else never
  expect larger.crank == 42 and larger.joints.map(it => it.first.length) == [105, 210]
  expect larger.joints.map(it => it.second.length) == [105, 105]
  expect larger.pivots[1].x - larger.pivots[0].x == 84
}

test "the guide's straight-line machine still goes round when it's enlarged" {
  machine = Machine {
    pivots: [Spot { x: 100, y: 100 }, Spot { x: 150, y: 100 }],
    crank: 25,
    joints: [joint(:crank, 62.5, :pivot(1), 62.5), joint(:crank, 125, :joint(0), 62.5)],
    pen: :joint(1),
  }

  expect motion.turn(apply(machine, :enlarge) else never).stop is none
}

// Each joint makes a flat plate with any earlier bar, so the whole machine is one straight arm.
fn straight_arm(seed: u64) -> Machine {
  var rng = random.new(seed)
  var machine = compass(Mm.units(100 + rng.below(500)))
  var bars: List<(Node, Node, Mm)> = [(:pivot(0), :crank, machine.crank)]
  for index in 0..4 {
    (one, other, base) = rng.choice(bars) else never
    (a, b) = if rng.chance(0.5) { (one, other) } else { (other, one) }
    to_a = Mm.units(100 + rng.below(500))
    to_b = if rng.chance(0.5) { base + to_a } else { Mm.units((base - to_a).units.abs()) }
    if to_b < 5 { break }
    machine.joints.push(joint(a, to_a, b, to_b))
    bars.extend([(a, Node.joint(index), to_a), (b, Node.joint(index), to_b)])
  }

  machine
}

test "a straight arm stays straight, and in proportion, whatever is done to it" (
  seed: u64,
  change: Change,
) {
  machine = straight_arm(seed)
  changed = apply(machine, change) else return
  expect motion.turn(changed).stop is none
  (was, now) = (set_up_at(machine, 0), set_up_at(changed, 0))
  for index, place in now.joints {
    hub = changed.pivots[0].point()
    expect leftward(hub, now.crank, place).abs() < 1e-6
    reach = distance(machine.pivots[0].point(), was.joints[index])
    expect (distance(hub, place) - reach * change.scale).abs() < 0.3
  }
}

test "turning left lifts the pivot that's on the right" {
  turned = apply(lambda(), :turn_left) else never
  expect (to_float(turned.pivots[1].y - turned.pivots[0].y) - 6.97).abs() <= 0.1
  expect turned.joints == lambda().joints
}

test "mirroring swaps the pivots' places and the joints' sides" {
  // The lambda's drawing is symmetric about P2.
  flipped = apply(lambda(), :mirror) else never
  expect flipped.pivots == [Spot { x: 260, y: 100 }, Spot { x: 180, y: 100 }]
  expect flipped.joints.all(it => it.side is :right)
}

test "no change moves the drawing's middle far" (change: Change) {
  changed = apply(four_bar, change) else never
  expect distance(frame_of_drawing(changed).center, frame_of_drawing(four_bar).center) < 1.5
}

test "a change works about the middle of the stroke, and moves its angles to suit" {
  machine = stroked(compass(50), 0, 90)
  flipped = apply(machine, :mirror) else never
  expect flipped == Machine { ..stroked(machine, 90, 180), pivots: [Spot { x: 250, y: 150 }] }
  expect apply(flipped, :mirror) == machine
  expect apply(machine, :turn_right)?.stroke == Stroke { from: 355, to: 85 }
  expect apply(machine, :enlarge)
    == Machine { ..machine, crank: 52.5, pivots: [Spot { x: 198.8, y: 148.8 }] }
}

test "with the pen down all the way round, a lone crank stays where it is" (change: Change) {
  changed = apply(compass(50), change) else never
  expect changed == Machine { ..compass(50), crank: changed.crank }
}

test "the same piece of the curve is drawn after any change" (seed: u64, change: Change) {
  var rng = random.new(seed)
  machine = samples.with_any_stroke(edit rng, four_bar)
  (was, now) =
    (model.whole_degrees(machine), model.whole_degrees(apply(machine, change) else never))
  middle = Frame.around(was).center
  wanted = if change is :mirror {
    was.reversed().map(it => Point { x: 2.0 * middle.x - it.x, y: it.y })
  } else {
    was.map(it => swung(it, middle, F64(change.degrees), change.scale))
  }

  // Each measurement has been rounded to a tenth.
  expect now.size == wanted.size and now.size.all_below(i => distance(now[i], wanted[i]) < 0.4)
}

test "a change that would break a limit isn't made" {
  expect shifted(lambda(), 220.0, -100.0)?.pivots == [Spot { x: 320, y: 0 }, Spot { x: 400, y: 0 }]
  expect shifted(lambda(), 220.1, 0.0) is none
  expect apply(compass(300), :enlarge) is none and apply(compass(2), :shrink) is none
}

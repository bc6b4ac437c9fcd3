import random
import ./machine { Side, compass, four_bar, joint, lambda }

fn is_at(point: Point, x: F64, y: F64) -> Bool { distance(point, Point { x, y }) < 0.001 }

fn jam_of(machine: Machine) -> (Text, Cause)? {
  jam = try turn(machine).jam
  (jam.message(), jam.cause)
}

test "a lone crank draws a circle, counterclockwise" {
  trace = turn(compass(50)).trace(compass(50))
  expect is_at(trace[0], 250.0, 150.0) and is_at(trace[90], 200.0, 200.0)
  expect trace.size == 361 and is_at(trace[360], 250.0, 150.0)
}

test "a joint's side picks one of its two places" {
  // At 0° the crank's tip is at (120, 100), and the triangle's sides are 60, 80 and 100.
  expect is_at(turn(four_bar(20, 60, 80, 120, :left)).poses[0].joints[0], 156.0, 148.0)
  expect is_at(turn(four_bar(20, 60, 80, 120, :right)).poses[0].joints[0], 156.0, 52.0)
}

test "Chebyshev's lambda draws a straight line for half a turn" {
  trace = turn(lambda()).trace(lambda())
  expect is_at(trace[90], 260.0, 260.0) and is_at(trace[180], 180.0, 260.0)
  expect trace[90..271].all(point => 259.99 < point.y < 260.4)
}

test "a joint jams when its bars are pulled straight" {
  // The anchors are 100 apart at 90°, as a triangle of 60, 80 and 100 shows.
  expect jam_of(four_bar(60, 50, 50, 80)) == some(("J1 jams at 90°", :too_far_apart))
  expect jam_of(four_bar(20, 30, 30, 200)) == some(("J1 jams at 0°", :too_far_apart))
}

test "a joint jams when its bars fold flat" {
  // The second pivot is above the first. The anchors are within 50 once sin(angle) > 11/14.
  var machine = four_bar(30, 120, 70, 80)
  machine.pivots[1] = Spot { x: 100, y: 170 }
  expect jam_of(machine) == some(("J1 jams at 52°", :too_close))
}

test "the jam names the joint that's stuck, and not an earlier one" {
  var machine = four_bar(60, 100, 100, 80)
  machine.joints.push(joint(:crank, 50, :pivot(1), 50))
  expect jam_of(machine) == some(("J2 jams at 90°", :too_far_apart))
}

test "bars that only just line up are a jam, since the joint could go either way" {
  expect jam_of(four_bar(20, 60, 60, 100)) == some(("J1 jams at 179°", :too_far_apart))
  expect jam_of(four_bar(20, 60, 60.1, 100)) is none
}

test "anchors that pass each other between two steps are a jam, and not a flip" {
  // The crank's tip passes over P2 at 53.5°, and is 0.8 mm from it at both 53° and 54°.
  var machine = four_bar(100, 120, 120, 80)
  machine.pivots[1] = Spot { x: 159.5, y: 180.4 }
  expect jam_of(machine) == some(("J1 jams at 54°", :too_close))
}

test "bars that fold flat and open again between two steps are a jam" {
  // The model below found this one. J4 is over 1 mm from its anchors' line at 121° and at 122°.
  machine = Machine {
    pivots: [Spot { x: 200, y: 150 }, Spot { x: 187.2, y: 81.1 }],
    crank: 6.6,
    joints: [
      joint(:crank, 134.5, :pivot(1), 94.7, :right),
      joint(:pivot(1), 83.8, :joint(0), 66.7, :right),
      joint(:pivot(1), 89.4, :pivot(0), 86.3),
      joint(:joint(1), 87.6, :joint(2), 82, :right),
    ],
    pen: :joint(3),
  }

  expect jam_of(machine) == some(("J4 jams at 122°", :too_close))
}

// ## Against a plain model
// The model finds a joint by angles, and knows nothing of sides. It takes far smaller steps, and
// follows whichever of the two places is nearer to where the joint just was, as a real one would.

const substeps = 20

fn both_places(a: Point, to_a: F64, b: Point, to_b: F64) -> List<Point> {
  base = (b.x - a.x).hypot(b.y - a.y)
  cosine = (base * base + to_a * to_a - to_b * to_b) / (2.0 * base * to_a)
  if not (cosine.abs() <= 1.0 + 1e-9) { return [] }
  (heading, opening) = ((b.y - a.y).atan2(b.x - a.x), cosine.clamp(-1.0, 1.0).acos())
  [heading + opening, heading - opening].map(it => Point {
    x: a.x + to_a * it.cos(),
    y: a.y + to_a * it.sin(),
  })
}

fn follow(machine: Machine, from: Pose, degrees: F64) -> Pose? {
  (hub, radius, radians) =
    (machine.pivots[0].point(), to_float(machine.crank), degrees.to_radians())
  var pose = Pose {
    crank: Point { x: hub.x + radius * radians.cos(), y: hub.y + radius * radians.sin() },
    joints: [],
  }

  for index, it in machine.joints {
    (a, b) = anchors_of(machine, pose, it)
    places = both_places(a, to_float(it.first.length), b, to_float(it.second.length))
    pose.joints.push(try places.min_by(place => distance(place, from.joints[index]).ordered_bits()))
  }

  pose
}

// Each joint's bars are about long enough to reach where it starts, so many of these go round.
fn random_machine(seed: u64) -> Machine {
  var rng = random.new(seed)
  var machine = compass(Mm.units(50 + rng.below(500)))
  for _ in 0..2 {
    machine.pivots.push(Spot {
      x: Mm.units(1000 + rng.below(2000)),
      y: Mm.units(500 + rng.below(2000)),
    })
  }

  for _ in 0..=rng.below(4) {
    var nodes = machine.nodes()
    rng.shuffle(edit nodes)
    side: Side = if rng.below(2) == 0 { :left } else { :right }
    machine.joints.push(
      joint(
        nodes[0],
        Mm.units(600 + rng.below(900)),
        nodes[1],
        Mm.units(600 + rng.below(900)),
        side,
      )
    )
  }

  machine
}

test "a machine moves as a real one would, and no jam or flip hides between two steps" (seed: u64) {
  machine = random_machine(seed)
  poses = turn(machine).poses
  for angle in 1..max(1, poses.size) {
    var pose = copy poses[angle - 1]
    for step in 1..=substeps {
      pose = follow(machine, pose, F64(angle - 1) + F64(step) / F64(substeps))
        else panic("it jams before {angle}°")
    }

    for index, place in pose.joints { expect distance(place, poses[angle].joints[index]) < 0.001 }
  }
}

test "a jam is only reported if the joint's bars are about to line up, or can't meet" (seed: u64) {
  machine = random_machine(seed)
  jam = turn(machine).jam else return
  stuck = machine.joints[jam.joint]
  (a, b) = anchors_of(machine, jam.pose, stuck)
  (to_a, to_b) = (to_float(stuck.first.length), to_float(stuck.second.length))
  match jam.cause {
    :too_far_apart => expect distance(a, b) > to_a + to_b - 0.01
    :too_close => expect distance(a, b) < (to_a - to_b).abs() + 2.0
  }
}

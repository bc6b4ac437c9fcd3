import random
import ./geometry
import ./geometry { Mm, Spot, distance, to_float }
import ./machine { Joint, Side, compass, four_bar, joint, lambda, stroked, whip }
import ./model
import ./pen_lines
import ./poses { set_up_at }
import ./samples

pub fn is_at(point: Point, x: F64, y: F64) -> Bool { distance(point, Point { x, y }) < 0.001 }

pub fn stop_of(machine: Machine) -> (Text, Cause)? {
  stop = try turn(machine).stop
  (stop.message(), stop.cause)
}

test "a lone crank draws a circle, counterclockwise" {
  trace = pen_lines.scored(turn(compass(50)), compass(50))
  expect is_at(trace[0], 250.0, 150.0) and is_at(trace[90], 200.0, 200.0)
  expect trace.size == 361 and is_at(trace[360], 250.0, 150.0)
}

test "a joint's side picks one of its two places" {
  // At 0° the crank's tip is at (120, 100), and the triangle's sides are 60, 80 and 100.
  expect is_at(turn(four_bar(20, 60, 80, 120, :left)).poses[0].joints[0], 156.0, 148.0)
  expect is_at(turn(four_bar(20, 60, 80, 120, :right)).poses[0].joints[0], 156.0, 52.0)
}

test "Chebyshev's lambda draws a straight line for half a turn" {
  trace = pen_lines.scored(turn(lambda()), lambda())
  expect is_at(trace[90], 260.0, 260.0) and is_at(trace[180], 180.0, 260.0)
  expect trace[90..271].all(point => 259.99 < point.y < 260.4)
}

test "flat plates don't make the pen shake" {
  // All of this turns as one piece. J3 and J5 hang from points 1 mm apart, which magnifies errors.
  machine = Machine {
    ..compass(2),
    joints: [
      joint(:pivot(0), 200, :crank, 198),
      joint(:pivot(0), 199, :crank, 197),
      joint(:joint(1), 200, :joint(0), 200),
      joint(:pivot(0), 281.7, :joint(0), 199),
      joint(:joint(2), 300, :joint(3), 300),
    ],
    pen: :joint(4),
  }

  trace = pen_lines.scored(turn(machine), machine)
  strides = List.filled_by(360, step => distance(trace[step], trace[step + 1]))
  expect (strides.max() else never) - (strides.min() else never) < 1e-4
}

test "a joint jams when its bars are pulled straight" {
  // The anchors are 100 apart at 90°, as a triangle of 60, 80 and 100 shows.
  expect stop_of(four_bar(60, 50, 50, 80)) == some(("J1 jams at 90°", :too_far_apart))
  expect stop_of(four_bar(20, 30, 30, 200)) == some(("J1 jams at 0°", :too_far_apart))
}

test "a joint jams when its bars fold flat" {
  // The second pivot is above the first. The anchors are within 50 once sin(angle) > 11/14.
  var machine = four_bar(30, 120, 70, 80)
  machine.pivots[1] = Spot { x: 100, y: 170 }
  expect stop_of(machine) == some(("J1 jams at 52°", :too_close))
}

test "the jam names the joint that's stuck, and not an earlier one" {
  var machine = four_bar(60, 100, 100, 80)
  machine.joints.push(joint(:crank, 50, :pivot(1), 50))
  expect stop_of(machine) == some(("J2 jams at 90°", :too_far_apart))
}

test "bars that only just line up are a jam, since the joint could go either way" {
  expect stop_of(four_bar(20, 60, 60, 100)) == some(("J1 jams at 179°", :too_far_apart))
  expect stop_of(four_bar(20, 60, 60.1, 100)) is none
}

test "anchors that pass each other between two steps are a jam, and not a flip" {
  // The crank's tip passes over P2 at 53.5°, and is 0.8 mm from it at both 53° and 54°.
  var machine = four_bar(100, 120, 120, 80)
  machine.pivots[1] = Spot { x: 159.5, y: 180.4 }
  expect stop_of(machine) == some(("J1 jams at 54°", :too_close))
}

test "bars that fold flat and open again between two steps are a jam" {
  // The model below found this one. J4 is over 1 mm from its anchors' line at 121° and at 122°.
  machine = Machine {
    pivots: [Spot { x: 200, y: 150 }, Spot { x: 187.2, y: 81.1 }],
    crank: 6.6,
    joints: [
      joint(:crank, 134.5, :pivot(1), 94.7, :right),
      joint(:pivot(1), 83.8, :joint(0), 66.7, :right),
      joint(:pivot(1), 89.4, :pivot(0), 86.3),
      joint(:joint(1), 87.6, :joint(2), 82, :right),
    ],
    pen: :joint(3),
  }

  expect stop_of(machine) == some(("J4 jams at 122°", :too_close))
}

test "bars that are pulled straight only between two steps are a jam" {
  // The pivots are 250.0007 apart, so at 202.5° the bars can't reach. At 202° and 203° they can.
  var machine = four_bar(150, 200, 200, 80)
  machine.pivots[1] = Spot { x: 331, y: 195.6 }
  expect set_up_at(machine, each(202, 203)).joints.size == 1
  expect stop_of(machine) == some(("J1 jams at 203°", :too_far_apart))
}

test "anchors that pass each other were too close, however far apart they are at the next step" {
  // The crank's tip passes over P2 at 0.2°, and is 4.2 mm from it at 1°.
  var machine = four_bar(300, 3, 3, 80)
  machine.pivots[1] = Spot { x: 400, y: 101 }
  expect stop_of(machine) == some(("J1 jams at 1°", :too_close))
}

test "a near miss doesn't hide a jam that comes just after it" {
  // J5 is all but stuck at 179.375°, and can't fold far enough for a fortieth of a degree after
  // that.
  machine = Machine {
    pivots: [Spot { x: 201.5, y: 245.8 }, Spot { x: 66.6, y: 170.4 }],
    crank: 101.7,
    joints: [
      joint(:crank, 212.6, :pivot(1), 159.9, :right),
      joint(:pivot(0), 189.8, :crank, 88.1),
      joint(:joint(1), 42.1, :crank, 130.2),
      joint(:joint(1), 133.9, :joint(2), 106.6),
      joint(:joint(0), 207.7, :joint(3), 212.6, :right),
    ],
    pen: :joint(4),
  }

  expect stop_of(machine) == some(("J5 jams at 180°", :too_close))
}

test "a jam is found while an earlier joint whips round" {
  // The crank's tip just misses P2, so J1 swings half a turn, and passes 1.9 mm from P3 on the way.
  machine = Machine {
    pivots: [Spot { x: 44.1, y: 244.7 }, Spot { x: 86.4, y: 93.6 }, Spot { x: 130.5, y: 246.6 }],
    crank: 157.6,
    joints: [
      joint(:crank, 157.3, :pivot(1), 157.3, :right),
      joint(:joint(0), 161.3, :pivot(2), 158.5),
    ],
    pen: :joint(1),
  }

  expect stop_of(machine) == some(("J2 jams at 287°", :too_close))
}

test "a jam is found even if it takes hundreds of looks" {
  var machine = whip(5)
  expect stop_of(machine) is none
  machine.joints.push(joint(:joint(4), 280.4, :pivot(3), 253.1))
  expect stop_of(machine) == some(("J6 jams at 141°", :too_close))
}

test "a machine that can't be followed isn't said to go round" {
  expect turn(whip(8)).stop is none
  expect stop_of(whip(9)) == some(("J9 moves too suddenly to follow at 141°", :too_sudden))
}

// ## Against a plain model
// The model finds a joint by angles, and knows nothing of sides. It takes far smaller steps, and
// follows whichever of the two places is nearer to where the joint just was, as a real one would.

const substeps = 20

fn both_places(a: Point, to_a: F64, b: Point, to_b: F64) -> List<Point> {
  base = (b.x - a.x).hypot(b.y - a.y)
  cosine = (base * base + to_a * to_a - to_b * to_b) / (2.0 * base * to_a)
  if not (cosine.abs() <= 1.0 + 1e-9) { return [] }
  (heading, opening) = ((b.y - a.y).atan2(b.x - a.x), cosine.clamp(-1.0, 1.0).acos())
  [heading + opening, heading - opening].map(it => Point {
    x: a.x + to_a * it.cos(),
    y: a.y + to_a * it.sin(),
  })
}

fn anchors_of(machine: Machine, pose: Pose, joint: Joint) -> (Point, Point) {
  (place_of(machine, pose, joint.first.anchor), place_of(machine, pose, joint.second.anchor))
}

fn follow(machine: Machine, from: Pose, degrees: F64) -> Pose? {
  (hub, radius, radians) =
    (machine.pivots[0].point(), to_float(machine.crank), degrees.to_radians())
  var pose = Pose {
    angle: degrees,
    crank: Point { x: hub.x + radius * radians.cos(), y: hub.y + radius * radians.sin() },
    joints: [],
  }

  for index, it in machine.joints {
    (a, b) = anchors_of(machine, pose, it)
    places = both_places(a, to_float(it.first.length), b, to_float(it.second.length))
    pose.joints.push(try places.min_by(place => distance(place, from.joints[index]).ordered_bits()))
  }

  pose
}

// Each joint's bars are about long enough to reach where it starts, so many of these go round.
fn random_machine(seed: u64) -> Machine {
  var rng = random.new(seed)
  var machine = compass(Mm.units(50 + rng.below(500)))
  for _ in 0..2 {
    machine.pivots.push(Spot {
      x: Mm.units(1000 + rng.below(2000)),
      y: Mm.units(500 + rng.below(2000)),
    })
  }

  for _ in 0..=rng.below(4) {
    var nodes = machine.nodes()
    rng.shuffle(edit nodes)
    side: Side = if rng.below(2) == 0 { :left } else { :right }
    machine.joints.push(
      joint(
        nodes[0],
        Mm.units(600 + rng.below(900)),
        nodes[1],
        Mm.units(600 + rng.below(900)),
        side,
      )
    )
  }

  machine
}

test "a machine moves as a real one would, and no jam or flip hides between two steps" (seed: u64) {
  machine = random_machine(seed)
  poses = turn(machine).poses
  for angle in 1..max(1, poses.size) {
    var pose = copy poses[angle - 1]
    for step in 1..=substeps {
      pose = follow(machine, pose, F64(angle - 1) + F64(step) / F64(substeps))
        else panic("it jams before {angle}°")
    }

    for index, place in pose.joints { expect distance(place, poses[angle].joints[index]) < 0.001 }
  }
}

test "a jam is only reported if the joint's bars are about to line up, or can't meet" (seed: u64) {
  machine = random_machine(seed)
  stop = turn(machine).stop else return
  stuck = machine.joints[stop.joint]
  (a, b) = anchors_of(machine, stop.pose, stuck)
  (to_a, to_b) = (to_float(stuck.first.length), to_float(stuck.second.length))
  match stop.cause {
    :too_far_apart => expect distance(a, b) > to_a + to_b - 0.01
    :too_close => expect distance(a, b) < (to_a - to_b).abs() + 2.0
    :too_sudden => panic("the search gave up on an ordinary machine")
  }
}

// ## On machines that only just go round
// The model's clearance is a little under or over 0.5 mm, so that rounding doesn't decide a test.

test "no jam is passed over, however little of a degree it lasts" (seed: u64) {
  var rng = random.new(seed)
  for _ in 0..10 {
    machine = samples.tight_machine(edit rng)
    steps = turn(machine).poses.size
    expect steps == 0 or model.first_jam(machine, last: steps - 1, clearance: 0.49) is none
  }
}

test "a joint is stuck where it's said to be, and for the reason that's given" (seed: u64) {
  var rng = random.new(seed)
  for _ in 0..20 {
    machine = samples.tight_machine(edit rng)
    stop = turn(machine).stop else continue
    expect F64(stop.angle - 1) < stop.pose.angle <= F64(stop.angle)
    (stuck, places) =
      (machine.joints[stop.joint], model.places_at(machine, stop.pose.angle, clearance: 0.49))
    expect model.hung(machine, places, stuck, clearance: 0.51) is none
    gap = model.gap_for(machine, places, stuck.first.anchor, stuck.second.anchor)
    (to_a, to_b) = (model.mm(stuck.first.length), model.mm(stuck.second.length))
    match stop.cause {
      :too_far_apart => expect gap > to_a + to_b - 0.14
      :too_close => expect gap < max((to_a - to_b).abs() + 0.07, 0.51)
      :too_sudden => panic("the search gave up on an ordinary machine")
    }
  }
}

test "the random machines include the largest, flat plates, and real jams of every kind" {
  var rng = random.new(1), machines = List<Machine>()
  for _ in 0..300 { machines.push(samples.tight_machine(edit rng)) }
  expect machines.any(it => it.joints.size == 12 and it.pivots.size == 6 and it.crank > 200)
  expect machines.any(machine => turn(machine).stop is none and has_flat_plate(machine))
  jams = machines.filter_map(machine => turn(machine).stop)
  for cause in [Cause.too_far_apart, :too_close] {
    expect jams.any(stop => stop.cause == cause and stop.pose.angle == F64(stop.angle))
    expect jams.any(stop => stop.cause == cause and stop.pose.angle < F64(stop.angle))
  }
}

fn has_flat_plate(machine: Machine) -> Bool {
  pose = set_up_at(machine, 0)
  pose.joints.size.any_below(index => {
    (a, b) = anchors_of(machine, pose, machine.joints[index])
    geometry.leftward(a, b, pose.joints[index]).abs() < 0.01
  })
}

// ## On machines that whip round

test "a joint is caught wherever it passes a trap, however fast it's going" (seed: u64) {
  var rng = random.new(seed)
  degrees = 1.0 + 358.0 * rng.float()
  (machine, step) = (samples.whipping_machine(edit rng, degrees), degrees.ceil())
  if model.first_jam(machine, last: 360, clearance: 0.51) is not none { return }
  expect turn(machine).stop is none

  // The trap's bars can't fold to less than 1 mm, and its pivot is right on the pen's way.
  for place in model.track(machine, step - 1.0, step) {
    var trapped = copy machine
    trapped.pivots.push(place.spot() else continue)
    trapped.joints.push(joint(machine.pen, 300, :pivot(machine.pivots.size), 299))
    expect turn(trapped).stop is some(stop) and F64(stop.angle) <= step
  }
}

// ## Following the pen

test "a pen that takes too much work to follow is too sudden, though nothing jams" {
  expect stop_of(Machine { ..whip(4), pen: :joint(3) }) is none

  // Near 180.9°, J5 magnifies rounding errors until they hide where it goes.
  expect stop_of(Machine { ..whip(5), pen: :joint(4) })
    == some(("J5 moves too suddenly to follow at 181°", :too_sudden))
}

test "a calm pen is drawn by its steps, however the joints before it whip round" {
  var machine = whip(8)
  machine.joints.push(joint(:pivot(0), 100, :crank, 100))
  machine.pen = :joint(8)
  expect turn(machine).stop is none and pen_lines.scored(turn(machine), machine).size == 361
}

test "a jam or a sudden move stops a machine while its pen is up" {
  expect stop_of(stroked(four_bar(30, 60, 60, 100), 0, 90))
    == some(("J1 jams at 126°", :too_far_apart))
  expect stop_of(stroked(Machine { ..whip(5), pen: :joint(4) }, 0, 90))
    == some(("J5 moves too suddenly to follow at 181°", :too_sudden))
}

import /share/machine { compass, four_bar, joint, lambda, stroked }

fn pose_at(machine: Machine, angle: Int) -> Pose { copy motion.turn(machine).poses[angle] }

test "a pivot and two joints make a crank into a four-bar linkage that goes round" {
  machine = add_joint(add_joint(add_pivot(compass(25))))
  expect machine.pivots[1] == Spot { x: 145, y: 150 }
  expect machine.joints == [joint(:crank, 56, :pivot(1), 56), joint(:crank, 39, :joint(0), 39)]
  expect machine.pen == :joint(1) and motion.turn(machine).stop is none
}

test "a point that something hangs from can't be removed" {
  expect why_needed(lambda(), :pivot(0)) == "The crank needs it."
  expect why_needed(lambda(), :pivot(1)) == "J1 hangs from it."
  expect why_needed(lambda(), :joint(0)) == "J2 hangs from it."
  expect why_needed(lambda(), :joint(1)) is none
}

test "removing a point renumbers the later ones" {
  padded = Machine {
    pivots: [lambda().pivots[0], Spot { x: 5, y: 5 }, lambda().pivots[1]],
    crank: 40,
    joints: [
      joint(:pivot(0), 30, :crank, 30),
      joint(:crank, 100, :pivot(2), 100),
      joint(:crank, 200, :joint(1), 100),
    ],
    pen: :joint(2),
  }

  expect remove(remove(padded, :pivot(1)), :joint(0)) == lambda()
}

test "adding and removing points leaves the stroke as it was" {
  machine = stroked(lambda(), 90, 270)
  expect remove(remove(add_pivot(add_joint(machine)), :pivot(2)), :joint(2)) == machine
}

test "a removed joint leaves the pen to the last one, or else to the crank" {
  expect remove(lambda(), :joint(1)).pen == :joint(0)
  expect remove(four_bar(40, 100, 100, 80), :joint(0)).pen == :crank
}

test "a joint that's moved gets the lengths and the side that put it there" {
  machine = four_bar(20, 90, 90, 120)
  moved = move(machine, pose_at(machine, 0), :joint(0), Point { x: 156.0, y: 52.0 })
  expect moved == four_bar(20, 60, 80, 120, :right)
}

test "a pivot stays on the board, and a bar within its limits" {
  (machine, far) = (lambda(), Point { x: -50.0, y: 900.0 })
  pose = pose_at(machine, 0)
  expect move(machine, pose, :pivot(1), far).pivots[1] == Spot { x: 0, y: 300 }
  expect move(machine, pose, :crank, far).crank == 300
  expect move(machine, pose, :crank, machine.pivots[0].point()).crank == 2
}

test "a joint that's hung from other points stays where it was" {
  // At 180°, the pen is at (180, 260), which is 160 above P2.
  rehung = rehang(lambda(), pose_at(lambda(), 180), 1, :pivot(1), :crank)
  expect rehung.joints[1] == joint(:pivot(1), 160, :crank, 200, :right)
}

type Step = add_pivot | add_joint | remove(u8) | move(u8, i16, i16) | rehang(u8, u8, u8)

// A Machine's `where` panics if any of these leaves one that makes no sense.
test "any series of edits leaves a machine" (steps: List<Step>) {
  var machine = lambda()
  for step in steps {
    (run, nodes) = (motion.turn(machine), machine.nodes())
    pose = run.stop?.pose else run.poses[0]
    match step {
      :add_pivot if machine.pivots.size < 6 => machine = add_pivot(machine)
      :add_joint if machine.joints.size < 12 => machine = add_joint(machine)
      :remove(n) if why_needed(machine, nodes[Int(n) % nodes.size]) is none =>
        machine = remove(machine, nodes[Int(n) % nodes.size])
      :move(n, x, y) => {
        drawn = machine.nodes_before(min(pose.joints.size + 1, machine.joints.size))
        machine = move(machine, pose, drawn[Int(n) % drawn.size], Point { x: F64(x), y: F64(y) })
      }
      :rehang(n, a, b) if not machine.joints.is_empty() => {
        index = Int(n) % machine.joints.size
        earlier = machine.nodes_before(index)
        (first, second) = (earlier[Int(a) % earlier.size], earlier[Int(b) % earlier.size])
        if first != second { machine = rehang(machine, pose, index, first, second) }
      }
      else => {}
    }
  }
}

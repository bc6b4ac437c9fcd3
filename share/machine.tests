// The machines here are shared by the other tests.

pub fn joint(
  first: Node,
  to_first: Length,
  second: Node,
  to_second: Length,
  side: Side = :left,
) -> Joint {
  Joint {
    first: Bar { anchor: first, length: to_first },
    second: Bar { anchor: second, length: to_second },
    side,
  }
}

pub fn stroked(machine: Machine, from: Angle, to: Angle) -> Machine {
  Machine { ..machine, stroke: Stroke { from, to } }
}

// A lone crank, which draws a circle about the middle of the board.
pub fn compass(radius: Length) -> Machine {
  Machine { pivots: [Spot { x: 200, y: 150 }], crank: radius, joints: [], pen: :crank }
}

// A crank at (100, 100), and a joint that hangs from its tip and from a pivot `ground` to the
// right.
pub fn four_bar(
  crank: Length,
  coupler: Length,
  rocker: Length,
  ground: Mm,
  side: Side = :left,
) -> Machine {
  Machine {
    pivots: [Spot { x: 100, y: 100 }, Spot { x: ground + 100, y: 100 }],
    crank,
    joints: [joint(:crank, coupler, :pivot(1), rocker, side)],
    pen: :joint(0),
  }
}

// Chebyshev's lambda. Its pen is in line with the crank's tip and J1, and draws a nearly straight
// line 160 mm above the pivots.
pub fn lambda() -> Machine {
  var machine = four_bar(40, 100, 100, 80)
  machine.joints.push(joint(:crank, 200, :joint(0), 100))
  machine.pen = :joint(1)
  machine
}

// A smaller lambda, whose straight half lies along the ready-made line.
pub fn fitted_lambda() -> Machine {
  Machine {
    pivots: [Spot { x: 140, y: 60 }, Spot { x: 200, y: 60 }],
    crank: 30,
    joints: [joint(:crank, 75, :pivot(1), 75), joint(:crank, 150, :joint(0), 75)],
    pen: :joint(1),
  }
}

// The crank's tip just misses P2, so J1 swings nearly half a turn about it between 0° and 1°.
pub fn near_miss() -> Machine {
  Machine {
    pivots: [Spot { x: 100, y: 150 }, Spot { x: 200.6, y: 150.9 }],
    crank: 100,
    joints: [joint(:crank, 105, :pivot(1), 105)],
    pen: :joint(0),
  }
}

// Each joint's anchors pass so close that it whips round, faster than the joint before. None of
// them jams, but at 140.07° the ninth moves too fast for a float to tell one angle from the next.
pub fn whip(joint_count: Size) -> Machine {
  joints = [
    joint(:crank, 169, :pivot(1), 169, :right),
    joint(:joint(0), 215, :pivot(2), 215, :right),
    joint(:joint(1), 268, :pivot(3), 268),
    joint(:joint(2), 270, :pivot(4), 270),
    joint(:joint(3), 270, :pivot(5), 270, :right),
    joint(:joint(4), 260, :joint(1), 260, :right),
    joint(:joint(5), 268, :pivot(4), 268, :right),
    joint(:joint(5), 269, :pivot(3), 269),
    joint(:joint(7), 298, :joint(6), 298),
  ]

  Machine {
    pivots: [
      Spot { x: 328.4, y: 181.4 },
      Spot { x: 248, y: 180.2 },
      Spot { x: 101, y: 264.8 },
      Spot { x: 314.4, y: 282.5 },
      Spot { x: 96.9, y: 124.2 },
      Spot { x: 353.4, y: 42 },
    ],
    crank: 79.8,
    joints: copy joints[..joint_count],
    pen: :crank,
  }
}

test "the crank is one bar, and each joint adds two" {
  expect compass(50).bar_count() == 1 and lambda().bar_count() == 5
}

test "the pen is down at both ends of its stroke, and 360° is 0°" {
  angles = [0.0, 0.5, 60.0, 60.5, 299.5, 300.0, 359.5, 360.0]
  expect angles.all(it => compass(50).is_pen_down_at(it))
  (from, to, expected) = each(
    (300, 60, "0 0.5 60 300 359.5 360"),
    (60, 300, "60 60.5 299.5 300"),
    (0, 60, "0 0.5 60 360"),
    (300, 0, "0 300 359.5 360"),
  )
  machine = stroked(compass(50), from, to)
  expect angles.filter(it => machine.is_pen_down_at(it))
    == expected.words().list().map(it => it.to_float() else never)
}

test "points are named in order" {
  expect lambda().nodes().map(node => node.label()) == ["P1", "P2", "C", "J1", "J2"]
  expect lambda().nodes_before(1).map(node => node.label()) == ["P1", "P2", "C", "J1"]
}

test "a joint is a plate only if its anchors can't move apart" {
  machine = lambda()
  expect machine.is_plate(joint(:pivot(0), 50, :pivot(1), 50))
  expect machine.is_plate(joint(:crank, 50, :pivot(0), 50))
  expect machine.is_plate(joint(:pivot(1), 50, :joint(0), 50))
  expect machine.is_plate(joint(:joint(1), 50, :crank, 50))
  expect not machine.is_plate(joint(:crank, 50, :pivot(1), 50))
  expect not machine.is_plate(joint(:joint(0), 50, :pivot(0), 50))
  expect not machine.is_plate(joint(:joint(1), 50, :pivot(1), 50))
}

test "a joint can't hang from itself, a later joint or a missing pivot" {
  expect hang_in_order(lambda().joints, 2)
  anchor = each(Node.joint(0), Node.joint(1), Node.pivot(2))
  expect not hang_in_order([joint(:crank, 50, anchor, 50), joint(:crank, 50, :pivot(0), 50)], 2)
  expect not hang_in_order([joint(anchor, 50, :crank, 50)], 2)
}

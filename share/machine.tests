// The machines here are shared by the other tests.

pub fn joint(
  first: Node,
  to_first: Length,
  second: Node,
  to_second: Length,
  side: Side = :left,
) -> Joint {
  Joint {
    first: Bar { anchor: first, length: to_first },
    second: Bar { anchor: second, length: to_second },
    side,
  }
}

// A lone crank, which draws a circle about the middle of the board.
pub fn compass(radius: Length) -> Machine {
  Machine { pivots: [Spot { x: 200, y: 150 }], crank: radius, joints: [], pen: :crank }
}

// A crank at (100, 100), and a joint that hangs from its tip and from a pivot `ground` to the
// right.
pub fn four_bar(
  crank: Length,
  coupler: Length,
  rocker: Length,
  ground: Mm,
  side: Side = :left,
) -> Machine {
  Machine {
    pivots: [Spot { x: 100, y: 100 }, Spot { x: ground + 100, y: 100 }],
    crank,
    joints: [joint(:crank, coupler, :pivot(1), rocker, side)],
    pen: :joint(0),
  }
}

// Chebyshev's lambda. Its pen is in line with the crank's tip and J1, and draws a nearly straight
// line 160 mm above the pivots.
pub fn lambda() -> Machine {
  var machine = four_bar(40, 100, 100, 80)
  machine.joints.push(joint(:crank, 200, :joint(0), 100))
  machine.pen = :joint(1)
  machine
}

test "the crank is one bar, and each joint adds two" {
  expect compass(50).bar_count() == 1 and lambda().bar_count() == 5
}

test "points are named in order" {
  expect lambda().nodes().map(node => node.label()) == ["P1", "P2", "C", "J1", "J2"]
  expect lambda().nodes_before(1).map(node => node.label()) == ["P1", "P2", "C", "J1"]
}

test "a joint is a plate only if its anchors can't move apart" {
  machine = lambda()
  expect machine.is_plate(joint(:pivot(0), 50, :pivot(1), 50))
  expect machine.is_plate(joint(:crank, 50, :pivot(0), 50))
  expect machine.is_plate(joint(:pivot(1), 50, :joint(0), 50))
  expect machine.is_plate(joint(:joint(1), 50, :crank, 50))
  expect not machine.is_plate(joint(:crank, 50, :pivot(1), 50))
  expect not machine.is_plate(joint(:joint(0), 50, :pivot(0), 50))
  expect not machine.is_plate(joint(:joint(1), 50, :pivot(1), 50))
}

test "a joint can't hang from itself, a later joint or a missing pivot" {
  expect hang_in_order(lambda().joints, 2)
  anchor = each(Node.joint(0), Node.joint(1), Node.pivot(2))
  expect not hang_in_order([joint(:crank, 50, anchor, 50), joint(:crank, 50, :pivot(0), 50)], 2)
  expect not hang_in_order([joint(anchor, 50, :crank, 50)], 2)
}

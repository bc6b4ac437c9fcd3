// The targets here are shared by the other tests.

// A square of 100 mm, in the middle of the board.
pub const square = Target {
  corners: [
    Spot { x: 150, y: 100 },
    Spot { x: 250, y: 100 },
    Spot { x: 250, y: 200 },
    Spot { x: 150, y: 200 },
  ],
  is_loop: true,
}

pub const ready_made_line = Target {
  corners: [Spot { x: 140, y: 180 }, Spot { x: 260, y: 180 }],
  is_loop: false,
}

// The right side of the square, which `compass(50)` touches at 0°.
pub const upright = Target { corners: square.corners[1..3], is_loop: false }

// The straight edge that `near_miss` seems to draw between 0° and 1°, and doesn't.
pub const false_edge = Target {
  corners: [Spot { x: 113, y: 209 }, Spot { x: 285, y: 213 }],
  is_loop: false,
}

test "only a loop's path goes back to its first corner" {
  expect square.path().size == 5 and square.path()[4] == square.path()[0]
  expect Target { ..square, is_loop: false }.path().size == 4
}

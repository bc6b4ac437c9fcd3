import ./geometry { Spot }
import ./machine { compass, four_bar, joint }
import ./target { square }

fn line(from_x: F64, to_x: F64, y: F64) -> List<Point> {
  [Point { x: from_x, y }, Point { x: to_x, y }]
}

const bottom_edge = Target { corners: square.corners[..2], is_loop: false }

test "a drawing that follows the target misses by nothing, whichever way it goes" {
  expect miss_of(gaps(square.path(), square)) == 0
  expect miss_of(gaps(square.path().reversed(), square)) == 0
}

test "a line that runs 3 mm beside the target misses by 3" {
  expect miss_of(gaps(line(150.0, 250.0, 103.0), bottom_edge)) == 3
}

test "leaving out part of the target costs as much as overshooting it" {
  // On one path, half of the points are on the other, and the rest average 25 or 50 from its end.
  expect miss_of(gaps(line(150.0, 200.0, 100.0), bottom_edge)) == 6.25
  expect miss_of(gaps(line(150.0, 350.0, 100.0), bottom_edge)) == 12.5
}

test "a pen gains nothing by dawdling" {
  dawdling = List.filled(300, Point { x: 150.0, y: 100.0 }) + line(150.0, 350.0, 100.0)
  expect miss_of(gaps(dawdling, bottom_edge)) == 12.5
}

test "a circle inside a square misses by what calculus says" {
  // From the square it's 25 (sqrt 2 + asinh 1) - 50 = 7.39, and from the circle it's
  // 50 - 100 sqrt 2 / pi = 4.98.
  expect judge(compass(50), square) == some(6.19)
}

test "a pen that never moves is judged as a dot" {
  // The dot is on the target's left end, so the target is 50 from it on average.
  machine = Machine {
    pivots: [Spot { x: 120, y: 60 }, Spot { x: 180, y: 60 }],
    crank: 10,
    joints: [joint(:pivot(0), 50, :pivot(1), 50)],
    pen: :joint(0),
  }

  expect judge(machine, bottom_edge) == some(25)
}

expect judge(four_bar(60, 50, 50, 80), square) is none
expect score_of(6.19, 5, 0.25) == 7.44

import /share/machine { near_miss }
import /share/motion
import /share/target { ready_made_line }

const board = Frame { center: Point { x: 200.0, y: 150.0 }, width: 440.0 }

test "a frame fits a wide set of points, or a tall one, with a margin" {
  corner = Point { x: 100.0, y: 100.0 }
  expect Frame.around([corner, Point { x: 180.0, y: 110.0 }]).view_box()
    == "90.00 -142.50 100.00 75.00"
  expect Frame.around([Point { x: 90.0, y: 160.0 }, corner]).view_box()
    == "45.00 -167.50 100.00 75.00"
  expect Frame.around([corner]).width == 25.0
}

test "pixels count from the top left, and the board from the bottom left" {
  expect board.point_at(0.0, 0.0, 880.0) == Point { x: -20.0, y: 315.0 }
  expect board.point_at(440.0, 630.0, 880.0) == Point { x: 200.0, y: 0.0 }
}

test "what's under a pinch stays under it" {
  pinched = board.after(Motion { x: 100.0, y: 60.0, dx: 20.0, dy: -10.0, scale: 2.0 }, 880.0)
  expect pinched.width == 220.0
  expect pinched.point_at(100.0, 60.0, 880.0) == board.point_at(80.0, 70.0, 880.0)
}

test "a machine's frame shows the arc that its pen whips round between two steps" {
  run = motion.turn(near_miss())
  frame = Frame.fitting(near_miss(), run, ready_made_line)
  for place in pen_lines.scored(run, near_miss()) {
    expect (place.x - frame.center.x).abs() <= frame.width / 2.5 + 1e-9
    expect (place.y - frame.center.y).abs() <= frame.height() / 2.5 + 1e-9
  }
}

import /share/geometry { distance }
import /share/motion
import /share/target { square }

test "the starter is drawn over its target" {
  expect distance(frame_of_drawing(starter_for(square)).center, Point { x: 200.0, y: 150.0 }) < 0.5
}

test "the starter goes round, whatever the target" (a: Spot, b: Spot) {
  if a == b { return }
  expect motion.turn(starter_for(Target { corners: [a, b], is_loop: false })).stop is none
}

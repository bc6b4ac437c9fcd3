import /share/machine { compass, four_bar, lambda, stroked }
import /share/motion

fn steps_of(machine: Machine) -> List<Point> { motion.turn(machine).pen_by_degree(machine) }

fn slid(machine: Machine, end: End, place: Point) -> (Int, Int)? {
  stroke = try (try end.slid_to(place, machine, steps_of(machine), slack: 5.0)).stroke
  (stroke.from, stroke.to)
}

test "an end slides to the nearest whole degree, through 0° too, but not onto the other end" {
  machine = stroked(compass(50), 10, 90)
  expect slid(machine, :down, Point { x: 260.0, y: 90.0 }) == some((315, 90))
  expect slid(machine, :up, Point { x: 170.0, y: 150.2 }) == some((10, 180))
  expect slid(machine, :down, Point { x: 200.0, y: 210.0 }) is none
}

test "where the pen goes back over its path, an end stays on the pass that it was on" {
  // J1 rocks along one arc, so it's near each place twice in a turn.
  rocker = four_bar(20, 80, 70, 100)
  (from, wanted) = each((100, 130), (320, 290))
  expect slid(stroked(rocker, from, 0), :down, steps_of(rocker)[wanted]) == some((wanted, 0))
  mirror_pass = if from == 100 { 290 } else { 130 }
  (angle, _) = slid(stroked(rocker, from, 0), :down, steps_of(rocker)[mirror_pass]) else never
  expect (angle - wanted).abs() < 30
}

test "an end jumps to another part of the path if that's plainly where it's been dragged" {
  machine = stroked(lambda(), 180, 200)
  expect slid(machine, :down, steps_of(machine)[0]) == some((0, 200))
}

test "in a machine that stops, only an end that the crank gets to is shown, and it stays short of the stop" {
  machine = stroked(four_bar(30, 60, 60, 100), 100, 200)
  expect ends_of(machine, steps_of(machine)).map(it => it.0) == [:down]
  expect slid(machine, :down, Point { x: 141.0, y: 100.0 }) == some((125, 200))
}

const origin = Point { x: 0.0, y: 0.0 }
const east = Point { x: 50.0, y: 0.0 }

fn is_at(point: Point?, x: F64, y: F64) -> Bool {
  point is some(found) and distance(found, Point { x, y }) < 1e-4
}

test "bars of 30 and 40 meet on the left of a base of 50" {
  expect is_at(apex(origin, 30.0, east, 40.0, may_be_flat: false), 18.0, 24.0)
  expect is_at(apex(east, 40.0, origin, 30.0, may_be_flat: false), 18.0, -24.0)
}

test "bars don't meet if they're too short, or if one is too long for the other" {
  may_be_flat = each(false, true)
  expect apex(origin, 20.0, east, 29.9, may_be_flat) is none
  expect apex(origin, 100.0, east, 49.9, may_be_flat) is none
  expect apex(origin, 30.0, origin, 30.0, may_be_flat) is none
}

test "bars meet in a straight line only if the triangle may be flat" {
  expect apex(origin, 100.0, east, 50.0, may_be_flat: false) is none
  expect is_at(apex(origin, 100.0, east, 50.0, may_be_flat: true), 100.0, 0.0)
  expect is_at(apex(origin, 20.0, east, 30.0, may_be_flat: true), 20.0, 0.0)
}

test "angles go counterclockwise from the right" {
  expect is_at(on_circle(east, 10.0, 0.0), 60.0, 0.0)
  expect is_at(on_circle(east, 10.0, 90.0), 50.0, 10.0)
  expect is_at(on_circle(east, 10.0, 210.0), 41.3397, -5.0)
}

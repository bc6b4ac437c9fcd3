// Where two bars meet. The claims here allow for the rounding of every float operation.
import ./geometry { Point, distance }

// The claims are written with these two, which share nothing with the code.
spec fn squared_gap(a: Point, b: Point) -> F64 {
  (b.x - a.x) * (b.x - a.x) + (b.y - a.y) * (b.y - a.y)
}

// Twice the triangle's area, which is negative if its corners go clockwise.
pub spec fn signed_area(a: Point, b: Point, c: Point) -> F64 {
  (b.x - a.x) * (c.y - a.y) - (b.y - a.y) * (c.x - a.x)
}

// Squares that differ by this much put a bar of 1 mm or more within 0.001 mm of its length.
pub spec fn are_apart_by(a: Point, b: Point, length: F64) -> Bool {
  (squared_gap(a, b) - length * length).abs() <= 0.001
}

// The point is on the ray that leaves `center` at this angle, counterclockwise from the right.
pub spec fn lies_toward(center: Point, point: Point, degrees: F64) -> Bool {
  lies_along(center, point, degrees.to_radians().cos(), degrees.to_radians().sin())
}

spec fn lies_along(center: Point, point: Point, cos: F64, sin: F64) -> Bool {
  (dx, dy) = (point.x - center.x, point.y - center.y)
  (cos * dy - sin * dx).abs() <= 0.001 and cos * dx + sin * dy > 0.0
}

// Two bars meet with `room` to spare, between their joint and the line through their anchors, only
// while the gap between those is from the difference of their extents to the sum. These two say
// that it's past one of those limits, to within a hundred-thousandth of a millimeter.
pub spec fn is_too_wide(gap: F64, to_a: F64, to_b: F64, room: F64) -> Bool {
  gap > extent(to_a, room) + extent(to_b, room) - 1e-5
}

pub spec fn is_too_narrow(gap: F64, to_a: F64, to_b: F64, room: F64) -> Bool {
  (a, b) = (extent(to_a, room), extent(to_b, room))
  gap < 0.5 or gap < a - b + 1e-5 or gap < b - a + 1e-5
}

// The bars meet on the line through their anchors, to within rounding.
pub spec fn is_flat(gap: F64, to_a: F64, to_b: F64) -> Bool {
  gap >= 0.5 and ((gap - (to_a + to_b)).abs() <= 1e-8 or (gap - (to_a - to_b).abs()).abs() <= 1e-8)
}

// How far a bar reaches along a line, if one end is on it and the other is `room` away.
spec fn extent(length: F64, room: F64) -> F64 { (length * length - room * room).sqrt() }

pub spec fn gap_between(a: Point, b: Point) -> F64 { squared_gap(a, b).sqrt() }

// No chain of a machine's bars is long enough to leave this range.
fn is_in_range(point: Point) -> Bool { point.x.abs() <= 1e4 and point.y.abs() <= 1e4 }

// A free joint that came any nearer to the line through its anchors could go either way from there.
pub const clearance = 0.5

// Returns the point that's `to_a` from `a` and `to_b` from `b`, on the left as one looks from `a`
// toward `b`. It's none if there's no such point, or if that's too near the line through them and
// the triangle may not be flat.
pub fn apex(a: Point, to_a: F64, b: Point, to_b: F64, may_be_flat: Bool) -> Point? {
  require is_in_range(a), is_in_range(b), 1.0 <= to_a <= 300.0, 1.0 <= to_b <= 300.0

  claim if result is some(top) { are_apart_by(a, top, to_a) and are_apart_by(b, top, to_b) }
  claim if result is some(top) {
    signed_area(a, b, top) >= if may_be_flat { -0.001 } else { 0.1 }
  }

  claim if result is some(top) and not may_be_flat {
    signed_area(a, b, top) >= 0.499 * gap_between(a, b)
  }

  spec room = if may_be_flat { 0.0 } else { 0.5 }
  claim if result is none {
    is_too_wide(gap_between(a, b), to_a, to_b, room)
      or is_too_narrow(gap_between(a, b), to_a, to_b, room)
  }

  claim if may_be_flat and is_flat(gap_between(a, b), to_a, to_b) {
    result is some(top) and signed_area(a, b, top).abs() <= 1e-4
  }

  base = distance(a, b)
  if not (clearance <= base <= 601.0) { return none }
  (along, height) = try foot_and_height(base, to_a, to_b, may_be_flat)
  prove if not may_be_flat { height * base >= 0.4998 * base }
  prove gap_between(a, b) == base
  top = offset_from(a, b, along, height)
  spec from_b = (along - base) * (along - base) + height * height
  proof errors_add_up(squared_gap(b, top), from_b, to_b * to_b)
  top
}

// How far along a triangle's base its apex is, and how far above it.
fn foot_and_height(base: F64, to_a: F64, to_b: F64, may_be_flat: Bool) -> (F64, F64)? {
  require 0.5 <= base <= 601.0, 1.0 <= to_a <= 300.0, 1.0 <= to_b <= 300.0

  claim if result is some((along, height)) {
    along.abs() <= 301.0
      and (if may_be_flat { 0.0 } else { 0.4999 }) <= height <= 301.0
      and (along * along + height * height - to_a * to_a).abs() <= 1e-4
      and ((along - base) * (along - base) + height * height - to_b * to_b).abs() <= 2e-4
  }

  spec room = if may_be_flat { 0.0 } else { 0.5 }
  claim if result is none {
    is_too_wide(base, to_a, to_b, room) or is_too_narrow(base, to_a, to_b, room)
  }

  claim if may_be_flat and is_flat(base, to_a, to_b) {
    result is some((_, height)) and height == 0.0
  }

  // The square root below would turn the base's rounding error into a wobble that people could see.
  if may_be_flat {
    if is_nearly(base, to_a + to_b) or is_nearly(base, to_a - to_b) { return (to_a, 0.0) }
    if is_nearly(base, to_b - to_a) { return (-to_a, 0.0) }
  }

  along = (base * base + to_a * to_a - to_b * to_b) / (2.0 * base)
  squared_height = to_a * to_a - along * along
  least = if may_be_flat { 0.0 } else { clearance * clearance }
  if squared_height < least or along.abs() > 301.0 {
    spec (extent_a, extent_b) = (extent(to_a, room), extent(to_b, room))
    prove 0.8 <= extent_a <= 301.0 and 0.8 <= extent_b <= 301.0
    prove (extent_a * extent_a - (to_a * to_a - room * room)).abs() <= 1e-9
    prove (extent_b * extent_b - (to_b * to_b - room * room)).abs() <= 1e-9
    prove (2.0 * base * along - (base * base + extent_a * extent_a - extent_b * extent_b)).abs()
      <= 1e-8
    prove along.abs() >= extent_a - 1e-9
    proof foot_is_out_of_reach(base, extent_a, extent_b, along)
    return none
  }

  (along, squared_height.sqrt())
}

// With measurements in tenths, a plate that isn't flat is at least 100 times this far from it.
fn is_nearly(a: F64, b: F64) -> Bool { (a - b).abs() <= 1e-7 }

// Goes `along` from `a` toward `b`, and then `height` to the left.
fn offset_from(a: Point, b: Point, along: F64, height: F64) -> Point {
  require is_in_range(a), is_in_range(b), along.abs() <= 301.0, height.abs() <= 301.0
  require 0.5 <= distance(a, b) <= 601.0

  spec past_b = along - distance(a, b)
  claim (squared_gap(a, result) - (along * along + height * height)).abs() <= 1e-4
  claim (squared_gap(b, result) - (past_b * past_b + height * height)).abs() <= 1e-4
  claim (signed_area(a, b, result) - height * distance(a, b)).abs() <= 1e-4

  base = distance(a, b)
  (ux, uy) = ((b.x - a.x) / base, (b.y - a.y) / base)
  top = Point { x: a.x + along * ux - height * uy, y: a.y + along * uy + height * ux }
  prove faces(a, b, base, ux, uy)
  proof offset_is_right(a, b, base, ux, uy, along, height, top)
  top
}

// Returns the point that's `radius` from `center`, counterclockwise from its right by `degrees`.
pub fn on_circle(center: Point, radius: F64, degrees: F64) -> Point {
  require is_in_range(center), 1.0 <= radius <= 300.0

  claim are_apart_by(center, result, radius)
  claim lies_toward(center, result, degrees)

  radians = degrees.to_radians()
  go_along(center, radians.cos(), radians.sin(), radius)
}

// This only takes a direction from the sine and the cosine, so a bar's length doesn't rest on them.
fn go_along(center: Point, cos: F64, sin: F64, radius: F64) -> Point {
  require is_in_range(center), 1.0 <= radius <= 300.0, cos.abs() <= 2.0, sin.abs() <= 2.0

  claim are_apart_by(center, result, radius)
  claim lies_along(center, result, cos, sin)

  ahead = Point { x: center.x + cos, y: center.y + sin }
  tip = offset_from(center, ahead, radius, 0.0)
  spec (dx, dy) = (tip.x - center.x, tip.y - center.y)
  prove dx.abs() <= 301.0 and dy.abs() <= 301.0
  prove (ahead.x - center.x - cos).abs() <= 1e-11 and (ahead.y - center.y - sin).abs() <= 1e-11
  prove ((ahead.x - center.x) * dy - (ahead.y - center.y) * dx).abs() <= 2e-4
  prove (ahead.x - center.x) * dx + (ahead.y - center.y) * dy >= 0.4
  tip
}

// ## Lemmas

proof fn errors_add_up(a: F64, b: F64, c: F64) {
  require (a - b).abs() <= 1e-4, (b - c).abs() <= 2e-4, 0.0 <= c <= 1e5
  claim (a - c).abs() <= 0.001
}

spec fn is_unit(ux: F64, uy: F64) -> Bool {
  (ux * ux + uy * uy - 1.0).abs() <= 1e-13 and ux.abs() <= 1.01 and uy.abs() <= 1.01
}

// The unit vector (ux, uy) points from `a` to `b`, which are `base` apart.
spec fn faces(a: Point, b: Point, base: F64, ux: F64, uy: F64) -> Bool {
  is_unit(ux, uy)
    and (ux * base - (b.x - a.x)).abs() <= 1e-10
    and (uy * base - (b.y - a.y)).abs() <= 1e-10
}

proof fn offset_is_right(
  a: Point,
  b: Point,
  base: F64,
  ux: F64,
  uy: F64,
  along: F64,
  height: F64,
  top: Point,
) {
  require is_in_range(a), is_in_range(b), along.abs() <= 301.0, height.abs() <= 301.0
  require 0.5 <= base <= 601.0, faces(a, b, base, ux, uy)
  require top.x == a.x + along * ux - height * uy, top.y == a.y + along * uy + height * ux

  claim (squared_gap(a, top) - (along * along + height * height)).abs() <= 5e-5
  claim (squared_gap(b, top) - ((along - base) * (along - base) + height * height)).abs() <= 5e-5
  claim (signed_area(a, b, top) - height * base).abs() <= 5e-5

  (x, y) = (top.x - a.x, top.y - a.y)
  turning_keeps_length(ux, uy, along, height, x, y)
  turning_keeps_area(ux, uy, along, height, base, b.x - a.x, b.y - a.y, x, y)
  prove (top.x - b.x - ((along - base) * ux - height * uy)).abs() <= 1e-9
  prove (top.y - b.y - ((along - base) * uy + height * ux)).abs() <= 1e-9
  turning_keeps_length(ux, uy, along - base, height, top.x - b.x, top.y - b.y)
}

// (x, y) is (along, height), turned to face the unit vector (ux, uy).
spec fn is_turned(ux: F64, uy: F64, along: F64, height: F64, x: F64, y: F64) -> Bool {
  is_unit(ux, uy)
    and along.abs() <= 1000.0
    and height.abs() <= 301.0
    and x.abs() <= 3e4
    and y.abs() <= 3e4
    and (x - (along * ux - height * uy)).abs() <= 1e-9
    and (y - (along * uy + height * ux)).abs() <= 1e-9
}

proof fn turning_keeps_length(ux: F64, uy: F64, along: F64, height: F64, x: F64, y: F64) {
  require is_turned(ux, uy, along, height, x, y)
  claim (x * x + y * y - (along * along + height * height)).abs() <= 5e-5

  (true_x, true_y) = (along * ux - height * uy, along * uy + height * ux)
  prove (true_x * true_x + true_y * true_y - (along * along + height * height)).abs() <= 1e-6
  prove (x * x - true_x * true_x).abs() <= 1e-5
  prove (y * y - true_y * true_y).abs() <= 1e-5
}

// (dx, dy) is the unit vector times `base`.
proof fn turning_keeps_area(
  ux: F64,
  uy: F64,
  along: F64,
  height: F64,
  base: F64,
  dx: F64,
  dy: F64,
  x: F64,
  y: F64,
) {
  require is_turned(ux, uy, along, height, x, y), 0.5 <= base <= 601.0
  require (ux * base - dx).abs() <= 1e-10, (uy * base - dy).abs() <= 1e-10
  claim (dx * y - dy * x - height * base).abs() <= 5e-5

  (true_x, true_y) = (along * ux - height * uy, along * uy + height * ux)
  prove ((ux * base) * true_y - (uy * base) * true_x - height * base).abs() <= 1e-6
  prove (dx * y - (ux * base) * true_y).abs() <= 1e-5
  prove (dy * x - (uy * base) * true_x).abs() <= 1e-5
}

// If the apex would be further along the base than one bar extends, the base is too long or too
// short.
proof fn foot_is_out_of_reach(base: F64, a: F64, b: F64, along: F64) {
  require 0.5 <= base <= 601.0, 0.8 <= a <= 301.0, 0.8 <= b <= 301.0, along.abs() <= 1e6
  require (2.0 * base * along - (base * base + a * a - b * b)).abs() <= 1e-8,
    along.abs() >= a - 1e-9
  claim base > a + b - 1e-5 or base < (a - b).abs() + 1e-5

  // By the second `require`, (base - a) squared is then at least about b squared.
  if along > 0.0 { root_is_larger((base - a).abs(), b) }
}

proof fn root_is_larger(x: F64, y: F64) {
  require 0.0 <= x <= 1000.0, 0.8 <= y <= 1000.0, x * x >= y * y - 3.1e-6
  claim x >= y - 5e-6
}

// So a gap that's wider than the longer bar can only be too wide, and any other can only be too
// narrow.
pub proof fn longer_bar_is_between_limits(gap: F64, to_a: F64, to_b: F64, room: F64) {
  require 2.0 <= to_a <= 300.0, 2.0 <= to_b <= 300.0, 0.0 <= room <= 0.5
  claim if is_too_wide(gap, to_a, to_b, room) { gap > to_a and gap > to_b }
  claim if is_too_narrow(gap, to_a, to_b, room) { gap <= to_a or gap <= to_b }

  prove to_a - 0.2 <= extent(to_a, room) <= to_a + 0.2
}

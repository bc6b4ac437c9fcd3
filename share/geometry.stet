// Places on the board. They're measured in millimeters from its bottom left corner.

// People enter every measurement to a tenth of a millimeter.
pub type Mm = Decimal(1)

pub const board_width = 400
pub const board_height = 300

pub type BoardX = Mm where 0 <= it <= board_width, "x has to be from 0 to 400."
pub type BoardY = Mm where 0 <= it <= board_height, "y has to be from 0 to 300."

// A place that someone has entered, which is always on the board.
pub data Spot { x: BoardX, y: BoardY }

// A place that has been worked out, which may be anywhere.
pub data Point { x: F64, y: F64 }

pub fn to_float(length: Mm) -> F64 { F64(length.units) / 10.0 }

pub fn Spot.point(self) -> Point { Point { x: to_float(@x), y: to_float(@y) } }

pub fn squared_distance(a: Point, b: Point) -> F64 {
  (b.x - a.x) * (b.x - a.x) + (b.y - a.y) * (b.y - a.y)
}

pub fn distance(a: Point, b: Point) -> F64 { squared_distance(a, b).sqrt() }

// This is positive if `point` is on the left for someone who looks from `a` toward `b`.
pub fn leftward(a: Point, b: Point, point: Point) -> F64 {
  (b.x - a.x) * (point.y - a.y) - (b.y - a.y) * (point.x - a.x)
}

// The point that's `share` of the way from `a` to `b`.
pub fn between(a: Point, b: Point, share: F64) -> Point {
  Point { x: a.x + (b.x - a.x) * share, y: a.y + (b.y - a.y) * share }
}

// The point of the straight line from `a` to `b` that's nearest to `point`.
pub fn nearest_between(a: Point, b: Point, point: Point) -> Point {
  squared_length = squared_distance(a, b)
  if squared_length == 0.0 { return a }
  share = ((point.x - a.x) * (b.x - a.x) + (point.y - a.y) * (b.y - a.y)) / squared_length
  between(a, b, share.clamp(0.0, 1.0))
}

// Rounds to a tenth of a millimeter.
pub fn to_mm(length: F64) -> Mm { Mm.units((length * 10.0).round().to_int_clamped()) }

// Returns none if the point is off the board.
pub fn Point.spot(self) -> Spot? {
  Spot { x: try BoardX.of(to_mm(@x)), y: try BoardY.of(to_mm(@y)) }
}

pub fn Point.nearest_spot(self) -> Spot {
  Spot { x: to_mm(@x.clamp(0.0, board_width)), y: to_mm(@y.clamp(0.0, board_height)) }
}

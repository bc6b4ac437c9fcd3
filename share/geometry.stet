// Places on the board. They're measured in millimeters from its bottom left corner.

// People enter every measurement to a tenth of a millimeter.
pub type Mm = Decimal(1)

pub const board_width = 400.0
pub const board_height = 300.0

pub type BoardX = Mm where 0 <= it <= 400, "x has to be from 0 to 400."
pub type BoardY = Mm where 0 <= it <= 300, "y has to be from 0 to 300."

// A place that someone has entered, which is always on the board.
pub data Spot { x: BoardX, y: BoardY }

// A place that has been worked out, which may be anywhere.
pub data Point { x: F64, y: F64 }

pub fn to_float(length: Mm) -> F64 { F64(length.units) / 10.0 }

pub fn Spot.point(self) -> Point { Point { x: to_float(@x), y: to_float(@y) } }

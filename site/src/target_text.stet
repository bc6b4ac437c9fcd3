// A target as a host types it, with one point on each line.
import calls
import /share/geometry { BoardX, BoardY, Mm, Spot, board_height, board_width }
import /share/target { Corners, max_points }

// Fails with a message for the field called "points".
pub fn read_corners(text: Str) -> Corners {
  spots = read_spots(text)
  if spots.size > max_points {
    fail problem("That's {spots.size} points, and the most is {max_points}.")
  }

  Corners.of(spots) else fail problem("Enter at least two different points.")
}

pub fn read_spots(text: Str) -> List<Spot> {
  var spots = List<Spot>()
  for index, line in text.lines() {
    if not line.is_blank() { spots.push(read_spot(line, line_number: index + 1)) }
  }

  spots
}

fn read_spot(line: Str, line_number: Int) -> Spot {
  numbers = line.replace(",", " ").words().list().map(word => Mm.read(word))
  [some(x), some(y)] = numbers else fail problem(
    "Line {line_number} should be x and y, to one decimal place, such as 120, 85.5."
  )

  (some(board_x), some(board_y)) = (BoardX.of(x), BoardY.of(y)) else fail problem(
    "Line {line_number} is off the board, which is {board_width} wide and {board_height} high."
  )

  Spot { x: board_x, y: board_y }
}

fn problem(message: Str) -> calls.CallError { calls.invalid(message, field: "points") }

pub fn with_spot(text: Str, spot: Spot) -> Text { "{text.trim()}\n{spot.x}, {spot.y}".trim() }

// Paths for a host to start from.
pub table Shape | label: Str      | is_loop: Bool | points: Str {
  line          | "Straight line" | false         | "140,180 260,180"
  stride        | "Walking step"  | true          | "140,120 260,120 256,134 240,150 220,160 200,163 180,160 160,150 144,134"
  drop          | "Teardrop"      | true          | "200,215 184,185 170,155 166,135 172,117 185,106 200,103 215,106 228,117 234,135 230,155 216,185"
  eight         | "Figure eight"  | true          | "200,150 223,171 242,180 255,171 260,150 255,129 242,120 223,129 200,150 177,171 158,180 145,171 140,150 145,129 158,120 177,129"
  heart         | "Heart"         | true          | "200,172 207,187 222,195 240,191 251,176 249,157 234,136 214,118 200,100 186,118 166,136 151,157 149,176 160,191 178,195 193,187"
  square        | "Square"        | true          | "160,110 240,110 240,190 160,190"
}

pub fn Shape.text(self) -> Text { @points.replace(" ", "\n").replace(",", ", ") }

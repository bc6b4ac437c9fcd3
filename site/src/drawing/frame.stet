// The part of the board that a drawing shows.
import extra/gestures { Motion }
import /share/geometry
import /share/geometry { Point, board_height, board_width }
import /share/machine { Machine }
import /share/motion { Run }
import /share/pen_lines
import /share/target { Target }

// Every drawing is three quarters as high as it's wide.
const shape = 0.75

pub const narrowest = 20.0
const widest = 4000.0

// Both are in millimeters.
pub data Frame { center: Point, width: F64 }

pub const whole_board = Frame {
  center: Point { x: F64(board_width) / 2.0, y: F64(board_height) / 2.0 },
  width: 470.0,
}

// The smallest frame that shows all the points, with a margin round them.
pub fn Frame.around(points: [Point]) -> Frame {
  var low = points[0], high = points[0]
  for point in points {
    low = Point { x: min(low.x, point.x), y: min(low.y, point.y) }
    high = Point { x: max(high.x, point.x), y: max(high.y, point.y) }
  }

  width = max(narrowest, max(high.x - low.x, (high.y - low.y) / shape))
  Frame { center: geometry.between(low, high, 0.5), width: width * 1.25 }
}

// Shows the target, and everywhere that the machine goes.
pub fn Frame.fitting(machine: Machine, run: Run, target: Target) -> Frame {
  var points =
    target.path() + machine.pivots.map(pivot => pivot.point()) + pen_lines.whole_way(run, machine)
  for pose in run.poses { points.extend(pose.joints + [pose.crank]) }
  if run.stop is some(stop) { points.extend(stop.pose.joints + [stop.pose.crank]) }
  Frame.around(points)
}

pub fn Frame.height(self) -> F64 { @width * shape }
pub fn Frame.left(self) -> F64 { @center.x - @width / 2.0 }
pub fn Frame.bottom(self) -> F64 { @center.y - @height() / 2.0 }

// SVG's y points down and the board's points up, so drawings are flipped, and so is this.
pub fn Frame.view_box(self) -> Text {
  [@left(), -@bottom() - @height(), @width, @height()].map(it => it.to_fixed(2)).join(" ")
}

// The point at a pixel of a drawing that's `pixels` wide.
pub fn Frame.point_at(self, x: F64, y: F64, pixels: F64) -> Point {
  scale = @width / pixels
  Point { x: @left() + x * scale, y: @bottom() + @height() - y * scale }
}

pub fn Frame.zoomed(self, scale: F64) -> Frame {
  Frame { ..self, width: (@width / scale).clamp(narrowest, widest) }
}

// Pans and zooms, so that what was under the gesture stays under it.
pub fn Frame.after(self, gesture: Motion, pixels: F64) -> Frame {
  held = @point_at(gesture.x - gesture.dx, gesture.y - gesture.dy, pixels)
  resized = @zoomed(gesture.scale)
  under = resized.point_at(gesture.x, gesture.y, pixels)
  Frame {
    ..resized,
    center: Point { x: @center.x + held.x - under.x, y: @center.y + held.y - under.y },
  }
}

// The SVG transform for a marker at `point`, which is upright and the same size in any frame.
pub fn Frame.marker_at(self, point: Point) -> Text {
  scale = (@width / 800.0).to_fixed(4)
  "translate({point.x.to_fixed(2)} {point.y.to_fixed(2)}) scale({scale} -{scale})"
}

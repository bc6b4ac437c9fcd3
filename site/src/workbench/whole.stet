// Changes to a whole machine, which move, turn or resize its drawing and keep the drawing's shape.
import /share/geometry { Point, Spot, to_float, to_mm }
import /share/machine { Bar, Joint, Length, Machine, Stroke }
import /share/motion
import /share/pen_lines
import ../drawing/frame { Frame }
import ./edits { with_joint }

pub table Change | label: Str         | degrees: Int | scale: F64 {
  turn_left      | "Turn left by 5°"  | 5            | 1.0
  turn_right     | "Turn right by 5°" | -5           | 1.0
  enlarge        | "Enlarge by 5%"    | 0            | 1.05
  shrink         | "Shrink by 5%"     | 0            | 0.95
  mirror         | "Mirror"           | 0            | 1.0
}

// The drawing's middle stays where it is. Like the other functions here, this returns none if a
// pivot would leave the board, or a bar would be too long or too short.
pub fn apply(machine: Machine, change: Change) -> Machine? {
  middle = frame_of_drawing(machine).center
  restroked = Machine { ..machine, stroke: machine.stroke.map(it => same_piece(it, change)) }
  if change is :mirror { return mirrored(restroked, middle.x) }
  with_pivots(
    try resized(restroked, change.scale),
    point => swung(point, middle, F64(change.degrees), change.scale),
  )
}

// The stroke that draws the same piece of the curve after a change. A mirrored machine draws it
// backward, so its ends swap.
fn same_piece(stroke: Stroke, change: Change) -> Stroke {
  (from, to) = if change is :mirror {
    (180 - stroke.to, 180 - stroke.from)
  } else {
    (stroke.from + change.degrees, stroke.to + change.degrees)
  }

  Stroke { from: from.floor_mod(360), to: to.floor_mod(360) }
}

pub fn shifted(machine: Machine, dx: F64, dy: F64) -> Machine? {
  // Rounding first moves every pivot by just the same amount.
  (x, y) = (to_float(to_mm(dx)), to_float(to_mm(dy)))
  with_pivots(machine, point => Point { x: point.x + x, y: point.y + y })
}

internal fn frame_of_drawing(machine: Machine) -> Frame {
  trace = pen_lines.drawn(motion.turn(machine), machine).flatten()
  Frame.around(if trace.is_empty() { [machine.pivots[0].point()] } else { trace })
}

internal fn swung(point: Point, about: Point, degrees: F64, scale: F64) -> Point {
  (x, y) = ((point.x - about.x) * scale, (point.y - about.y) * scale)
  (cos, sin) = (degrees.to_radians().cos(), degrees.to_radians().sin())
  Point { x: about.x + x * cos - y * sin, y: about.y + x * sin + y * cos }
}

internal fn with_pivots(machine: Machine, move: fn(Point) -> Point) -> Machine? {
  var pivots = List<Spot>()
  for pivot in machine.pivots { pivots.push(try move(pivot.point()).spot()) }
  Machine { ..machine, pivots }
}

internal fn resized(machine: Machine, scale: F64) -> Machine? {
  var sized = Machine { ..machine, crank: try scaled(machine.crank, scale) }
  for index, joint in machine.joints {
    first = try scaled(joint.first.length, scale)
    second = try second_length(machine, sized, joint, first, scale)
    sized = with_joint(sized, index, Joint {
      ..joint,
      first: Bar { ..joint.first, length: first },
      second: Bar { ..joint.second, length: second },
    })
  }

  sized
}

// A flat plate would bend or jam if its three sides were rounded separately, so its last side
// follows from the other two.
fn second_length(was: Machine, sized: Machine, joint: Joint, first: Length, scale: F64) -> Length? {
  if was.base_of(joint) is some(old_base) and sized.base_of(joint) is some(base) {
    (a, b) = (joint.first.length, joint.second.length)
    if b == old_base + a { return Length.of(base + first) }
    if b == old_base - a { return Length.of(base - first) }
    if b == a - old_base { return Length.of(first - base) }
  }

  scaled(joint.second.length, scale)
}

fn scaled(length: Length, scale: F64) -> Length? { Length.of(to_mm(to_float(length) * scale)) }

fn mirrored(machine: Machine, axis: F64) -> Machine? {
  joints = machine.joints.map(joint => Joint {
    ..joint,
    side: if joint.side is :left { :right } else { :left },
  })

  with_pivots(Machine { ..machine, joints }, point => Point { x: 2.0 * axis - point.x, y: point.y })
}

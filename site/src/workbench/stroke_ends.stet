// The two ends of a stroke, which are dragged along the pen's path.
import /share/geometry { Point, distance }
import /share/machine { Angle, Machine, Stroke }
import ../drawing/frame { Frame }
import ./trimming { nearest_angle }

pub type End = down | up

fn End.angle_in(self, stroke: Stroke) -> Angle {
  if self is :down { stroke.from } else { stroke.to }
}

// Here and below, `steps` has the pen's place at each whole degree that the crank gets to.
pub fn ends_of(machine: Machine, steps: [Point]) -> List<(End, Point)> {
  stroke = machine.stroke else return []
  End.all.filter_map(end => (end, try steps.get(end.angle_in(stroke))))
}

// A path may cross or go back over itself. So the end slides along the part that it's on, and only
// jumps to another that's nearer to `place` by over `slack`. It's none if it lands on the other
// end.
pub fn End.slid_to(self, place: Point, machine: Machine, steps: [Point], slack: F64) -> Machine? {
  stroke = try machine.stroke
  (near, nearest) = (slide(steps, @angle_in(stroke), place), nearest_angle(steps, place))
  is_near = distance(steps[near], place) <= distance(steps[nearest], place) + slack
  angle = if is_near { near } else { nearest }
  (from, to) = if self is :down { (angle, stroke.to) } else { (stroke.from, angle) }
  if from == to { return none }
  Machine { ..machine, stroke: Stroke { from, to } }
}

// Goes a degree at a time, for as long as that gets nearer to `place`.
fn slide(steps: [Point], from: Angle, place: Point) -> Angle {
  var angle = from
  loop {
    choices = [angle, (angle + 1) % 360, (angle + 359) % 360].filter(it => it < steps.size)
    best = choices.min_by(it => distance(steps[it], place).ordered_bits()) else never
    if best == angle { return angle }
    angle = best
  }
}

// Each is a ring, which shows around a pin that's in the same place.
pub view StrokeEnds(machine: Machine, steps: [Point], frame: Frame) {
  for (end, place) in ends_of(machine, steps) key end.name {
    <g class="stroke-end {end.name}" transform={frame.marker_at(place)}>
      <circle class="marker" r="12"/>
    </g>
  }
}

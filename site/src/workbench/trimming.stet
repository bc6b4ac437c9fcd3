// Finds the stroke that runs from one end of an open target to the other.
import /share/contest { Score }
import /share/geometry { Point, distance }
import /share/machine { Angle, Machine, Stroke }
import /share/motion
import /share/scoring { judge }
import /share/target { Target }

pub type Untrimmed = stops | same_angle(Angle) | no_better(stroke: Stroke, miss: Score)

pub fn Untrimmed.reason(self) -> Text {
  match self {
    :stops => "The machine has to go all the way round first."
    :same_angle(angle) => "The pen is nearest to both ends of the target at {angle}°."
    :no_better(stroke, miss) =>
      "From {stroke.from}° to {stroke.to}° it misses by {miss}, which is no better."
  }
}

// Distances that differ by less than this are a tie, which rounding mustn't decide.
const rounding = 1e-9

pub fn trimmed(machine: Machine, target: Target) -> Machine fails Untrimmed {
  // Trimming changes only the stroke, and only for a lower miss.
  claim if succeeds {
    Machine { ..result, stroke: machine.stroke } == machine
      and (judge(result, target), judge(machine, target)) is (some(now), some(was))
      and now < was
  }

  present = judge(machine, target) else fail Untrimmed.stops
  places = motion.turn(machine).pen_by_degree(machine)
  path = target.path()
  (a, b) = (nearest_angle(places, path[0]), nearest_angle(places, path[path.size - 1]))
  if a == b { fail Untrimmed.same_angle(a) }

  (low, high) = (min(a, b), max(a, b))
  (inner, outer) = (Stroke { from: low, to: high }, Stroke { from: high, to: low })
  (inner_miss, outer_miss) = (miss_with(inner, machine, target), miss_with(outer, machine, target))
  (stroke, miss) = if inner_miss <= outer_miss { (inner, inner_miss) } else { (outer, outer_miss) }
  if miss >= present { fail Untrimmed.no_better(stroke, miss) }
  Machine { ..machine, stroke }
}

// A tie goes to the lower angle.
pub fn nearest_angle(places: [Point], point: Point) -> Angle {
  gaps = places.map(place => distance(place, point))
  least = gaps.min() else panic("the pen has been somewhere")
  gaps.find_where(gap => gap <= least + rounding) else never
}

fn miss_with(stroke: Stroke, machine: Machine, target: Target) -> Score {
  judge(Machine { ..machine, stroke }, target) else panic("a stroke doesn't stop a machine")
}

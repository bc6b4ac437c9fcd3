// How close a machine's drawing is to a target, and what that scores.
import ./contest { BarPrice, Score }
import ./geometry { Point, between, distance, nearest_between, squared_distance }
import ./machine { Machine }
import ./motion
import ./pen_lines
import ./target { Target }

const samples_per_path = 200

// A point on one path, and the nearest point to it on the other.
pub data Gap { from: Point, to: Point }

// The gaps from the target to the drawing, and then those from the drawing to the target. Both are
// needed, since a scribble covers the whole target, and a dot can lie right on it.
pub fn gaps(trace: [Point], target: Target) -> List<Gap> {
  path = target.path()
  gaps_from(path, trace) + gaps_from(trace, path)
}

// The average gap, to the nearest hundredth of a millimeter.
pub fn miss_of(gaps: [Gap]) -> Score {
  average = gaps.sum(gap => distance(gap.from, gap.to)) / F64(gaps.size)
  Score.units((average * 100.0).round().to_int() else panic("a machine stays near the board"))
}

// A machine that stops has no miss.
pub fn judge(machine: Machine, target: Target) -> Score? {
  claim (result is none) == (motion.turn(machine).stop is not none)

  // The line that's measured has only what the pen draws while it's down.
  claim if result is some(miss) {
    miss == miss_of(gaps(pen_lines.scored(motion.turn(machine), machine), target))
  }

  run = motion.turn(machine)
  if run.stop is not none { return none }
  miss_of(gaps(pen_lines.scored(run, machine), target))
}

// The lowest score wins.
pub fn score_of(miss: Score, bars: Int, bar_price: BarPrice) -> Score { miss + bar_price * bars }

fn gaps_from(path: [Point], other: [Point]) -> List<Gap> {
  spread_along(path, samples_per_path).map(from => Gap { from, to: nearest_on(other, from) })
}

// Cuts a path into pieces of equal length, and returns their middles. Going by length, and not by
// the crank's angle, means that a pen gains nothing by dawdling near the target.
fn spread_along(path: [Point], count: Size) -> List<Point> {
  lengths = List.filled_by(path.size - 1, i => distance(path[i], path[i + 1]))
  piece = lengths.sum() / F64(count)
  var points = List<Point>(), line = 0, passed = 0.0
  for i in 0..count {
    wanted = (F64(i) + 0.5) * piece
    while line + 1 < lengths.size and passed + lengths[line] < wanted {
      passed += lengths[line]
      line += 1
    }

    share = if lengths[line] > 0.0 { (wanted - passed) / lengths[line] } else { 0.0 }
    points.push(between(path[line], path[line + 1], share))
  }

  points
}

fn nearest_on(path: [Point], point: Point) -> Point {
  var nearest = path[0], least = F64.infinity()
  for i in 1..path.size {
    candidate = nearest_between(path[i - 1], path[i], point)
    squared = squared_distance(candidate, point)
    if squared < least { (nearest, least) = (candidate, squared) }
  }

  nearest
}

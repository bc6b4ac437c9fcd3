// A slow, plain model of how a machine moves and what it misses by, written from NOTES.md. It calls
// none of the code that it checks. It finds a joint by angles, and creeps round in far smaller
// steps.
import ./geometry { Mm, Point, Spot }
import ./machine { Joint, Machine, Node }
import ./target { Target }

pub fn mm(length: Mm) -> F64 { F64(length.units) / 10.0 }
pub fn point_at(spot: Spot) -> Point { Point { x: mm(spot.x), y: mm(spot.y) } }
pub fn gap(a: Point, b: Point) -> F64 { (b.x - a.x).hypot(b.y - a.y) }

fn toward(from: Point, radians: F64, length: F64) -> Point {
  Point { x: from.x + length * radians.cos(), y: from.y + length * radians.sin() }
}

// ## Motion

// A list of `places` has the crank's tip, and then the joints.
fn find(machine: Machine, places: [Point], node: Node) -> Point {
  match node {
    :pivot(index) => point_at(machine.pivots[index])
    :crank => places[0]
    :joint(index) => places[index + 1]
  }
}

pub fn gap_for(machine: Machine, places: [Point], a: Node, b: Node) -> F64 {
  gap(find(machine, places, a), find(machine, places, b))
}

fn are_tied(machine: Machine, a: Node, b: Node) -> Bool {
  var bars = List<(Node, Node)>()
  bars.push((:pivot(0), :crank))
  for index, it in machine.joints {
    bars.push((it.first.anchor, :joint(index)))
    bars.push((it.second.anchor, :joint(index)))
  }

  (a is :pivot(_) and b is :pivot(_)) or bars.has((a, b)) or bars.has((b, a))
}

// Returns none if the joint jams, where `clearance` stands for the rules' 0.5 mm.
pub fn hung(machine: Machine, places: [Point], joint: Joint, clearance: F64) -> Point? {
  (a, b) = (find(machine, places, joint.first.anchor), find(machine, places, joint.second.anchor))
  (to_a, to_b, base) = (mm(joint.first.length), mm(joint.second.length), gap(a, b))
  if base < clearance or base > to_a + to_b + 1e-9 or base < (to_a - to_b).abs() - 1e-9 {
    return none
  }

  cosine = (base * base + to_a * to_a - to_b * to_b) / (2.0 * base * to_a)
  is_in_line = base > to_a + to_b - 1e-9 or base < (to_a - to_b).abs() + 1e-9
  opening = (if is_in_line { cosine.round() } else { cosine }).acos()
  if to_a * opening.sin() < clearance
      and not are_tied(machine, joint.first.anchor, joint.second.anchor) {
    return none
  }

  heading = (b.y - a.y).atan2(b.x - a.x)
  toward(a, if joint.side is :left { heading + opening } else { heading - opening }, to_a)
}

// Stops at the first joint that jams.
pub fn places_at(machine: Machine, degrees: F64, clearance: F64 = 0.5) -> List<Point> {
  var places: List<Point> = [
    toward(point_at(machine.pivots[0]), degrees.to_radians(), mm(machine.crank)),
  ]
  for joint in machine.joints {
    places.push(hung(machine, places, joint, clearance) else break)
  }

  places
}

// The first angle up to `last` at which a joint jams. No step is over a twentieth of a degree or
// moves a point by over 0.4 mm, so a joint can't jump the line through its anchors. A rare machine
// magnifies rounding errors to more than that, so the retries have a limit.
pub fn first_jam(machine: Machine, last: Int, clearance: F64) -> F64? {
  var degrees = 0.0, step = 0.05, retries = 0, places = places_at(machine, 0.0, clearance)
  while places.size > machine.joints.size {
    if degrees >= F64(last) { return none }
    further = min(degrees + step, F64(last))
    next = places_at(machine, further, clearance)
    if retries < 20_000 and not next.size.all_below(i => gap(places[i], next[i]) <= 0.4) {
      (step, retries) = (step / 2.0, retries + 1)
    } else {
      (degrees, step, places) = (further, (step * 1.1).clamp(1e-9, 0.05), next)
    }
  }

  degrees
}

// The last point's places between two angles, at most 10 mm apart, as far as a float can show them.
pub fn track(machine: Machine, from: F64, to: F64) -> List<Point> {
  (start, end) = (last_place(machine, from), last_place(machine, to))
  if gap(start, end) <= 10.0 or to - from < 1e-12 { return [end] }
  track(machine, from, (from + to) / 2.0) + track(machine, (from + to) / 2.0, to)
}

pub fn last_place(machine: Machine, degrees: F64) -> Point {
  places_at(machine, degrees).last() else never
}

// ## The pen's line

fn pen_at(machine: Machine, degrees: F64) -> Point {
  find(machine, places_at(machine, degrees, clearance: 0.49), machine.pen)
}

// The angles at which the pen comes down and goes up. The crank just keeps turning past 360°.
pub fn down_and_up(machine: Machine) -> (Int, Int) {
  stroke = machine.stroke else return (0, 360)
  var last: Int = stroke.from
  while last % 360 != stroke.to { last += 1 }
  (stroke.from, last)
}

// Where the pen is at each whole degree that it's down for, in a machine that goes round.
pub fn whole_degrees(machine: Machine) -> List<Point> {
  (first, last) = down_and_up(machine)
  List.filled_by(last - first + 1, step => pen_at(machine, F64(first + step)))
}

// What the pen really draws, in a machine that goes round.
pub fn pen_path(machine: Machine) -> List<Point> {
  (first, last) = down_and_up(machine)
  pen_way(machine, first, last)
}

// Where the pen really goes from one angle to a later one. No step is over a twentieth of a degree,
// or moves the pen by over 0.1 mm or another point by over 0.4 mm.
pub fn pen_way(machine: Machine, first: Int, last: Int) -> List<Point> {
  var degrees = F64(first), step = 0.05, places = places_at(machine, F64(first), clearance: 0.49)
  var path: List<Point> = [find(machine, places, machine.pen)]
  while degrees < F64(last) {
    further = min(degrees + step, F64(last))
    next = places_at(machine, further, clearance: 0.49)
    pen = find(machine, next, machine.pen)
    is_small = gap(path[path.size - 1], pen) <= 0.1
      and next.size.all_below(i => gap(places[i], next[i]) <= 0.4)
    if is_small or step < 1e-13 {
      (degrees, step, places) = (further, min(step * 1.1, 0.05), next)
      path.push(pen)
    } else {
      step /= 2.0
    }
  }

  path
}

// Whether each path is within `limit` of the other, between its corners too.
pub fn are_within(a: [Point], b: [Point], limit: F64) -> Bool {
  is_within(a, b, limit) and is_within(b, a, limit)
}

// It tries a place every tenth of a millimeter, first against the line that was near the last one.
fn is_within(path: [Point], other: [Point], limit: F64) -> Bool {
  lines = lines_of(other)
  var near = 0
  for (a, b) in lines_of(path) {
    count = (gap(a, b) / 0.1).to_int_clamped() + 1
    for i in 0..count {
      place = toward(a, (b.y - a.y).atan2(b.x - a.x), gap(a, b) * F64(i) / F64(count))
      var tried = 0
      while distance_to_line(place, lines[near].0, lines[near].1) > limit {
        (near, tried) = ((near + 1) % lines.size, tried + 1)
        if tried == lines.size { return false }
      }
    }
  }

  true
}

// ## The miss

// This isn't rounded.
pub fn miss(drawn: [Point], target: Target) -> F64 {
  count = target.corners.size
  wanted = List.filled_by(
    if target.is_loop { count + 1 } else { count },
    i => point_at(target.corners[i % count]),
  )
  (average_distance(drawn, wanted) + average_distance(wanted, drawn)) / 2.0
}

fn average_distance(from: [Point], to: [Point]) -> F64 {
  (walked, lines) = (lines_of(from), lines_of(to))
  length = walked.sum(((a, b)) => gap(a, b))
  var total = 0.0
  for i in 0..200 {
    point = walk(walked, length * F64(2 * i + 1) / 400.0)
    var least = F64.infinity()
    for (a, b) in lines { least = min(least, distance_to_line(point, a, b)) }
    total += least
  }

  total / 200.0
}

fn lines_of(path: [Point]) -> List<(Point, Point)> {
  List.filled_by(path.size - 1, i => (path[i], path[i + 1]))
}

fn walk(lines: [(Point, Point)], length: F64) -> Point {
  var left = length
  for (a, b) in lines {
    if left <= gap(a, b) { return toward(a, (b.y - a.y).atan2(b.x - a.x), left) }
    left -= gap(a, b)
  }

  panic("the path is shorter than that")
}

// It's the distance to an end, unless the point is beside the line.
fn distance_to_line(point: Point, a: Point, b: Point) -> F64 {
  (dx, dy) = (b.x - a.x, b.y - a.y)
  if (point.x - a.x) * dx + (point.y - a.y) * dy <= 0.0 { return gap(point, a) }
  if (point.x - b.x) * dx + (point.y - b.y) * dy >= 0.0 { return gap(point, b) }
  ((point.x - a.x) * dy - (point.y - a.y) * dx).abs() / gap(a, b)
}

// Turns a machine's crank, a degree at a time. The page and the server both run this.
import ./geometry
import ./geometry { Mm, Point, Spot, distance, to_float }
import ./machine { Bar, Joint, Machine, Node }
import ./paths
import ./triangle {
  are_apart_by, clearance, gap_between, is_flat, is_too_narrow, is_too_wide, lies_toward,
  signed_area,
}

pub const full_turn = 360

pub type Degrees = F64 where 0.0 <= it <= 360.0

// Where the moving points are at one angle of the crank.
pub data Pose { angle: Degrees, crank: Point, joints: List<Point> }

// A joint jams if the two points that it hangs from are too far apart or too close. `too_sudden`
// isn't a jam: the joint moves so wildly that it can't be followed, and it may well get through.
pub type Cause = too_far_apart | too_close | too_sudden

// `pose` has the machine where it stopped, as far as the joint before the one that's named. That's
// at `angle`, or on the way there from the step before.
pub data Stop { angle: Int, joint: Size, cause: Cause, pose: Pose }

// There's a pose for each angle from 0 to 360, or else for each one before the stop. `followed` has
// those too, and as many between them as it takes to follow the pen.
pub data Run { poses: List<Pose>, followed: List<Pose>, stop: Stop?, halvings: Halvings }

// How many stretches between two steps were in doubt, when looking for a jam and for the pen.
pub data Halvings { for_jams: Int = 0, for_pen: Int = 0 }

pub fn Stop.message(self) -> Text {
  match @cause {
    :too_far_apart | :too_close => "J{@joint + 1} jams at {@angle}°"
    :too_sudden => "J{@joint + 1} moves too suddenly to follow at {@angle}°"
  }
}

pub fn place_of(machine: Machine, pose: Pose, node: Node) -> Point {
  match node {
    :pivot(index) => machine.pivots[index].point()
    :crank => pose.crank
    :joint(index) => pose.joints[index]
  }
}

pub fn turn(machine: Machine) -> Run {
  // At every step, the bars keep their lengths and no joint is in its mirror position.
  claim every pose in result.poses { is_assembled(machine, pose, machine.joints.size) }

  // The steps are the whole degrees, in order.
  claim every step, pose in result.poses { pose.angle == F64(step) }

  // The crank either goes all the way round, or stops at the angle and the joint that are reported.
  claim if result.stop is some(stop) {
    stop.angle == result.poses.size
      and stop.angle <= 360
      and max(F64(stop.angle) - 1.0, 0.0) <= stop.pose.angle <= F64(stop.angle)
      and stop.joint < machine.joints.size
      and is_assembled(machine, stop.pose, stop.joint)
  } else {
    result.poses.size == 361
  }

  // No machine is stopped for nothing. The joint really is stuck there, for the reason that's
  // given.
  claim if result.stop is some(stop) and stop.cause is not :too_sudden {
    is_stuck(machine, stop.pose, machine.joints[stop.joint], stop.cause)
  }

  // Whatever is called a jam is a real one, and the report has its joint and its angle.
  claim if result.stop is some(stop) {
    if is_jammed(machine, stop.pose, machine.joints[stop.joint]) and stop.cause is not :too_sudden {
      stop.message() == "J{stop.joint + 1} jams at {stop.angle}°"
    } else {
      stop.message() == "J{stop.joint + 1} moves too suddenly to follow at {stop.angle}°"
    }
  }

  // The search never gives up early, and a machine that it gives up on doesn't go round.
  claim (result.stop?.cause == :too_sudden)
    == (result.halvings.for_jams > 1_500 or result.halvings.for_pen > 10_000)

  // The pen is only followed to where the machine really goes, in order, and no step is left out.
  claim every pose in result.followed { is_assembled(machine, pose, machine.joints.size) }
  claim are_in_order(result.followed)
  claim every pose in result.poses { result.followed.any(it => it.angle == pose.angle) }

  var poses = List<Pose>(), followed = List<Pose>(), halvings = Halvings {}
  for angle in 0..=full_turn {
    invariant halvings.for_jams <= max_halvings and halvings.for_pen <= max_pen_halvings
    invariant every it in followed { poses.last() is some(last) and it.angle <= last.angle }

    var pose = step_to(machine, poses, F64(angle), edit halvings.for_jams)
    var way = List<Pose>()
    if pose.joints.size == machine.joints.size
        and follow_pen(machine, poses, pose, edit way, edit halvings.for_pen) is some(short) {
      pose = short
    }

    if pose.joints.size < machine.joints.size {
      joint = pose.joints.size
      cause: Cause = if halvings.for_jams > max_halvings or halvings.for_pen > max_pen_halvings {
        :too_sudden
      } else {
        cause_of_jam(machine, pose, machine.joints[joint])
      }

      return Run { poses, followed, stop: Stop { angle, joint, cause, pose }, halvings }
    }

    followed.append(way)
    followed.push(pose)
    poses.push(pose)
  }

  Run { poses, followed, stop: none, halvings }
}

// The machine at one angle, whether or not its crank could get there. It may lack later joints.
pub fn set_up_at(machine: Machine, angle: Int) -> Pose { assemble(machine, F64(angle)) }

// Places the joints in order, and stops at the first one that jams.
fn assemble(machine: Machine, angle: Degrees) -> Pose {
  claim result.joints.size <= machine.joints.size
  claim result.angle == angle and goes_as_far_as_it_can(machine, result)

  crank = triangle.on_circle(machine.pivots[0].point(), to_float(machine.crank), angle)
  var pose = Pose { angle, crank, joints: [] }
  for index, joint in machine.joints {
    invariant pose.angle == angle and is_assembled(machine, pose, index)

    place = hang(machine, pose, joint) else return pose
    pose.joints.push(place)
  }

  pose
}

// A joint is on the left for someone who looks from the first of these bars' anchors to the second.
fn bars_of(joint: Joint) -> (Bar, Bar) {
  match joint.side {
    :left => (joint.first, joint.second)
    :right => (joint.second, joint.first)
  }
}

fn gap_of(machine: Machine, pose: Pose, joint: Joint) -> F64 {
  (near, far) = bars_of(joint)
  distance(place_of(machine, pose, near.anchor), place_of(machine, pose, far.anchor))
}

// Where a joint goes, if the points that it hangs from are in this pose. It's none if it's jammed.
pub fn hang(machine: Machine, pose: Pose, joint: Joint) -> Point? {
  claim if result is some(place) { hangs_at(machine, pose, joint, place) }
  claim if result is none { is_jammed(machine, pose, joint) }

  (near, far) = bars_of(joint)
  (a, b) = (place_of(machine, pose, near.anchor), place_of(machine, pose, far.anchor))
  triangle.apex(a, to_float(near.length), b, to_float(far.length), machine.is_plate(joint))
}

fn cause_of_jam(machine: Machine, pose: Pose, joint: Joint) -> Cause {
  claim result is not :too_sudden
  claim if is_jammed(machine, pose, joint) { is_stuck(machine, pose, joint, result) }

  (near, far) = bars_of(joint)
  (gap, to_a, to_b) = (gap_of(machine, pose, joint), to_float(near.length), to_float(far.length))
  proof triangle.longer_bar_is_between_limits(gap, to_a, to_b, room_for(machine, joint))
  if gap > to_a and gap > to_b { :too_far_apart } else { :too_close }
}

// From a stop's angle on, this is the pose that the machine stopped in.
pub fn Run.pose_at(self, angle: Int) -> Pose {
  @poses.get(angle) else (@stop?.pose else panic("only a stop cuts a run short"))
}

// The line that the pen draws while it's down. Nothing joins the ends of a stroke.
pub fn Run.trace(self, machine: Machine) -> List<Point> {
  // A stop can leave a stroke in two pieces, which `drawn` keeps apart.
  require @stop is none or machine.stroke is none

  // The corners are all the pen's places from the stroke's start to its end, in order.
  claim if machine.stroke is some(stroke) {
    joins_pen_places(machine, passed(@poses, stroke.from, stroke.to), result)
      or joins_pen_places(machine, passed(@followed, stroke.from, stroke.to), result)
  } else {
    joins_pen_places(machine, @poses, result) or joins_pen_places(machine, @followed, result)
  }

  // Nobody is scored on a place that their pen only passes while it's up.
  claim every corner in result {
    is_drawn_in(machine, @poses, corner) or is_drawn_in(machine, @followed, corner)
  }

  stroke = machine.stroke else return @whole_way(machine)
  @line_between(machine, stroke.from, stroke.to)
}

// The trace, or the pieces of it that the pen draws before the machine stops.
pub fn Run.drawn(self, machine: Machine) -> List<List<Point>> {
  stroke = machine.stroke else return [@trace(machine)]
  @lines_between(machine, stroke.from, stroke.to)
}

// The rest of the pen's way.
pub fn Run.lifted(self, machine: Machine) -> List<List<Point>> {
  stroke = machine.stroke else return []
  @lines_between(machine, stroke.to, stroke.from)
}

// Everywhere that the pen goes, up or down. It ends where it began, unless the machine stops.
pub fn Run.whole_way(self, machine: Machine) -> List<Point> {
  line_through(machine, @poses, @followed)
}

// Where the pen is at each whole degree from 0 to 359, or at each before the stop.
pub fn Run.pen_steps(self, machine: Machine) -> List<Point> {
  @poses[..min(@poses.size, full_turn)].map(pose => place_of(machine, pose, machine.pen))
}

fn Run.lines_between(self, machine: Machine, from: Int, to: Int) -> List<List<Point>> {
  if from < to or @stop is none { return [@line_between(machine, from, to)] }
  [@line_between(machine, 0, to), @line_between(machine, from, full_turn)]
}

fn Run.line_between(self, machine: Machine, from: Int, to: Int) -> List<Point> {
  line_through(machine, passed(@poses, from, to), passed(@followed, from, to))
}

// The poses that the crank passes on its way from one angle to another, in that order.
fn passed(poses: [Pose], from: Int, to: Int) -> List<Pose> {
  require 0 <= from <= 360, 0 <= to <= 360

  claim every pose in result {
    poses.any(it => identical(it, pose)) and is_on_way(pose.angle, from, to)
  }

  claim every pose in poses {
    if is_on_way(pose.angle, from, to) { result.any(it => identical(it, pose)) }
  }

  // The line never goes back, as it would if something joined its ends.
  claim if are_in_order(poses) {
    every i in 1..result.size { comes_no_later(result[i - 1].angle, result[i].angle, from) }
  }

  if from <= to { return poses.filter(it => F64(from) <= it.angle <= F64(to)) }
  poses.filter(it => F64(from) <= it.angle) + poses.filter(it => it.angle <= F64(to))
}

fn line_through(machine: Machine, poses: [Pose], followed: [Pose]) -> List<Point> {
  claim joins_pen_places(machine, poses, result) or joins_pen_places(machine, followed, result)

  steps = poses.map(pose => place_of(machine, pose, machine.pen))
  path = followed.map(pose => place_of(machine, pose, machine.pen))

  // The steps alone will do if they make the same drawing. More corners would move the miss a
  // little, and entries that were judged by their steps have saved theirs.
  if paths.are_close(steps, path) { steps } else { path }
}

// ## Between two steps
// A joint can jam and come free again within a degree, or its anchors can pass each other, so that
// it would jump to its mirror position. Neither shows in the poses at whole degrees.

// This keeps the work for a turn small, whatever machine is sent. An entry can't be taken back, so
// a machine that needs more is stopped, and isn't given the benefit of the doubt.
const max_halvings = 1_500

// A gap that's only over its limit by this much isn't worth a closer look.
const rounding = 1e-7

// The pose at the next whole degree, unless one of its joints is stuck on the way there.
fn step_to(machine: Machine, poses: [Pose], angle: Degrees, edit halvings: Int) -> Pose {
  proved require if poses.last() is some(before) { before.angle <= angle }
  proved require halvings <= max_halvings

  claim is_assembled(machine, result, result.joints.size)
  claim halvings > max_halvings or goes_as_far_as_it_can(machine, result)
  claim (poses.last()?.angle else angle) <= result.angle <= angle
  claim if result.joints.size == machine.joints.size {
    result.angle == angle and halvings <= max_halvings
  }

  after = assemble(machine, angle)
  before = poses.last() else return after

  // Nearly always, the last two steps show that there's nothing to look for.
  if poses.size >= 2
      and first_in_doubt(machine, after.joints.size, poses[poses.size - 2], before, after) is none {
    return after
  }

  stuck_between(machine, before, after, edit halvings) else after
}

// Looks for a pose on the way that has fewer joints than `after`, by halving each stretch that's in
// doubt, the widest first. If the halvings run out, it gives a pose that stops short of the joint
// that's still in doubt.
fn stuck_between(machine: Machine, before: Pose, after: Pose, edit halvings: Int) -> Pose? {
  proved require before.angle <= after.angle, halvings <= max_halvings

  claim if result is some(pose) {
    is_assembled(machine, pose, pose.joints.size)
      and (halvings > max_halvings or goes_as_far_as_it_can(machine, pose))
      and pose.joints.size < after.joints.size
      and before.angle <= pose.angle <= after.angle
  } else {
    halvings <= max_halvings
  }

  var doubts = Deque<(Pose, Pose)>()
  doubts.push_back((before, after))
  while doubts.pop_front() is some((from, to)) {
    invariant halvings <= max_halvings
    invariant every doubt in doubts {
      before.angle <= doubt.0.angle <= doubt.1.angle <= after.angle
    }

    middle = assemble(machine, halfway(from.angle, to.angle))
    if middle.joints.size < after.joints.size { return middle }
    joint = first_in_doubt(machine, after.joints.size, from, middle, to) else continue
    halvings += 1
    if halvings > max_halvings {
      return Pose { ..middle, joints: copy middle.joints[..joint] }
    }

    doubts.push_back((from, middle))
    doubts.push_back((middle, to))
  }

  none
}

fn halfway(from: Degrees, to: Degrees) -> Degrees {
  claim if from <= to { from <= result <= to }

  // The mean is never outside the two, but a proof assumes the worst of each rounding.
  min(max((from + to) / 2.0, from), to)
}

// The first of `count` joints that may be stuck somewhere from `from` to `to`.
fn first_in_doubt(machine: Machine, count: Size, from: Pose, middle: Pose, to: Pose) -> Size? {
  claim if result is some(index) { index < count }

  machine.joints[..count].find_where(joint => {
    (first, between, last) =
      (span_of(machine, from, joint), span_of(machine, middle, joint), span_of(machine, to, joint))
    if not (is_small_change(first, between) and is_small_change(between, last)) { return true }
    not machine.is_plate(joint) and not stays_clear(joint, first.gap, between.gap, last.gap)
  })
}

// The way from a joint's first anchor to its second, and how long that is.
data Span { way: Point, gap: F64 }

fn span_of(machine: Machine, pose: Pose, joint: Joint) -> Span {
  (a, b) =
    (place_of(machine, pose, joint.first.anchor), place_of(machine, pose, joint.second.anchor))
  Span { way: Point { x: b.x - a.x, y: b.y - a.y }, gap: distance(a, b) }
}

// If a joint's anchors swing by more than this, which is about 11°, three poses say too little
// about it or about the joints after it.
fn is_small_change(a: Span, b: Span) -> Bool { distance(a.way, b.way) <= 0.2 * min(a.gap, b.gap) }

// Whether the gap between a joint's anchors keeps well within its limits. A gap that only curves
// one way strays from a steady change by at most twice what it does in the middle. This allows for
// eight times, since some curve both ways.
fn stays_clear(joint: Joint, first: F64, middle: F64, last: F64) -> Bool {
  stray = 8.0 * (middle - (first + last) / 2.0).abs() - rounding
  (a, b) = (extent_of(joint.first), extent_of(joint.second))
  max((a - b).abs(), clearance) <= min(first, last) - stray and max(first, last) + stray <= a + b
}

// How far a bar reaches along the line through the anchors, when its joint is only just clear of
// it.
fn extent_of(bar: Bar) -> F64 {
  length = to_float(bar.length)
  (length * length - clearance * clearance).sqrt()
}

// ## Following the pen
// A pen can whip round an arc within a degree, so a straight line between two steps may be one that
// it never draws. The line that's drawn has to be within 0.1 mm of the pen's real path.

// This is counted apart from the search for jams, so that neither takes from the other.
const max_pen_halvings = 10_000

// How far the pen may stray from a straight line between two poses that it has been followed to.
const max_bend = 0.01

// Adds to `way` the poses that the pen's line needs between the last step and `after`. If it comes
// on a jam, or the halvings run out, it gives a pose that stops short of the joint that's at fault.
fn follow_pen(
  machine: Machine,
  poses: [Pose],
  after: Pose,
  edit way: List<Pose>,
  edit halvings: Int,
) -> Pose? {
  proved require if poses.last() is some(before) { before.angle <= after.angle }
  proved require is_assembled(machine, after, machine.joints.size)
  proved require way.is_empty(), halvings <= max_pen_halvings

  spec start = poses.last()?.angle else after.angle
  claim if result is some(pose) {
    is_assembled(machine, pose, pose.joints.size)
      and (halvings > max_pen_halvings or goes_as_far_as_it_can(machine, pose))
      and pose.joints.size < machine.joints.size
      and start <= pose.angle <= after.angle
  } else {
    halvings <= max_pen_halvings and lies_between(machine, way, start, after.angle)
  }

  // A degree of the longest crank's circle is only 0.012 mm from straight.
  :joint(pen) = machine.pen else return none
  var from = copy poses.last() else return none

  // Each stretch has the bend of the one that it's half of. A pen that swerves one way and then the
  // other can be dead on line in the middle, but not for both.
  first_bend = if poses.size >= 2 {
    bend_of(machine, poses[poses.size - 2], from, after)
  } else {
    F64.infinity()
  }

  var ahead: List<(Pose, F64)> = [(after, first_bend)]
  while ahead.pop() is some((to, wider_bend)) {
    invariant halvings <= max_pen_halvings and start <= from.angle <= after.angle
    invariant lies_between(machine, way, start, from.angle)
    invariant every i, it in ahead {
      is_assembled(machine, it.0, machine.joints.size)
        and from.angle <= it.0.angle <= after.angle
        and every j in 0..i { it.0.angle <= ahead[j].0.angle }
    }

    middle = assemble(machine, halfway(from.angle, to.angle))
    if middle.joints.size < machine.joints.size { return middle }
    bend = bend_of(machine, from, middle, to)

    // Halving a smooth stretch leaves a quarter of its bend.
    if max(bend, wider_bend / 4.0) <= max_bend
        and first_in_doubt(machine, pen + 1, from, middle, to) is none {
      if not ahead.is_empty() { way.push(to) }
      from = to
    } else {
      halvings += 1
      if halvings > max_pen_halvings { return Pose { ..middle, joints: copy middle.joints[..pen] } }
      ahead.push((to, bend))
      ahead.push((middle, bend))
    }
  }

  none
}

// How far the pen is, halfway through a stretch, from where a steady, straight move would have it.
fn bend_of(machine: Machine, from: Pose, middle: Pose, to: Pose) -> F64 {
  (start, end) = (place_of(machine, from, machine.pen), place_of(machine, to, machine.pen))
  distance(place_of(machine, middle, machine.pen), geometry.between(start, end, 0.5))
}

// ## What the claims mean

// The pose has the crank and the first `count` joints, each where its bars and its side say.
spec fn is_assembled(machine: Machine, pose: Pose, count: Int) -> Bool {
  pose.joints.size == count
    and count <= machine.joints.size
    and are_apart_by(entered_place(machine.pivots[0]), pose.crank, entered(machine.crank))
    and lies_toward(entered_place(machine.pivots[0]), pose.crank, pose.angle)
    and every index in 0..count {
      hangs_at(machine, pose, machine.joints[index], pose.joints[index])
    }
}

// The area is the gap times the joint's distance from the line, on the side that was chosen.
spec fn hangs_at(machine: Machine, pose: Pose, joint: Joint, place: Point) -> Bool {
  (a, to_a, b, to_b) = hold_of(machine, pose, joint) else return false
  least_area = if is_rigid(machine, joint) { -0.001 } else { max(0.1, 0.499 * gap_between(a, b)) }
  are_apart_by(a, place, to_a)
    and are_apart_by(b, place, to_b)
    and signed_area(a, b, place) >= least_area
}

// Each anchor's place and its bar's length, in the order that should have the joint on their left.
spec fn hold_of(machine: Machine, pose: Pose, joint: Joint) -> (Point, F64, Point, F64)? {
  a = try spot_of(machine, pose, joint.first.anchor)
  b = try spot_of(machine, pose, joint.second.anchor)
  (to_a, to_b) = (entered(joint.first.length), entered(joint.second.length))
  if joint.side is :left { (a, to_a, b, to_b) } else { (b, to_b, a, to_a) }
}

spec fn goes_as_far_as_it_can(machine: Machine, pose: Pose) -> Bool {
  is_assembled(machine, pose, pose.joints.size)
    and if machine.joints.get(pose.joints.size) is some(next) { is_jammed(machine, pose, next) }
}

spec fn is_jammed(machine: Machine, pose: Pose, joint: Joint) -> Bool {
  is_stuck(machine, pose, joint, :too_far_apart) or is_stuck(machine, pose, joint, :too_close)
}

spec fn is_stuck(machine: Machine, pose: Pose, joint: Joint, cause: Cause) -> Bool {
  (a, to_a, b, to_b) = hold_of(machine, pose, joint) else return false
  if is_rigid(machine, joint) and is_flat(gap_between(a, b), to_a, to_b) { return false }
  room = room_for(machine, joint)
  match cause {
    :too_far_apart => is_too_wide(gap_between(a, b), to_a, to_b, room)
    :too_close => is_too_narrow(gap_between(a, b), to_a, to_b, room)
    :too_sudden => false
  }
}

// How far a joint has to stay from the line through its anchors.
spec fn room_for(machine: Machine, joint: Joint) -> F64 {
  if is_rigid(machine, joint) { 0.0 } else { 0.5 }
}

// The joint's anchors are both on the board, or are the two ends of one of the machine's bars.
spec fn is_rigid(machine: Machine, joint: Joint) -> Bool {
  (joint.first.anchor is :pivot(_) and joint.second.anchor is :pivot(_))
    or spans(joint, :pivot(0), :crank)
    or any index, other in machine.joints {
      spans(joint, other.first.anchor, :joint(index))
        or spans(joint, other.second.anchor, :joint(index))
    }
}

spec fn spans(joint: Joint, a: Node, b: Node) -> Bool {
  (joint.first.anchor == a and joint.second.anchor == b)
    or (joint.first.anchor == b and joint.second.anchor == a)
}

// The poses are whole, and in order from one angle to the other.
spec fn lies_between(machine: Machine, poses: [Pose], from: F64, to: F64) -> Bool {
  every i, pose in poses {
    is_assembled(machine, pose, machine.joints.size)
      and from <= pose.angle <= to
      and (i == 0 or poses[i - 1].angle <= pose.angle)
  }
}

// A crank that starts at `start` gets to `a` no later than to `b`. It only gets to an angle that's
// below its start by going through 0°.
spec fn comes_no_later(a: F64, b: F64, start: Int) -> Bool {
  if (a < F64(start)) == (b < F64(start)) { a <= b } else { b < F64(start) }
}

spec fn are_in_order(poses: [Pose]) -> Bool {
  every later in 0..poses.size {
    every i in 0..later { poses[i].angle <= poses[later].angle }
  }
}

spec fn is_on_way(angle: F64, from: Int, to: Int) -> Bool { comes_no_later(angle, F64(to), from) }

spec fn is_drawn_in(machine: Machine, poses: [Pose], place: Point) -> Bool {
  any pose in poses {
    identical(some(place), spot_of(machine, pose, machine.pen))
      and if machine.stroke is some(stroke) { is_on_way(pose.angle, stroke.from, stroke.to) }
  }
}

spec fn joins_pen_places(machine: Machine, poses: [Pose], line: [Point]) -> Bool {
  line.size == poses.size and every i, pose in poses {
    identical(some(line[i]), spot_of(machine, pose, machine.pen))
  }
}

spec fn spot_of(machine: Machine, pose: Pose, node: Node) -> Point? {
  match node {
    :pivot(index) => entered_place(try machine.pivots.get(index))
    :crank => pose.crank
    :joint(index) => pose.joints.get(index)
  }
}

// The claims read the player's numbers for themselves, so a slip in the code's conversion shows.
spec fn entered(length: Mm) -> F64 { F64(length.units) / 10.0 }
spec fn entered_place(spot: Spot) -> Point { Point { x: entered(spot.x), y: entered(spot.y) } }

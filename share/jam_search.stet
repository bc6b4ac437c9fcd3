// Looks for a jam between two steps.
//
// A joint can jam and come free again within a degree, or its anchors can pass each other, so that
// it would jump to its mirror position. Neither shows in the poses at whole degrees.
import ./geometry { Point, distance, to_float }
import ./machine { Bar, Joint, Machine }
import ./motion_spec { goes_as_far_as_it_can, is_assembled }
import ./poses { Degrees, Pose, assemble, halfway, place_of }
import ./triangle { clearance }

// This keeps the work for a turn small, whatever machine is sent. An entry can't be taken back, so
// a machine that needs more is stopped, and isn't given the benefit of the doubt.
pub const max_jam_halvings = 1_500

// A gap that's only over its limit by this much isn't worth a closer look.
const rounding = 1e-7

// The pose at the next whole degree, unless one of its joints is stuck on the way there.
pub fn step_to(machine: Machine, poses: [Pose], angle: Degrees, edit halvings: Int) -> Pose {
  proved require if poses.last() is some(before) { before.angle <= angle }
  proved require halvings <= max_jam_halvings

  claim is_assembled(machine, result, result.joints.size)
  claim halvings > max_jam_halvings or goes_as_far_as_it_can(machine, result)
  claim (poses.last()?.angle else angle) <= result.angle <= angle
  claim if result.joints.size == machine.joints.size {
    result.angle == angle and halvings <= max_jam_halvings
  }

  after = assemble(machine, angle)
  before = poses.last() else return after

  // Nearly always, the last two steps show that there's nothing to look for.
  if poses.size >= 2
      and first_in_doubt(machine, after.joints.size, poses[poses.size - 2], before, after) is none {
    return after
  }

  stuck_between(machine, before, after, edit halvings) else after
}

// Looks for a pose on the way that has fewer joints than `after`, by halving each stretch that's in
// doubt, the widest first. If the halvings run out, it gives a pose that stops short of the joint
// that's still in doubt.
fn stuck_between(machine: Machine, before: Pose, after: Pose, edit halvings: Int) -> Pose? {
  proved require before.angle <= after.angle, halvings <= max_jam_halvings

  claim if result is some(pose) {
    is_assembled(machine, pose, pose.joints.size)
      and (halvings > max_jam_halvings or goes_as_far_as_it_can(machine, pose))
      and pose.joints.size < after.joints.size
      and before.angle <= pose.angle <= after.angle
  } else {
    halvings <= max_jam_halvings
  }

  var doubts = Deque<(Pose, Pose)>()
  doubts.push_back((before, after))
  while doubts.pop_front() is some((from, to)) {
    invariant halvings <= max_jam_halvings
    invariant every doubt in doubts {
      before.angle <= doubt.0.angle <= doubt.1.angle <= after.angle
    }

    middle = assemble(machine, halfway(from.angle, to.angle))
    if middle.joints.size < after.joints.size { return middle }
    joint = first_in_doubt(machine, after.joints.size, from, middle, to) else continue
    halvings += 1
    if halvings > max_jam_halvings {
      return Pose { ..middle, joints: copy middle.joints[..joint] }
    }

    doubts.push_back((from, middle))
    doubts.push_back((middle, to))
  }

  none
}

// The first of `count` joints that may be stuck somewhere from `from` to `to`.
pub fn first_in_doubt(machine: Machine, count: Size, from: Pose, middle: Pose, to: Pose) -> Size? {
  claim if result is some(index) { index < count }

  machine.joints[..count].find_where(joint => {
    (first, between, last) =
      (span_of(machine, from, joint), span_of(machine, middle, joint), span_of(machine, to, joint))
    if not (is_small_change(first, between) and is_small_change(between, last)) { return true }
    not machine.is_plate(joint) and not stays_clear(joint, first.gap, between.gap, last.gap)
  })
}

// The way from a joint's first anchor to its second, and how long that is.
data Span { way: Point, gap: F64 }

fn span_of(machine: Machine, pose: Pose, joint: Joint) -> Span {
  (a, b) =
    (place_of(machine, pose, joint.first.anchor), place_of(machine, pose, joint.second.anchor))
  Span { way: Point { x: b.x - a.x, y: b.y - a.y }, gap: distance(a, b) }
}

// If a joint's anchors swing by more than this, which is about 11°, three poses say too little
// about it or about the joints after it.
fn is_small_change(a: Span, b: Span) -> Bool { distance(a.way, b.way) <= 0.2 * min(a.gap, b.gap) }

// Whether the gap between a joint's anchors keeps well within its limits. A gap that only curves
// one way strays from a steady change by at most twice what it does in the middle. This allows for
// eight times, since some curve both ways.
fn stays_clear(joint: Joint, first: F64, middle: F64, last: F64) -> Bool {
  stray = 8.0 * (middle - (first + last) / 2.0).abs() - rounding
  (a, b) = (extent_of(joint.first), extent_of(joint.second))
  max((a - b).abs(), clearance) <= min(first, last) - stray and max(first, last) + stray <= a + b
}

// How far a bar reaches along the line through the anchors, when its joint is only just clear of
// it.
fn extent_of(bar: Bar) -> F64 {
  length = to_float(bar.length)
  (length * length - clearance * clearance).sqrt()
}

// A machine, as a player enters it. motion.stet makes it move.
import ./geometry { Mm, Spot }

pub const max_pivots = 6
pub const max_joints = 12
pub const shortest_bar = 2
pub const longest_bar = 300

pub type Length = Mm
  where shortest_bar <= it <= longest_bar, "A bar has to be from 2 to 300 mm long."

// One of a machine's points. `crank` is the crank's tip, and the others count from 0.
pub type Node = pivot(Size) | crank | joint(Size)

// The name that people see.
pub fn Node.label(self) -> Text {
  match self {
    :pivot(index) => "P{index + 1}"
    :crank => "C"
    :joint(index) => "J{index + 1}"
  }
}

pub fn Node.is_among(self, pivot_count: Size, joint_count: Size) -> Bool {
  match self {
    :pivot(index) => index < pivot_count
    :crank => true
    :joint(index) => index < joint_count
  }
}

pub data Bar { anchor: Node, length: Length }

// Two bars can meet in two places, which mirror each other. This says which is meant, for someone
// who looks from the first bar's anchor toward the second's.
pub type Side = left | right

pub data Joint { first: Bar, second: Bar, side: Side }
  where first.anchor != second.anchor, "A joint has to hang from two different points."

pub fn Joint.hangs_from(self, node: Node) -> Bool {
  @first.anchor == node or @second.anchor == node
}

pub type Angle = Int where 0 <= it <= 359, "An angle has to be a whole number from 0 to 359."

// The part of a turn that the pen is down for. It runs counterclockwise, through 0° if need be, and
// includes both ends.
pub data Stroke { from: Angle, to: Angle } where from != to, "The two angles have to be different."

// The crank turns about the first pivot. With no stroke, the pen is down all the way round.
pub data Machine {
  pivots: List<Spot>,
  crank: Length,
  joints: List<Joint>,
  pen: Node,
  stroke: Stroke? = none,
}
  where 1 <= pivots.size <= max_pivots and joints.size <= max_joints,
    "A machine has from 1 to 6 pivots, and up to 12 joints.",
    hang_in_order(joints, pivots.size), "Each joint has to hang from earlier points.",
    pen is not :pivot(_) and pen.is_among(pivots.size, joints.size),
    "The pen has to be on the crank or on a joint."

fn hang_in_order(joints: [Joint], pivot_count: Size) -> Bool {
  joints.size.all_below(index => {
    joints[index].first.anchor.is_among(pivot_count, index)
      and joints[index].second.anchor.is_among(pivot_count, index)
  })
}

// 360° is the same place as 0°.
pub fn Machine.is_pen_down_at(self, degrees: F64) -> Bool {
  stroke = @stroke else return true
  (degrees - F64(stroke.from)).floor_mod(360.0) <= F64((stroke.to - stroke.from).floor_mod(360))
}

// The crank counts as a bar. The board, which holds the pivots, doesn't.
pub fn Machine.bar_count(self) -> Int { 1 + 2 * @joints.size }

// The points that come before the joint at `index`, which are those that it may hang from.
pub fn Machine.nodes_before(self, index: Size) -> List<Node> {
  List.filled_by(@pivots.size, i => Node.pivot(i))
    + [Node.crank]
    + List.filled_by(index, i => Node.joint(i))
}

pub fn Machine.nodes(self) -> List<Node> { @nodes_before(@joints.size) }

// Whether a joint's anchors are held at a fixed distance, by a bar or by the board. The three
// points then move as one rigid plate, which can't fold over even if it's flat.
pub fn Machine.is_plate(self, joint: Joint) -> Bool {
  (joint.first.anchor is :pivot(_) and joint.second.anchor is :pivot(_))
    or @base_of(joint) is not none
}

// The length of the bar that joins a joint's anchors, if one does.
pub fn Machine.base_of(self, joint: Joint) -> Length? {
  (a, b) = (joint.first.anchor, joint.second.anchor)
  if @bar_from(a, b) is some(length) { length } else { @bar_from(b, a) }
}

fn Machine.bar_from(self, from: Node, to: Node) -> Length? {
  match to {
    :crank if from == :pivot(0) => @crank
    :joint(index) if from == @joints[index].first.anchor => @joints[index].first.length
    :joint(index) if from == @joints[index].second.anchor => @joints[index].second.length
    else => none
  }
}

// A machine at one angle of its crank.
import /share/geometry { Point, between, distance, to_float }
import /share/machine { Joint, Machine, Node }
import /share/poses { Pose, hang, place_of }
import ./frame { Frame }
import ./sheet { Line }

// In the pose of a stop, the joint that's named is marked, and later ones aren't drawn.
pub view Linkage(machine: Machine, pose: Pose, frame: Frame) {
  live hub = machine.pivots[0].point()

  <g class="linkage">
    <circle class="orbit" cx={@hub.x} cy={@hub.y} r={to_float(machine.crank)}/>
    for i, place in pose.joints key i {
      <Bars machine={machine} pose={pose} joint={machine.joints[i]} place={place}/>
    }
    if pose.joints.size < machine.joints.size {
      <StuckJoint machine={machine} pose={pose} frame={frame}/>
    }
    <Line class="bar crank" points={[@hub, pose.crank]}/>
    for node in machine.nodes_before(pose.joints.size) key node.label() {
      <Pin
        node={node}
        is_pen={node == machine.pen}
        class.lifted={node == machine.pen and not machine.is_pen_down_at(pose.angle)}
        transform={frame.marker_at(place_of(machine, pose, node))}
      />
    }
  </g>
}

// Marks on the crank's circle where the machine stops.
pub view StopMark(machine: Machine, angle: Int, frame: Frame) {
  live radians = F64(angle).to_radians()
  live place = along_heading(machine.pivots[0].point(), @radians, to_float(machine.crank))

  <g class="stop-mark" transform={frame.marker_at(@place)}>
    <g class="marker">
      <path d="M-13 0H13" transform="rotate({-angle})"/>
      <text x={32.0 * @radians.cos()} y={-26.0 * @radians.sin()}>"{angle}°"</text>
    </g>
  </g>
}

view Bars(machine: Machine, pose: Pose, joint: Joint, place: Point) {
  live corners = [
    place_of(machine, pose, joint.first.anchor),
    place,
    place_of(machine, pose, joint.second.anchor),
  ]

  <Line class="bar" class.plate={machine.is_plate(joint)} points={@corners}/>
}

view StuckJoint(machine: Machine, pose: Pose, frame: Frame) {
  live joint = machine.joints[pose.joints.size]
  live ends = loose_ends(machine, pose)

  <g class="stuck">
    <Line class="bar loose first" points={[place_of(machine, pose, @joint.first.anchor), @ends.0]}/>
    <Line
      class="bar loose second"
      points={[place_of(machine, pose, @joint.second.anchor), @ends.1]}
    />
    <Pin node={:joint(pose.joints.size)} is_pen={false} transform={frame.marker_at(@ends.0)}/>
  </g>
}

// Where the stopped joint's two bars end, if each keeps its length and reaches for the other. They
// meet unless it has jammed.
pub fn loose_ends(machine: Machine, pose: Pose) -> (Point, Point) {
  joint = machine.joints[pose.joints.size]
  if hang(machine, pose, joint) is some(place) { return (place, place) }
  (a, b) =
    (place_of(machine, pose, joint.first.anchor), place_of(machine, pose, joint.second.anchor))
  (to_a, to_b) = (to_float(joint.first.length), to_float(joint.second.length))
  gap = distance(a, b)
  if gap > max(to_a, to_b) {
    return (between(a, b, to_a / gap), between(b, a, to_b / gap))
  }

  // They're folded, so both point away from the longer one's anchor.
  heading = if to_a >= to_b { (b.y - a.y).atan2(b.x - a.x) } else { (a.y - b.y).atan2(a.x - b.x) }
  (along_heading(a, heading, to_a), along_heading(b, heading, to_b))
}

fn along_heading(from: Point, radians: F64, length: F64) -> Point {
  Point { x: from.x + length * radians.cos(), y: from.y + length * radians.sin() }
}

view Pin(node: Node, is_pen: Bool, ...g) {
  <g class="pin" class.pen={is_pen} ...>
    <g class="marker">
      if node is :pivot(_) { <path class="stand" d="M0 0L11 19H-11ZM-15 19H15"/> }
      <circle r="6.5"/>
      <text x="11" y="-10">{node.label()}</text>
    </g>
  </g>
}

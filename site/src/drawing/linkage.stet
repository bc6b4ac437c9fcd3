// A machine at one angle of its crank.
import /share/geometry { Point, to_float }
import /share/machine { Joint, Machine, Node }
import /share/motion { Pose, place_of }
import ./frame { Frame }
import ./sheet { Line }

// The pose of a jam lacks its later joints, so those aren't drawn.
pub view Linkage(machine: Machine, pose: Pose, frame: Frame) {
  live hub = machine.pivots[0].point()

  <g class="linkage">
    <circle class="orbit" cx={@hub.x} cy={@hub.y} r={to_float(machine.crank)}/>
    for i, place in pose.joints key i {
      <Bars machine={machine} pose={pose} joint={machine.joints[i]} place={place}/>
    }
    <Line class="bar crank" points={[@hub, pose.crank]}/>
    for node in machine.nodes_before(pose.joints.size) key node.label() {
      <Pin
        node={node}
        is_pen={node == machine.pen}
        transform={frame.marker_at(place_of(machine, pose, node))}
      />
    }
  </g>
}

view Bars(machine: Machine, pose: Pose, joint: Joint, place: Point) {
  live corners = [
    place_of(machine, pose, joint.first.anchor),
    place,
    place_of(machine, pose, joint.second.anchor),
  ]

  <Line class="bar" class.plate={machine.is_plate(joint)} points={@corners}/>
}

view Pin(node: Node, is_pen: Bool, ...g) {
  <g class="pin" class.pen={is_pen} ...>
    <g class="marker">
      if node is :pivot(_) { <path class="stand" d="M0 0L11 19H-11ZM-15 19H15"/> }
      <circle r="6.5"/>
      <text x="11" y="-10">{node.label()}</text>
    </g>
  </g>
}

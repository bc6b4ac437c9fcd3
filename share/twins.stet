// When two machines count as the same, so that a contest takes only the first.
import ./geometry { Spot }
import ./machine { Bar, Machine, Node }

// They match number for number, once pivots that hold no bar are left out, and whichever of a
// joint's bars is written first.
pub fn are_twins(a: Machine, b: Machine) -> Bool {
  // The workbench asks this of every entry as a point is dragged, and most differ at a glance.
  a.crank == b.crank and a.pen == b.pen and a.stroke == b.stroke and parts_of(a) == parts_of(b)
}

// Each joint is on the left for someone who looks from its first bar's anchor to its second's.
data Parts { pivots: List<Spot>, joints: List<(Bar, Bar)> }

fn parts_of(machine: Machine) -> Parts {
  used = List.filled_by(machine.pivots.size, index => index).filter(index => {
    index == 0 or machine.joints.any(joint => joint.hangs_from(:pivot(index)))
  })

  joints = machine.joints.map(joint => {
    (first, second) = (renumbered(joint.first, used), renumbered(joint.second, used))
    if joint.side is :left { (first, second) } else { (second, first) }
  })

  Parts { pivots: used.map(index => machine.pivots[index]), joints }
}

// Counts only the pivots that are used.
fn renumbered(bar: Bar, used: [Int]) -> Bar {
  :pivot(index) = bar.anchor else return bar
  Bar { ..bar, anchor: Node.pivot(used.count(it => it < index)) }
}

import random
import ./geometry { Mm }
import ./machine { compass, four_bar, joint, lambda, stroked }
import ./samples

test "a machine is its own twin, however it's written" (seed: u64) {
  var rng = random.new(seed)
  machine = samples.tight_machine(edit rng)
  expect are_twins(samples.disguised(edit rng, machine), samples.disguised(edit rng, machine))
}

fn nudged(length: Mm) -> Mm {
  if length < 150 { length + 0.1 } else { length - 0.1 }
}

test "any change to a part that's in use makes another machine" (seed: u64) {
  var rng = random.new(seed)
  machine = samples.tight_machine(edit rng)
  if machine.joints.is_empty() { return }
  index = rng.below(machine.joints.size)
  was = machine.joints[index]
  var changed = copy machine
  match each(0..7) {
    0 => changed.crank = nudged(machine.crank)
    1 => changed.pen = if machine.pen is :crank { :joint(index) } else { :crank }
    2 => changed.pivots[0].x = nudged(machine.pivots[0].x)
    3 => changed.joints[index].first.length = nudged(was.first.length)
    4 => changed.joints[index].side = if was.side is :left { :right } else { :left }
    5 => {
      :pivot(held) = was.second.anchor else return
      changed.pivots[held].y = nudged(machine.pivots[held].y)
    }
    else => {
      other = machine.nodes_before(index).first_where(it => not was.hangs_from(it)) else return
      if other is :pivot(_) and was.first.anchor is :pivot(_) { return }
      changed.joints[index].first.anchor = other
    }
  }

  expect not are_twins(machine, samples.disguised(edit rng, changed))
}

test "machines that differ only in their stroke aren't twins" {
  machine = stroked(lambda(), 90, 270)
  expect are_twins(machine, machine)
  other = each(
    lambda(),
    stroked(lambda(), 270, 90),
    stroked(lambda(), 91, 270),
    stroked(lambda(), 90, 269),
  )
  expect not are_twins(machine, other)
}

test "a spare joint, or pivots in another order, make another machine" {
  expect not are_twins(Machine { ..lambda(), pen: :joint(0) }, four_bar(40, 100, 100, 80))
  (near, far) = (Spot { x: 10, y: 10 }, Spot { x: 20, y: 10 })
  hub = copy compass(50).pivots
  expect not are_twins(
    Machine {
      ..compass(50),
      pivots: hub + [near, far],
      joints: [joint(:pivot(1), 9, :pivot(2), 8)],
    },
    Machine {
      ..compass(50),
      pivots: hub + [far, near],
      joints: [joint(:pivot(2), 9, :pivot(1), 8)],
    },
  )
}

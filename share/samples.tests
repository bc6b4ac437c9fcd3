// Random machines and targets, of every size that someone may enter.
import random { Rng }
import ./geometry { Mm, Point, Spot }
import ./machine { Joint, Length, Machine, Node, Side, joint, stroked }
import ./model
import ./target { Corners, Target }

fn any_spot(edit rng: Rng) -> Spot {
  Spot { x: Mm.units(rng.below(4001)), y: Mm.units(rng.below(3001)) }
}

// Its lines may be tiny or cross the board, and it may repeat a corner or go back on itself.
pub fn any_target(edit rng: Rng) -> Target {
  var spots: List<Spot> = [any_spot(edit rng)]
  count = rng.choice([2, 3, 4, 7, 20, 60]) else never
  while spots.size < count {
    last = copy spots[spots.size - 1]
    spots.push(match rng.below(6) {
      0 => rng.choice(spots) else never
      1 => Spot { ..last, y: if last.y < 150 { last.y + 0.1 } else { last.y - 0.1 } }
      else => any_spot(edit rng)
    })
  }

  corners = Corners.of(spots) else return any_target(edit rng)
  Target { corners, is_loop: rng.chance(0.5) }
}

// Its bars often only just reach, or only just fold. The last joint may jam at a whole degree, and
// any of them may jam between two.
pub fn tight_machine(edit rng: Rng) -> Machine {
  var pivots = List<Spot>()
  for _ in 0..=rng.below(6) { pivots.push(any_spot(edit rng)) }
  crank = Mm.units(20 + rng.below(if rng.chance(0.5) { 2981 } else { 800 }))
  var machine = Machine { pivots, crank, joints: [], pen: :crank }
  var steps = List.filled_by(360, angle => model.places_at(machine, F64(angle)))
  wanted = 1 + rng.below(12)
  for _ in 0..200 {
    added = tight_joint(edit rng, machine, steps) else continue
    track = steps.filter_map(places => model.hung(machine, places, added, clearance: 0.5))
    if track.size < steps.size and rng.chance(0.85) { continue }
    machine.joints.push(added)
    if track.size < steps.size or machine.joints.size == wanted { break }
    for angle, place in track { steps[angle].push(place) }
  }

  machine.pen = rng.choice(machine.nodes()[machine.pivots.size..]) else never
  machine
}

// The sum of its bars fits its anchors' widest gap, and their difference fits the narrowest.
fn tight_joint(edit rng: Rng, machine: Machine, steps: [List<Point>]) -> Joint? {
  [a, b] = rng.sample(machine.nodes(), 2) else return none
  gaps = steps.map(it => model.gap_for(machine, it, a, b))
  tenths = gaps.map(gap => (gap * 10.0).round().to_int_clamped())
  (narrowest, widest) = (try tenths.min(), try tenths.max())
  sum = widest + if rng.chance(0.4) { rng.below(2) } else { rng.below(2000) }
  difference = narrowest - if rng.chance(0.3) { rng.below(2) } else { rng.below(narrowest + 1) }
  longer = try Length.of(Mm.units((sum + difference) / 2))
  shorter = try Length.of(Mm.units(sum) - longer)
  side: Side = if rng.chance(0.5) { :left } else { :right }
  if rng.chance(0.5) {
    joint(a, longer, b, shorter, side)
  } else {
    joint(a, shorter, b, longer, side)
  }
}

// It has up to three joints. Each hangs from the last point and from a pivot that this only just
// misses, so it whips round. The last one does so at about this angle.
pub fn whipping_machine(edit rng: Rng, degrees: F64) -> Machine {
  crank = Mm.units(300 + rng.below(2700))
  var machine = Machine { pivots: [any_spot(edit rng)], crank, joints: [], pen: :crank }
  for _ in 0..=rng.below(3) {
    (here, ahead) = (model.last_place(machine, degrees), model.last_place(machine, degrees + 1e-9))
    across = (ahead.x - here.x).atan2(here.y - ahead.y)
    miss = if rng.chance(0.5) { 0.7 + 2.0 * rng.float() } else { -0.7 - 2.0 * rng.float() }
    pivot = Point { x: here.x + miss * across.cos(), y: here.y + miss * across.sin() }.spot()
      else return whipping_machine(edit rng, degrees)

    // The last point moves on a circle, so it's never further from the pivot than across that.
    radius = machine.joints.last()?.second.length else crank
    length = Length.of(radius + Mm.units(20 + rng.below(400)))
      else return whipping_machine(edit rng, degrees)
    side: Side = if rng.chance(0.5) { :left } else { :right }
    machine.pivots.push(pivot)
    machine.joints.push(joint(machine.pen, length, :pivot(machine.pivots.size - 1), length, side))
    machine.pen = :joint(machine.joints.size - 1)
  }

  machine
}

// The same machine, with its pen down for a stroke that's often tiny, nearly whole or ends near
// `degrees` or 0°.
pub fn with_any_stroke(edit rng: Rng, machine: Machine, degrees: Int = 0) -> Machine {
  end = rng.choice([0, degrees, degrees + 1, rng.below(360), rng.below(360)]) else never
  length = rng.choice([1, 2, 359, 1 + rng.below(359), 1 + rng.below(359)]) else never
  from = if rng.chance(0.5) { end } else { end - length }
  stroked(machine, from.floor_mod(360), (from + length).floor_mod(360))
}

// The same machine, with some joints' bars written the other way round, and often a spare pivot.
pub fn disguised(edit rng: Rng, machine: Machine) -> Machine {
  var pivots = copy machine.pivots, joints = List<Joint>()
  spare = if pivots.size < 6 and rng.chance(0.7) { 1 + rng.below(pivots.size) } else { 6 }
  if spare < 6 { pivots.insert(spare, any_spot(edit rng)) }
  for it in machine.joints {
    (a, b) = (moved_past(it.first.anchor, spare), moved_past(it.second.anchor, spare))
    joints.push(
      if rng.chance(0.5) {
        joint(a, it.first.length, b, it.second.length, it.side)
      } else {
        joint(
          b,
          it.second.length,
          a,
          it.first.length,
          if it.side is :left { :right } else { :left },
        )
      }
    )
  }

  Machine { ..machine, pivots, joints }
}

fn moved_past(node: Node, spare: Int) -> Node {
  if node is :pivot(index) and index >= spare { :pivot(index + 1) } else { node }
}

// The machine that the welcome screen and the guide show: a leg of Theo Jansen's Strandbeest.
import /share/geometry { Spot }
import /share/machine { Bar, Joint, Length, Machine, Node, Side }
import /share/motion
import /share/target { Target }
import ./drawing/playback { Playback }

pub view Example() {
  <Playback machine={walking_leg} target={footstep} label="A walking leg, drawing a footstep"/>
}

const walking_leg = Machine {
  pivots: [Spot { x: 268, y: 215 }, Spot { x: 199.6, y: 201 }],
  crank: 27,
  joints: [
    hung(:crank, 90, :pivot(1), 74.7, :right),
    hung(:pivot(1), 72.2, :joint(0), 100.4, :left),
    hung(:crank, 111.4, :pivot(1), 70.7, :left),
    hung(:joint(1), 70.9, :joint(2), 66.1, :right),
    hung(:joint(2), 88.2, :joint(3), 118.3, :left),
  ],
  pen: :joint(4),
}

const footstep = Target {
  corners: [
    Spot { x: 135, y: 50 },
    Spot { x: 265, y: 50 },
    Spot { x: 235, y: 76 },
    Spot { x: 195, y: 92 },
    Spot { x: 155, y: 76 },
  ],
  is_loop: true,
}

fn hung(first: Node, to_first: Length, second: Node, to_second: Length, side: Side) -> Joint {
  Joint {
    first: Bar { anchor: first, length: to_first },
    second: Bar { anchor: second, length: to_second },
    side,
  }
}

expect motion.turn(walking_leg).stop is none

// The machine that "Design a machine" starts with.
import /share/geometry { Point, Spot }
import /share/machine { Bar, Joint, Machine }
import /share/target { Target }
import ../drawing/frame { Frame }
import ./whole { frame_of_drawing, resized, swung, with_pivots }

// A four-bar linkage whose drawing is about the target's size and lies over it, if that fits.
pub fn starter_for(target: Target) -> Machine {
  (wanted, drawn) = (Frame.around(target.path()), frame_of_drawing(four_bar))
  scale = (wanted.width / drawn.width).clamp(0.3, 1.2)
  (dx, dy) = (wanted.center.x - drawn.center.x, wanted.center.y - drawn.center.y)
  sized = resized(four_bar, scale) else return four_bar
  [0.0, 180.0, 90.0, 270.0]
      .filter_map(degrees => with_pivots(sized, point => {
        turned = swung(point, drawn.center, degrees, scale)
        Point { x: turned.x + dx, y: turned.y + dy }
      }))
      .first()
    else four_bar
}

internal const four_bar = Machine {
  pivots: [Spot { x: 170, y: 70 }, Spot { x: 250, y: 70 }],
  crank: 30,
  joints: [
    Joint {
      first: Bar { anchor: :crank, length: 80 },
      second: Bar { anchor: :pivot(1), length: 65 },
      side: :left,
    },
    Joint {
      first: Bar { anchor: :crank, length: 90 },
      second: Bar { anchor: :joint(0), length: 55 },
      side: :left,
    },
  ],
  pen: :joint(1),
}

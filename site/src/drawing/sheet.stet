// The blueprint that machines are drawn on, and the lines on it. Its styles are in drawing.css.
import /share/geometry { Point, board_height, board_width }
import /share/machine { Machine }
import /share/motion
import /share/motion { Run }
import /share/pen_lines
import /share/scoring { Gap }
import /share/target { Target }
import ./frame { Frame }

// Its children are drawn in the board's own coordinates.
pub view Sheet(frame: Frame, children: view(), ...svg) {
  <svg class="sheet" viewBox={frame.view_box()} ...>
    <g transform="scale(1 -1)">
      <rect class="board" width={board_width} height={board_height}/>
      <path class="grid" d={fine_grid}/>
      <path class="grid bold" d={bold_grid}/>
      <Rulers frame={frame}/>
      children()
    </g>
  </svg>
}

const fine_grid = grid_lines(10)
const bold_grid = grid_lines(50)

fn grid_lines(spacing: Int) -> Text {
  var path = ""
  for x in 0..=board_width by spacing { path.add("M{x} 0V{board_height}") }
  for y in 0..=board_height by spacing { path.add("M0 {y}H{board_width}") }
  path
}

// The numbers follow the frame's edges, so they stay in sight when it moves. Those near a corner
// would overlap, and are left out.
view Rulers(frame: Frame) {
  live inner = frame.zoomed(1.15)

  <g class="rulers" aria-hidden="true">
    for x in 0..=board_width by 50 if (F64(x) - frame.center.x).abs() < @inner.width / 2.0 {
      <g transform={frame.marker_at(Point { x: F64(x), y: frame.bottom() })}>
        <text class="marker" y="-8" text-anchor="middle">"{x}"</text>
      </g>
    }
    for y in 0..=board_height by 50 if (F64(y) - frame.center.y).abs() < @inner.height() / 2.0 {
      <g transform={frame.marker_at(Point { x: frame.left(), y: F64(y) })}>
        <text class="marker" x="7" y="4">"{y}"</text>
      </g>
    }
  </g>
}

pub view Line(points: [Point], ...polyline) {
  <polyline points={points.map(coordinates).join(" ")} .../>
}

// What the pen draws, over the rest of its way, which is faint.
pub view PenPath(machine: Machine, run: Run) {
  live drawn = pen_lines.drawn(run, machine)
  live lifted = pen_lines.lifted(run, machine)

  for i, line in @lifted key i { <Line class="lifted-way" points={line}/> }
  for i, line in @drawn key i { <Line class="trace" points={line}/> }
}

// A hair for each of the distances that the miss is the average of.
pub view Gaps(gaps: [Gap]) {
  <path
    class="gaps"
    d={gaps.map(gap => "M{coordinates(gap.from)}L{coordinates(gap.to)}").join("")}
  />
}

fn coordinates(point: Point) -> Text { "{point.x.to_fixed(2)},{point.y.to_fixed(2)}" }

pub view Legend(machine: Machine, edit shows_gaps: Bool) {
  <div class="legend">
    <span class="key-target">"Target"</span>
    <span class="key-trace">"Pen's path"</span>
    if machine.stroke is not none { <span class="key-lifted">"Pen lifted"</span> }
    <label><input type="checkbox" role="switch" checked={edit @shows_gaps}/> "Show the gaps"</label>
  </div>
}

// A small picture of a target, with what a machine draws over it.
pub view Thumbnail(target: Target, machine: read Machine? = none) {
  live drawn = if machine is some(it) { pen_lines.drawn(motion.turn(it), it) } else { [] }

  <svg
    class="sheet thumbnail"
    viewBox={Frame.around(target.path() + @drawn.flatten()).view_box()}
    aria-hidden="true"
  >
    <g transform="scale(1 -1)">
      <Line class="target" points={target.path()}/>
      for i, line in @drawn key i { <Line class="trace" points={line}/> }
    </g>
  </svg>
}

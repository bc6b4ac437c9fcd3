// A published machine at work on its target.
import extra/zoomable { Zoomable }
import /share/machine { Machine }
import /share/motion
import /share/pen_lines
import /share/scoring
import /share/target { Target }
import ./crank { CrankControls, crank }
import ./frame { Frame }
import ./linkage { Linkage }
import ./sheet { Gaps, Legend, Line, PenPath, Sheet }

pub view Playback(machine: Machine, target: Target, label: Str) {
  live run = motion.turn(machine)
  live path = target.path()
  live frame = Frame.fitting(machine, @run, target)

  // An entry never changes, so one stays that an earlier release let through and this one stops.
  live turning = crank(stop_angle: @run.stop?.angle, starts_turning: true)
  var shows_gaps = false

  <div class="stage">
    <Zoomable label={label}>
      <Sheet frame={@frame} role="img" aria-label={label}>
        if @shows_gaps and @run.stop is none {
          <Gaps gaps={scoring.gaps(pen_lines.scored(@run, machine), target)}/>
        }
        <Line class="target" points={@path}/>
        <PenPath machine={machine} run={@run}/>
        <Linkage machine={machine} pose={@run.pose_at(@turning.angle)} frame={@frame}/>
      </Sheet>
    </Zoomable>
    <CrankControls crank={@turning}/>
    <Legend machine={machine} shows_gaps={edit @shows_gaps}/>
    if @run.stop is some(stop) {
      <p class="alert warning">
        "{stop.message()}. That wasn't found until after this entry was published, so it keeps its score."
      </p>
    }
  </div>
}

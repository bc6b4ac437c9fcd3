// Turning the crank on the screen, by itself or by hand.
import icons { Icon }
import /share/motion { full_turn }

const degrees_per_second = 80.0

// If a machine doesn't go round, its crank stops at `stop_angle`.
pub helper crank(stop_angle: Int?, starts_turning: Bool) {
  var position = 0.0
  pub var is_turning = false
  pub live angle = @position.to_int_clamped(0, stop_angle else full_turn)

  task start {
    if starts_turning and not Window.matches_media("(prefers-reduced-motion: reduce)") {
      @is_turning = true
    }
  }

  task turn {
    run while @is_turning

    var last_frame = await Window.next_frame()
    loop {
      now = await Window.next_frame()

      // A hidden tab gets no frames, so the gap is limited.
      advance(min(now - last_frame, 250.0) / 1000.0 * degrees_per_second)
      last_frame = now
    }
  }

  fn advance(degrees: F64) {
    if stop_angle is some(stop) and @position + degrees >= F64(stop) {
      set(stop)
    } else {
      @position = (@position + degrees).floor_mod(F64(full_turn))
    }
  }

  // Stops the crank at this angle.
  pub fn set(degrees: Int) { (@position, @is_turning) = (F64(degrees), false) }

  pub fn toggle() {
    if stop_angle == some(@angle) { @position = 0.0 }
    @is_turning = not @is_turning
  }
}

pub view CrankControls(crank: crank) {
  <div class="crank-controls">
    <button
      class="icon"
      aria-label={if crank.is_turning { "Stop the crank" } else { "Turn the crank" }}
      on.click={crank.toggle()}
    >
      <Icon name={if crank.is_turning { icons.pause } else { icons.play }}/>
    </button>
    <input
      type="range"
      aria-label="Crank angle"
      min="0"
      max="360"
      value={crank.angle}
      on.input={crank.set(value)}
    />
    <span class="angle number">"{crank.angle}°"</span>
  </div>
}

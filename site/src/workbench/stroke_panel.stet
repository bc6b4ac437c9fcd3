// When the pen is down, as two angles that are typed in or found by trimming.
import widgets/toasts
import /share/contest { Challenge }
import /share/machine { Angle, Machine, Stroke }
import ../contest_status { PenRule }
import ./editor { editor }
import ./trimming { trimmed }

pub view StrokePanel(editor: editor, challenge: Challenge) {
  live is_lifting = editor.machine.stroke is not none

  fn trim() {
    machine = trimmed(editor.machine, challenge.target) catch untrimmed {
      toasts.show("Nothing was changed. {untrimmed.reason()}")
      return
    }

    editor.change(machine)
  }

  <div class="parts stroke-panel" tabindex="-1">
    <PenRule class="muted" challenge={challenge}/>
    if challenge.pen_may_lift or @is_lifting {
      <StrokeFields editor={editor}/>
      <div class="row">
        if challenge.pen_may_lift and not challenge.target.is_loop {
          <button class="small" on.click={trim()}>"Trim to the target"</button>
        }
        <button
          class="small"
          disabled={not @is_lifting}
          on.click={editor.change(Machine { ..editor.machine, stroke: none })}
        >
          "Put the pen down all the way round"
        </button>
      </div>
    }
  </div>
}

view StrokeFields(editor: editor) {
  live stroke = editor.machine.stroke

  // Angles are typed one at a time, so they may not make a stroke yet. Swapping the two passes
  // through a pair that's the same.
  var waiting: (Angle?, Angle?)? = none
  live angles = @waiting else (@stroke?.from, @stroke?.to)

  task follow_the_machine {
    restart on @stroke

    @waiting = none
  }

  fn enter(first: Angle?, second: Angle?) {
    if (first, second) is (some(from), some(to)) and from != to {
      @waiting = none
      editor.change(Machine { ..editor.machine, stroke: Stroke { from, to } })
    } else {
      @waiting = (first, second)
    }
  }

  <div class="stroke-fields" role="group" aria-label="Stroke">
    "Pen down from"
    <AngleField label="Pen down from" angle={@angles.0} on.change={enter(value, @angles.1)}/>
    "to"
    <AngleField label="Pen down to" angle={@angles.1} on.change={enter(@angles.0, value)}/>
  </div>
  if @waiting is some((from, to)) {
    <p class="warning" role="alert">
      if from == to {
        "The two angles have to be different. "
      } else {
        "Enter the other angle too. "
      }
      if @stroke is some(kept) {
        "The pen is still down from {kept.from}° to {kept.to}°."
      } else {
        "The pen is still down all the way round."
      }
    </p>
  }
}

// It goes back to `angle` if what's typed is refused.
view AngleField(label: Str, angle: Angle?, on.change: Angle) {
  fn enter(text: Str) {
    if text.to_int() is some(number) and Angle.of(number) is some(typed) { return on.change(typed) }
    toasts.show("An angle has to be a whole number from 0 to 359.", kind: :warning)
  }

  <label>
    <input
      type="number"
      step="any"
      aria-label={label}
      value={if angle is some(degrees) { "{degrees}" } else { "" }}
      on.change={enter(value)}
    />
    "°"
  </label>
}

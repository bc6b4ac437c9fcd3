// The machine that's on the workbench, and the steps that can be undone. It saves nothing itself.
import extra/undo
import /share/machine { Machine }

type Step = change(Machine) | undo | redo | drag(Machine)

// `on.change` is called when the player has finished a change, even one that made no difference.
pub helper editor(first_machine: Machine, is_locked: Bool, on.change) {
  pub var machine = first_machine
  var history = undo.History<Machine>.new(max_steps: 200)

  // A whole drag is one step to undo, which goes back to this.
  var before_drag: Machine? = none

  pub live can_undo = @history.can_undo()
  pub live can_redo = @history.can_redo()
  pub live is_dragging = @before_drag is not none

  pub fn change(changed: Machine) { make(:change(changed)) }
  pub fn undo() { make(:undo) }
  pub fn redo() { make(:redo) }

  pub fn begin_drag() { @before_drag = @machine }
  pub fn drag_to(dragged: Machine) { make(:drag(dragged)) }

  pub fn end_drag() {
    if @before_drag.take() is some(before) and before != @machine { @history.record(before) }
    on.change()
  }

  // Shows a machine that came from another tab, which Undo can take back.
  pub fn replace(other: Machine) {
    @history.record(@machine)
    @machine = other
  }

  // Whatever the player does to the machine goes through here.
  fn make(step: Step) {
    if is_locked { return }
    match step {
      :change(changed) => {
        @history.change(edit @machine, it => { it = changed })
        on.change()
      }
      :undo => if @history.undo(edit @machine) { on.change() }
      :redo => if @history.redo(edit @machine) { on.change() }
      :drag(dragged) => @machine = dragged
    }
  }
}

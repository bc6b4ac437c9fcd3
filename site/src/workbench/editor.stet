// The machine that's on the workbench. Each change is a step to undo, and is saved at once.
import browser
import calls { CallError, Edit }
import router
import extra/undo
import ../../../src/drafts { ShownDraft }
import /share/machine { Machine }
import ./belief { Belief, unanswered }

const leave_unsaved = "Your latest changes haven't been saved. Leave anyway?"

fn is_clash(failure: CallError) -> Bool { failure.code == "changed_elsewhere" }

// `stored` is the draft as the server has it.
pub helper editor(stored: ShownDraft) {
  pub var machine = stored.machine
  var history = undo.History<Machine>.new(max_steps: 200)

  var belief = Belief.sure(stored.machine)

  // Why the last save failed.
  pub var problem: CallError? = none

  // A field has text that hasn't been entered yet.
  var is_typing = false
  var is_dragging = false

  live needs_saving = @belief != :sure(@machine)
  pub live is_saved = not @needs_saving and not save.running
  pub live can_undo = @history.can_undo()
  pub live can_redo = @history.can_redo()

  // The next screen is loading. It won't wait for a save, so no change is taken.
  pub live is_closing = router.shown_url() != router.url

  // A link or Back waits for the work in hand to be saved, since that may yet fail.
  live is_at_work = @problem is none and (@is_typing or not @is_saved)
  live leaving = router.hold_before_leaving(@is_at_work, leave_unsaved)

  task leave_once_saved {
    run while @leaving.is_held

    if await finish_saving() { @leaving.go_on() } else { @leaving.cancel() }
  }

  // If another tab's change comes while there's work in hand here, it's shown once there isn't.
  task follow_other_tabs {
    restart on (stored.machine, @is_saved, @is_dragging)

    if @is_saved and not @is_dragging and stored.machine != @machine { use_stored() }
  }

  task guard_unsaved_work {
    run while @problem is not none

    await router.ask_before_leaving(leave_unsaved)
  }

  pub fn change(changed: Machine) {
    if @is_closing { return }
    @history.change(edit @machine, it => { it = changed })
    save()
  }

  pub fn set_typing(is_on: Bool) { @is_typing = is_on }

  pub fn start_preview() { @is_dragging = true }

  // Shows a machine partway through a drag, which is one step once it's kept.
  pub fn preview(changed: Machine) {
    if not @is_closing { @machine = changed }
  }

  pub fn keep_preview(before: Machine) {
    @is_dragging = false
    if @machine != before { @history.record(before) }
    save()
  }

  pub fn undo() {
    if not @is_closing and @history.undo(edit @machine) { save() }
  }

  pub fn redo() {
    if not @is_closing and @history.redo(edit @machine) { save() }
  }

  // These two settle a clash with another tab.
  pub fn use_stored() {
    @history.record(@machine)
    (@machine, @belief, @problem) = (stored.machine, :sure(stored.machine), none)
  }

  pub fn keep_mine() {
    @belief = :sure(stored.machine)
    save()
  }

  // Enters what has been typed, and waits for a save that's on its way, or tries again one that
  // failed. Returns whether the server then has the machine that's showing.
  pub fn finish_saving() -> Bool {
    loop {
      if @is_typing and document.active_element?.as<HTMLElement>() is some(field) { field.blur() }
      @is_typing = false
      await next_draw()
      save()
      await until not save.running
      if not @is_typing { return @is_saved }
    }
  }

  // Changes that are made while one is on its way go together in the next.
  pub action save() {
    skip if running

    @problem = none
    while @needs_saving {
      await send(@machine) catch failure {
        @problem = failure
        return
      }
    }
  }

  // The server only saves over the machine that it's told of, so each that may be this tab's own is
  // tried. If it refuses them all, the draft has another tab's.
  fn send(take sent: Machine) {
    belief_then = @belief
    before = if belief_then is :sure(_) { stored } else { await Server.drafts.one(stored.id) }
    candidates = belief_then.candidates(before.edited)
    for i, was in candidates {
      await Server.drafts.save(stored.id, Edit.of(was, sent)) catch failure {
        if is_clash(failure) and i < candidates.size - 1 { continue }
        if failure.kind is :uncertain | :failed {
          @belief = unanswered(sent, candidates, had: before.machine, edited: before.edited)
        }

        fail failure
      }

      @belief = :sure(sent)
      return
    }
  }
}

pub view SaveProblem(editor: editor) {
  if editor.problem is some(problem) {
    <div class="alert warning save-problem" role="alert">
      if is_clash(problem) {
        <p>"This draft has been changed in another tab, so your change wasn't saved."</p>
        <button class="small" on.click={editor.keep_mine()}>"Keep this one"</button>
        <button class="small" on.click={editor.use_stored()}>"Use the other"</button>
      } else {
        <p>{problem.message}</p>
        <button class="small" on.click={editor.save()}>"Save again"</button>
      }
    </div>
  }
}

// How the workbench keeps unsaved work. A change starts as text in a field or as a drag, goes to
// the editor, and is then sent by the saver. Until that's answered, these are the ways to lose it.
//
// - The player follows a link, or goes Back. `guard` enters what has been typed and waits for the
//   save, or asks first if a save has failed. For a reload, it has the browser ask.
// - Code moves to another screen, which nothing can hold up. So it awaits `finish_saving` first.
// - The player makes a change while the next screen loads. None is taken while `is_closing`.
// - The draft is published or deleted in another tab. The workbench only gives way once it's saved.
// - The screen starts over, or its query is refused. The workbench is in a layout, which outlasts
//   the screen (see screen.stet).
import browser
import router
import ./saver { saver }

const question = "Your latest changes haven't been saved. Leave anyway?"

// The next screen is loading, and won't wait for a save.
pub live is_closing = router.shown_url() != router.url

// What has to happen before a link or Back is followed.
type BeforeLeaving = nothing | finish_saving | ask

// A draft that `is_gone` has been published or deleted.
pub helper guard(saver: saver, is_gone: Bool) {
  // A field has text that hasn't been entered yet.
  var is_typing = false

  pub var has_given_way = false

  live before_leaving: BeforeLeaving = if saver.problem is not none {
    :ask
  } else if @is_typing or not saver.is_saved {
    :finish_saving
  } else {
    :nothing
  }

  live leaving = router.hold_before_leaving(@before_leaving is :finish_saving, question)

  task leave_once_saved {
    run while @leaving.is_held

    if await finish_saving() { @leaving.go_on() } else { @leaving.cancel() }
  }

  task ask_first {
    run while @before_leaving is :ask

    await router.ask_before_leaving(question)
  }

  // If the draft was published or deleted here, the workbench stays until the next screen has come.
  task give_way {
    run while is_gone and saver.is_saved and not @is_closing

    @has_given_way = true
  }

  // Enters what has been typed, and saves it all. Returns whether the server then has the machine
  // that's showing.
  pub fn finish_saving() -> Bool {
    loop {
      if @is_typing and document.active_element?.as<HTMLElement>() is some(field) { field.blur() }
      @is_typing = false
      await next_draw()
      await saver.save_and_wait()
      if not @is_typing { return saver.is_saved }
    }
  }

  pub fn set_typing(is_on: Bool) { @is_typing = is_on }
}

// Goes around every control that can change the machine.
pub view GuardedFields(guard: guard, children: view(), ...fieldset) {
  <fieldset
    role="none"
    disabled={@is_closing}
    on.input={guard.set_typing(true)}
    on.change={guard.set_typing(false)}
    on.focusout={guard.set_typing(false)}
    ...
  >
    children()
  </fieldset>
}

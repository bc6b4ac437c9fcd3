// The two ways that a draft ends: it's published, or it's deleted.
import calls
import icons { Icon }
import router
import widgets/dialog
import widgets/toasts
import ../../../src/drafts { ShownDraft }
import ../../../src/entries
import ../credit_list { CreditList }
import ../layout { Field }
import ./editor { editor }
import ./saver { saver }

pub view PublishButton(draft: ShownDraft, editor: editor, saver: saver, has_score: Bool) {
  var is_asking = false

  <button
    class="primary"
    disabled={not has_score or not draft.contest.is_open}
    on.click={@is_asking = true}
  >
    <Icon name={icons.send}/>"Publish"
  </button>
  if @is_asking {
    <PublishDialog draft={draft} editor={editor} saver={saver} on.close={@is_asking = false}/>
  }
}

view PublishDialog(draft: ShownDraft, editor: editor, saver: saver, on.close) {
  // If another tab changes the machine while this is open, the first press is stopped.
  live decision = calls.deciding_on(editor.machine)

  <dialog.Dialog aria-label="Publish this machine" on.close={on.close()}>
    <h2>"Publish this machine"</h2>
    <form
      key={draft.id}
      on.submit={
        number = await Server.entries.publish(draft.id, @decision.seen, form)
        router.replace("/entries/{number}")
        toasts.show("Your entry has been published.", kind: :success)
      }
    >
      <Field label="Title" name="title" required autocomplete="off" autofocus/>
      <label>
        "How it works, if you'd like to say" <textarea name="remarks" rows="3"></textarea>
      </label>
      if not draft.credits.is_empty() {
        <div class="stack">
          <p>"It will credit:"</p>
          <CreditList class="chain" credits={draft.credits}/>
        </div>
      }
      <p class="muted">"An entry can never be changed or taken back, and anyone may copy it."</p>
      if saver.problem is not none {
        <p class="danger">"Your latest changes have to be saved first."</p>
      }
      <footer>
        <button class="primary" disabled={not saver.is_saved}>"Publish for good"</button>
        <button type="button" on.click={on.close()}>"Not yet"</button>
      </footer>
    </form>
  </dialog.Dialog>
}

pub view DeleteButton(draft: ShownDraft, editor: editor, saver: saver) {
  live decision = calls.deciding_on(editor.machine)

  <button
    class="ghost"
    disabled={not saver.is_saved}
    on.click={
      if await dialog.confirm("Delete this draft?", accept: "Delete it", is_destructive: true) {
        await Server.drafts.delete(draft.id, @decision.seen)
        router.replace("/contests/{draft.contest.number}")
      }
    }
  >
    "Delete"
  </button>
}

// What a contest's host can do while it's open.
import editing { Draft }
import widgets/dialog
import ../../src/contests { ShownContest }
import ./layout { Field }

pub view HostTools(contest: ShownContest) {
  var is_editing = false

  fn close() {
    detail = "It will take no more entries, and it can't be opened again."
    if await dialog.confirm(
      "Close {contest.notice.title}?",
      detail,
      accept: "Close it",
      is_destructive: true,
    ) {
      await Server.contests.close(contest.number)
    }
  }

  <button class="ghost" on.click={@is_editing = true}>"Edit"</button>
  <button class="ghost" on.click={await close()}>"Close contest"</button>
  if @is_editing {
    <NoticeEditor contest={contest} on.close={@is_editing = false}/>
  }
}

view NoticeEditor(contest: ShownContest, on.close) {
  var draft = Draft.of(contest.notice)

  <dialog.Dialog aria-label="Edit this contest" on.close={on.close()}>
    <h2>"Edit this contest"</h2>
    <form
      edits={edit @draft}
      key={contest.number}
      on.submit={
        await Server.contests.update(contest.number, form)
        on.close()
      }
    >
      <Field label="Title" value={edit @draft.title} required autocomplete="off"/>
      <label>"Brief" <textarea rows="3" value={edit @draft.brief}></textarea></label>
      <Field label="Deadline, if any" type="datetime-local" value={edit @draft.deadline}/>
      <footer>
        <button class="primary">"Save"</button>
        <button type="button" on.click={on.close()}>"Cancel"</button>
      </footer>
    </form>
  </dialog.Dialog>
}

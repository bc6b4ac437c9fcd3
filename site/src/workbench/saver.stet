// Keeps the editor's machine and the server's draft the same, and says when they aren't.
import calls { CallError, Edit }
import ../../../src/drafts { ShownDraft }
import /share/machine { Machine }
import ./belief { Belief, unanswered }
import ./editor { editor }

// `stored` is the draft as it was last fetched.
pub helper saver(stored: ShownDraft, editor: editor) {
  var belief = Belief.sure(stored.machine)

  // Why the last save failed. It stays until the next one begins.
  pub var problem: CallError? = none

  pub live is_saved = @belief == :sure(editor.machine) and not save.running

  // Changes that are made while one is on its way go together in the next.
  pub action save() {
    skip if running

    @problem = none
    while @belief != :sure(editor.machine) {
      await send(editor.machine) catch failure {
        @problem = failure
        return
      }
    }
  }

  // Waits for a save that's on its way, or tries again one that failed.
  pub fn save_and_wait() {
    save()
    await until not save.running
  }

  // Tries to save over each machine that may be this tab's own. If the server refuses them all, the
  // draft has another tab's.
  fn send(take sent: Machine) {
    believed = @belief
    before = if believed is :sure(_) { stored } else { await Server.drafts.one(stored.id) }
    candidates = believed.candidates(before.edited)
    for i, was in candidates {
      await Server.drafts.save(stored.id, Edit.of(was, sent)) catch failure {
        if is_clash(failure) and i < candidates.size - 1 { continue }
        if failure.kind is :uncertain | :failed {
          @belief = unanswered(sent, candidates, had: before.machine, edited: before.edited)
        }

        fail failure
      }

      @belief = :sure(sent)
      return
    }
  }

  // If another tab's change comes while there's work in hand here, it's shown once there isn't.
  task follow_other_tabs {
    restart on (stored.machine, @is_saved, editor.is_dragging)

    if @is_saved and not editor.is_dragging and stored.machine != editor.machine { use_stored() }
  }

  // These two settle a clash with another tab.
  pub fn use_stored() {
    editor.replace(stored.machine)
    (@belief, @problem) = (:sure(stored.machine), none)
  }

  pub fn keep_mine() {
    @belief = :sure(stored.machine)
    save()
  }
}

fn is_clash(failure: CallError) -> Bool { failure.code == "changed_elsewhere" }

pub view SaveState(saver: saver) {
  <span class="muted save-state">
    if saver.is_saved { "Saved" } else if saver.problem is none { "Saving…" } else { "Not saved" }
  </span>
}

pub view SaveProblem(saver: saver) {
  if saver.problem is some(problem) {
    <div class="alert warning save-problem" role="alert">
      if is_clash(problem) {
        <p>"This draft has been changed in another tab, so your change wasn't saved."</p>
        <button class="small" on.click={saver.keep_mine()}>"Keep this one"</button>
        <button class="small" on.click={saver.use_stored()}>"Use the other"</button>
      } else {
        <p>{problem.message}</p>
        <button class="small" on.click={saver.save()}>"Save again"</button>
      }
    </div>
  }
}

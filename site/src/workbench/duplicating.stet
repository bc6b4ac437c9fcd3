// Makes a second draft from the one that's on the workbench, and opens it.
import calls { Seen }
import router
import widgets/toasts
import ../../../src/drafts { ShownDraft }
import ../contest_menu { ContestMenu }
import ./editor { editor }
import ./unsaved_work { guard }

// The id of a duplicate that's being opened. The original stays on the screen until it has loaded.
var opening: Text? = none

pub view DuplicateMenu(draft: ShownDraft, editor: editor, guard: guard) {
  task announce_duplicate {
    if @opening == draft.id {
      @opening = none
      toasts.show("This is the duplicate. The original is in My workshop.", kind: :success)
    }
  }

  action duplicate(contest: Int) {
    skip if running

    if not await guard.finish_saving() {
      toasts.show(
        "Nothing was duplicated, since your latest changes haven't been saved.",
        kind: :warning,
      )
      return
    }

    // allow(unchecked-edit): the duplicate is to have whatever machine is showing by now.
    id = await Server.drafts.duplicate(draft.id, Seen.of(editor.machine), contest)
    if router.segments().last() != draft.id { return }  // The player has gone elsewhere.

    // The original may have been changed meanwhile, and nothing holds up a move that code makes.
    if not await guard.finish_saving() {
      toasts.show(
        "The duplicate is in My workshop. This is the original, whose latest changes haven't been saved.",
        kind: :warning,
      )
      return
    }

    @opening = id
    router.push("/drafts/{id}")
  }

  <ContestMenu
    class="ghost"
    aria-busy={duplicate.running}
    label="Duplicate"
    own={draft.contest.number}
    own_label="In this contest"
    on.choose={duplicate(value)}
  />
}

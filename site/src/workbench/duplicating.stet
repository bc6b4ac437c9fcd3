// Makes a second draft from the one that's on the workbench, and opens it.
import calls { Seen }
import icons { Icon }
import router
import widgets/menus
import widgets/toasts
import ../../../src/contests { ContestChoice }
import ../../../src/drafts { ShownDraft }
import ./editor { editor }
import ./unsaved_work { guard }

// The id of a duplicate that's being opened. The original stays on the screen until it has loaded.
var opening: Text? = none

pub view DuplicateMenu(
  draft: ShownDraft,
  editor: editor,
  guard: guard,
  open_contests: [ContestChoice],
) {
  task announce_duplicate {
    if @opening == draft.id {
      @opening = none
      toasts.show("This is the duplicate. The original is in My workshop.", kind: :success)
    }
  }

  action duplicate(contest: Int) {
    skip if running

    if not await guard.finish_saving() {
      toasts.show(
        "Nothing was duplicated, since your latest changes haven't been saved.",
        kind: :warning,
      )
      return
    }

    // allow(unchecked-edit): the duplicate is to have whatever machine is showing by now.
    id = await Server.drafts.duplicate(draft.id, Seen.of(editor.machine), contest)
    if router.segments().last() != draft.id { return }  // The player has gone elsewhere.

    // The original may have been changed meanwhile, and nothing holds up a move that code makes.
    if not await guard.finish_saving() {
      toasts.show(
        "The duplicate is in My workshop. This is the original, whose latest changes haven't been saved.",
        kind: :warning,
      )
      return
    }

    @opening = id
    router.push("/drafts/{id}")
  }

  <menus.Menu class="ghost" popup_class="contest-choices" aria-busy={duplicate.running}>
    view label() { "Duplicate" <Icon name={icons.chevron_down}/> }
    <menus.MenuItem on.click={duplicate(draft.contest.number)}>"In this contest"</menus.MenuItem>
    for other in open_contests if other.number != draft.contest.number {
      <menus.MenuItem on.click={duplicate(other.number)}>{other.title}</menus.MenuItem>
    }
  </menus.Menu>
}

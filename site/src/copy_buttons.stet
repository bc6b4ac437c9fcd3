import icons { Icon }
import router
import widgets/menus
import ../../src/contests
import ../../src/drafts

// Copies an entry to a new draft, for its own contest or for any other that's open.
pub view CopyButtons(entry: Int, contest: Int) {
  live listed = Server.contests.list()
  live others =
    (@listed else []).map(it => it.contest).filter(it => it.is_open and it.number != contest)

  fn copy_to(number: Int) {
    id = await Server.drafts.copy_entry(entry, number)
    router.push("/drafts/{id}")
  }

  <div class="row">
    if not @others.is_empty() {
      <menus.Menu popup_class="contest-choices">
        view label() {
          "Copy to another contest" <Icon name={icons.chevron_down}/>
        }
        for other in @others {
          <menus.MenuItem on.click={await copy_to(other.number)}>
            {other.notice.title}
          </menus.MenuItem>
        }
      </menus.Menu>
    }
    <button class="primary" on.click={await copy_to(contest)}>
      <Icon name={icons.git_fork}/>"Copy and improve"
    </button>
  </div>
}

import icons { Icon }
import router
import ../../src/drafts
import ./contest_menu { ContestMenu }

// Copies an entry to a new draft, for its own contest or for any other that's open.
pub view CopyButtons(entry: Int, contest: Int) {
  fn copy_to(number: Int) {
    id = await Server.drafts.copy_entry(entry, number)
    router.push("/drafts/{id}")
  }

  <div class="row">
    <ContestMenu label="Copy to another contest" own={contest} on.choose={await copy_to(value)}/>
    <button class="primary" on.click={await copy_to(contest)}>
      <Icon name={icons.git_fork}/>"Copy and improve"
    </button>
  </div>
}

// What the screens share.
import avatar { Avatar }
import icons { Icon }
import router
import widgets/dialog
import widgets/toasts
import widgets/tooltips
import ../../src/account
import ../../src/contests { ShownContest }
import ./sign_in { SignInAgain }

// Goes around every screen, including the sign-in form.
pub view Layout(children: view()) {
  <title>"The Linkage Drawing Contest"</title>
  if Server.session_ended { <SignInAgain/> }

  // An invisible screen keeps its typing and its scroll position.
  <div class.signed-out={Server.session_ended}>children()</div>
  <dialog.ConfirmDialog/>
  <toasts.ToastList/>
  <tooltips.Tooltips/>

  // The last title wins, and the screen's may be private.
  if Server.session_ended { <title>"Sign in again"</title> }
}

// Goes around the screens that need an account.
pub view Shell(children: view()) in Layout {
  live name = await Server.account.my_name()
  live is_staff = await Server.account.is_staff()

  task live { await Server.follow_changes() }

  <div class="shell">
    <header>
      <a class="brand" href="/"><Icon name={icons.drafting_compass}/>"Linkage Contest"</a>
      <nav>
        <NavLink sections={["", "contests", "entries", "post"]} href="/">
          <Icon name={icons.trophy}/>"Contests"
        </NavLink>
        <NavLink sections={["workshop", "drafts"]} href="/workshop">
          <Icon name={icons.wrench}/>"My workshop"
        </NavLink>
        <NavLink sections={["guide"]} href="/guide">
          <Icon name={icons.book_open}/>"How it works"
        </NavLink>
        if @is_staff {
          <NavLink sections={["people"]} href="/people"><Icon name={icons.users}/>"People"</NavLink>
        }
      </nav>
      <div class="row">
        <a class="me" href="/account" aria-label="Your account">
          <Avatar name={@name}/>
          <span class="wide-only">{@name}</span>
        </a>
        <button class="ghost small" on.click={Server.sign_out("/")}>"Sign out"</button>
      </div>
    </header>
    children()
  </div>
}

// `sections` has the first parts of the addresses that the link stands for.
view NavLink(sections: [Str], children: view(), ...a) {
  live is_current = sections.has(router.segments().first() else "")

  <a aria-current={if @is_current { "page" }} ...>
    children()
  </a>
}

// Goes around the screens that are used without signing in.
pub view Narrow(children: view()) in Layout { <main class="flow narrow">children()</main> }

pub view BackLink(contest: ShownContest) {
  <a class="back" href="/contests/{contest.number}">
    <Icon name={icons.arrow_left}/>{contest.notice.title}
  </a>
}

// An input and its label. If what's typed is refused, Stet puts the reason after the label, inside
// the div.
pub view Field(label: Str, ...input) {<div><label>{label} <input .../></label></div>}

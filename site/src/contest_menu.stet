import icons { Icon }
import widgets/menus
import ../../src/contests

// A menu of the open contests other than `own`, newest first. With an `own_label` it begins with
// that contest, even if it has closed. It isn't drawn while it has nothing to offer.
pub view ContestMenu(label: Str, own: Int, own_label: Str? = none, on.choose: Int, ...menus.Menu) {
  live open = Server.contests.open_ones()
  live others = (@open else []).filter(it => it.number != own)

  if own_label is none and @others.is_empty() { return }
  <menus.Menu popup_class="contest-choices" ...>
    view label() { {label} <Icon name={icons.chevron_down}/> }
    if own_label is some(text) {
      <menus.MenuItem on.click={on.choose(own)}>{text}</menus.MenuItem>
    }
    for other in @others {
      <menus.MenuItem on.click={on.choose(other.number)}>{other.title}</menus.MenuItem>
    }
  </menus.Menu>
}

// However the workbench gives way to another screen, it takes no unsaved change with it.
import calls { Edit, Seen }
import test_tabs { BrowserTab, css }
import server/scenarios { TestClient, becomes_true, wait }
import /share/machine { compass, fitted_lambda }
import ../drafts
import ../main { play }
import ../contests { on_line, on_square }
import ./helpers {
  board, duplicate, open_workbench, point_at, press_at, release_at, saved_machine, set, shown_miss,
}

with scenarios, test_tabs

fn id_of(address: Str) -> Text { address.cut_last('/').1 else never }

fn has_third_pivot(tab: BrowserTab) -> Bool { tab.texts(css(".part .tag")).has("P3") }

fn mend_after_outage(tab: BrowserTab) {
  wait(1m)
  tab.set_network(:ok)
  wait(1m)
}

test "a link is followed once the changes that are on their way have been saved" {
  play(() => {
    (ann, tab) = open_workbench(compass(50), on_square)
    tab.set_network(:late_request(3s))
    for length in ["51", "52"] { set(tab, "Crank length", length) }
    tab.click("How it works")
    wait(15s)
    expect tab.address() == "/guide" and saved_machine(ann) == compass(52)
  })
}

test "a change isn't lost by following a link before its save has failed" {
  play(() => {
    (ann, tab) = open_workbench(compass(50), on_square)
    tab.set_network(:offline)
    set(tab, "Crank length", "60")
    tab.click("Your account")
    wait(1m)
    tab.set_network(:ok)
    expect tab.address().starts_with("/drafts/") and tab.value("Crank length") == "60.0"
    tab.click("Save again")
    expect saved_machine(ann) == compass(60) and tab.address().starts_with("/drafts/")
  })
}

test "no pivot is lost while a duplicate is loading" {
  play(() => {
    (ann, tab) = open_workbench(fitted_lambda(), on_line)
    original = tab.address()
    tab.set_network(:late_reply(3s), only: "drafts/one")
    duplicate(tab)
    expect becomes_true(1s, () => tab.address() != original)
    tab.set_network(:offline)
    expect tab.is_disabled("Add a pivot")
    mend_after_outage(tab)
    expect tab.is_visible("Saved") and tab.is_enabled("Add a pivot")
    expect ann.send(Server.drafts.mine()).map(it => it.machine.pivots.size) == [2, 2]
  })
}

test "no length is lost while a link's screen is loading" {
  play(() => {
    (ann, tab) = open_workbench(fitted_lambda(), on_line)
    (link, query) =
      each(("My workshop", "drafts/mine"), ("Open", "contests/one"), ("Contests", "contests/list"))
    tab.set_network(:late_reply(3s), only: query)
    tab.click(link)
    tab.set_network(:offline)
    expect tab.is_disabled("Crank length")
    mend_after_outage(tab)
    expect saved_machine(ann) == fitted_lambda()
  })
}

test "a player who turns back before the next screen has come can go on working" {
  play(() => {
    (ann, tab) = open_workbench(fitted_lambda(), on_line)
    tab.set_network(:late_reply(3s), only: "drafts/mine")
    tab.click("My workshop")
    tab.back()
    wait(5s)
    set(tab, "Crank length", "29")
    expect shown_miss(tab) == "5.98 mm" and saved_machine(ann).crank == 29
  })
}

test "a change stays if Back has shown the draft as it was before another tab changed it" {
  play(() => {
    (ann, tab) = open_workbench(fitted_lambda(), on_line)
    id = id_of(tab.address())
    tab.click("How it works")
    _ = ann.send(Server.drafts.save(id, Edit.of(fitted_lambda(), compass(9))))
    tab.set_network(:late_reply(3s), only: "drafts/one")
    tab.back()
    tab.click("Add a pivot")
    wait(10s)
    expect tab.is_visible("Not saved") and has_third_pivot(tab)
    tab.click("Keep this one")
    expect saved_machine(ann).pivots.size == 3
  })
}

test "a change stays if its draft is deleted in another tab, until the player gives it up" {
  play(() => {
    (ann, tab) = open_workbench(fitted_lambda(), on_line)
    tab.set_network(:offline)
    tab.click("Add a pivot")
    ann.send(Server.drafts.delete(id_of(tab.address()), Seen.of(fitted_lambda())))
    mend_after_outage(tab)
    expect tab.is_visible("Not saved") and has_third_pivot(tab)
    expect tab.is_visible("That draft has been published or deleted, or it isn't yours.")
    tab.set_allowed(:dialogs, true)
    tab.click("My workshop")
    expect tab.browser_messages() == ["Your latest changes haven't been saved. Leave anyway?"]
    expect tab.address() == "/workshop"
  })
}

test "a workbench with nothing unsaved goes when its draft does" {
  play(() => {
    (ann, tab) = open_workbench(fitted_lambda(), on_line)
    ann.send(Server.drafts.delete(id_of(tab.address()), Seen.of(fitted_lambda())))
    wait(5s)
    expect tab.texts(css("h1")) == ["That draft has been published or deleted, or it isn't yours."]
    tab.set_network(:late_reply(3s), only: "drafts/mine")
    tab.click("My workshop")
    expect not tab.is_visible("Workbench")
  })
}

test "one whose own button ended its draft stays until the next screen has come" {
  play(() => {
    (_, tab) = open_workbench(fitted_lambda(), on_line)
    tab.set_network(:late_reply(3s), only: "contests/one")
    for button in ["Delete", "Delete it"] { tab.click(button) }
    expect tab.texts(css("h1")) == ["Workbench"] and tab.is_disabled("Add a pivot")
    wait(5s)
    expect tab.texts(css("h1")) == ["Open"]
  })
}

// ## Any change, on any way out

type Exit = duplicate | link | back | back_to_stale_draft | deleted_elsewhere
type Change = button | length | tool | trim | undo_key

// The parts and the pen's path, which each kind of change alters.
fn drawing(tab: BrowserTab) -> (List<Text>, Text?) {
  (tab.texts(css(".part .tag")), tab.attribute(css(".trace"), "points"))
}

// Returns Ann, and a tab that has a screen to go back to and a step to undo.
fn open_with_history() -> (TestClient, BrowserTab) {
  (ann, tab) = open_workbench(fitted_lambda(), on_line)
  tab.click("My workshop")
  tab.click(css(".tile a"))
  set(tab, "Crank length", "31")
  (ann, tab)
}

// Afterward the workbench is still showing, and is about to give way.
fn begin_exit(exit: Exit, ann: TestClient, tab: BrowserTab) {
  (id, saved) = (id_of(tab.address()), saved_machine(ann))
  match exit {
    :duplicate => {
      tab.set_network(:late_reply(3s), only: "drafts/one")
      duplicate(tab)
      expect becomes_true(1s, () => id_of(tab.address()) != id)
    }
    :link | :back => {
      tab.set_network(:late_reply(3s), only: "drafts/mine")
      if exit is :link { tab.click("My workshop") } else { tab.back() }
    }
    :back_to_stale_draft => {
      tab.click("How it works")
      _ = ann.send(Server.drafts.save(id, Edit.of(saved, fitted_lambda())))
      tab.set_network(:late_reply(3s), only: "drafts/one")
      tab.back()
    }
    :deleted_elsewhere => {
      tab.set_network(:offline)
      ann.send(Server.drafts.delete(id, Seen.of(saved)))
    }
  }
}

fn try_change(change: Change, tab: BrowserTab) {
  match change {
    :button => if tab.is_enabled("Add a pivot") { tab.click("Add a pivot") }
    :length => if tab.is_enabled("Crank length") { set(tab, "Crank length", "29") }
    :tool => if tab.is_enabled("Whole machine") {
      tab.click("Whole machine")
      tab.click("Enlarge by 5%")
    }
    :trim => if tab.is_enabled("Trim to the target") { tab.click("Trim to the target") }
    :undo_key => tab.press_in(board(), "control+z")
  }
}

// Either the tab still shows `taken` and says that it isn't saved, or else the draft has it.
fn check_kept(taken: (List<Text>, Text?), address: Str, ann: TestClient, tab: BrowserTab) {
  if tab.is_visible("Not saved") {
    expect tab.address() == address and drawing(tab) == taken
  } else {
    expect drawing(ann.open_tab(address, browser: "phone")) == taken
  }
}

test "whatever the workbench takes on its way out is saved, or stays and says that it isn't" {
  set_time_limit(5m)
  play(() => {
    (ann, tab) = open_with_history()
    (address, before) = (tab.address(), drawing(tab))
    begin_exit(each(Exit.all), ann, tab)
    if each(true, false) { tab.set_network(:offline) }
    try_change(each(Change.all), tab)
    taken = drawing(tab)
    mend_after_outage(tab)
    if taken != before { check_kept(taken, address, ann, tab) }
  })
}

test "so is a drag that's under way as the workbench is left" {
  set_time_limit(2m)
  play(() => {
    (ann, tab) = open_with_history()
    (address, by_back) = (tab.address(), each(true, false))
    if not by_back {
      tab.set_network(:late_reply(1s))
      duplicate(tab)
    }

    press_at(tab, (200.0, 60.0))
    point_at(tab, (202.0, 60.0))
    tab.set_network(:late_reply(3s), only: if by_back { "drafts/mine" } else { "drafts/one" })
    if by_back { tab.back() }
    wait(1.5s)
    tab.set_network(:offline)
    release_at(tab, (204.0, 60.0))
    taken = drawing(tab)
    mend_after_outage(tab)
    check_kept(taken, address, ann, tab)
  })
}

test "a length that's typed and not yet entered is saved as the workbench goes" {
  play(() => {
    (ann, tab) = open_with_history()
    (address, by_back) = (tab.address(), each(true, false))
    if not by_back {
      tab.set_network(:late_reply(1s))
      duplicate(tab)
    }

    tab.type("Crank length", "29")
    tab.set_network(:late_reply(3s), only: if by_back { "drafts/mine" } else { "drafts/one" })
    if by_back { tab.back() }
    wait(10s)
    expect tab.address() != address
    expect ann.send(Server.drafts.one(id_of(address))).machine.crank == 29
  })
}

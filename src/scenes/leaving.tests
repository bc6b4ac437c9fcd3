// However the workbench gives way to another screen, it takes no unsaved change with it.
import calls { Edit, Seen }
import test_tabs { BrowserTab, css }
import server/scenarios { TestClient, becomes_true, wait }
import /share/machine { compass, fitted_lambda }
import ../drafts
import ../main { play }
import ./duplicating { duplicate }
import ./lifting { sum }
import ./workbench { open_on_line, saved_machine, set }

with scenarios, test_tabs

fn id_of(address: Str) -> Text { address.cut_last('/').1 else never }

fn has_third_pivot(tab: BrowserTab) -> Bool { tab.texts(css(".part .tag")).has("P3") }

fn mend_after_outage(tab: BrowserTab) {
  wait(1m)
  tab.set_network(:ok)
  wait(1m)
}

test "no pivot is lost while a duplicate is loading" {
  play(() => {
    (ann, tab) = open_on_line(fitted_lambda())
    original = tab.address()
    tab.set_network(:late_reply(3s), only: "drafts/one")
    duplicate(tab)
    expect becomes_true(1s, () => tab.address() != original)
    tab.set_network(:offline)
    expect tab.is_disabled("Add a pivot")
    mend_after_outage(tab)
    expect tab.is_visible("Saved") and tab.is_enabled("Add a pivot")
    expect ann.send(Server.drafts.mine()).map(it => it.machine.pivots.size) == [2, 2]
  })
}

test "no length is lost while a link's screen is loading" {
  play(() => {
    (ann, tab) = open_on_line(fitted_lambda())
    (link, query) =
      each(("My workshop", "drafts/mine"), ("Open", "contests/one"), ("Contests", "contests/list"))
    tab.set_network(:late_reply(3s), only: query)
    tab.click(link)
    tab.set_network(:offline)
    expect tab.is_disabled("Crank length")
    mend_after_outage(tab)
    expect saved_machine(ann) == fitted_lambda()
  })
}

test "a player who turns back before the next screen has come can go on working" {
  play(() => {
    (ann, tab) = open_on_line(fitted_lambda())
    tab.set_network(:late_reply(3s), only: "drafts/mine")
    tab.click("My workshop")
    tab.back()
    wait(5s)
    set(tab, "Crank length", "29")
    expect sum(tab)[0] == "5.98 mm" and saved_machine(ann).crank == 29
  })
}

test "a change stays if Back has shown the draft as it was before another tab changed it" {
  play(() => {
    (ann, tab) = open_on_line(fitted_lambda())
    id = id_of(tab.address())
    tab.click("How it works")
    _ = ann.send(Server.drafts.save(id, Edit.of(fitted_lambda(), compass(9))))
    tab.set_network(:late_reply(3s), only: "drafts/one")
    tab.back()
    tab.click("Add a pivot")
    wait(10s)
    expect tab.is_visible("Not saved") and has_third_pivot(tab)
    tab.click("Keep this one")
    expect saved_machine(ann).pivots.size == 3
  })
}

test "a change stays if its draft is deleted in another tab, until the player gives it up" {
  play(() => {
    (ann, tab) = open_on_line(fitted_lambda())
    tab.set_network(:offline)
    tab.click("Add a pivot")
    ann.send(Server.drafts.delete(id_of(tab.address()), Seen.of(fitted_lambda())))
    mend_after_outage(tab)
    expect tab.is_visible("Not saved") and has_third_pivot(tab)
    expect tab.is_visible("That draft has been published or deleted, or it isn't yours.")
    tab.set_allowed(:dialogs, true)
    tab.click("My workshop")
    expect tab.browser_messages() == ["Your latest changes haven't been saved. Leave anyway?"]
    expect tab.address() == "/workshop"
  })
}

test "a workbench with nothing unsaved goes when its draft does" {
  play(() => {
    (ann, tab) = open_on_line(fitted_lambda())
    ann.send(Server.drafts.delete(id_of(tab.address()), Seen.of(fitted_lambda())))
    wait(5s)
    expect tab.texts(css("h1")) == ["That draft has been published or deleted, or it isn't yours."]
  })
}

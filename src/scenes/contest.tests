import test_tabs { BrowserTab, css }
import server/scenarios { TestClient, becomes_true }
import /share/machine { Machine, compass, joint }
import ../account { joined }
import ../contests { new_host, on_square, post_contest }
import ../credits { improve }
import ../drafts
import ../entries { enter }
import ../main { play }

with scenarios, test_tabs

// This draws the same circle as `compass(50)`, with two more bars.
fn wasteful_compass() -> Machine {
  Machine { ..compass(30), joints: [joint(:pivot(0), 50, :crank, 40)], pen: :joint(0) }
}

// Returns Ann. Bo's entry is a copy of her first, and her second is a copy of his.
fn hold_contest() -> TestClient {
  (contest, ann, bo) =
    (post_contest(new_host("hal"), on_square, "Square"), joined("ann"), joined("bo"))
  first = enter(ann, contest, compass(5), "Tiny")
  _ = improve(
    ann,
    improve(bo, first, contest, wasteful_compass(), "Plate"),
    contest,
    compass(50),
    "Lean",
  )
  _ = enter(bo, contest, compass(4), "Tinier")
  ann
}

fn column(tab: BrowserTab, number: Int) -> List<Text> {
  tab.texts(css("tbody td:nth-child({number})"))
}

test "the ranking has each entry's rank, designer, miss, bars and score" {
  play(() => {
    tab = hold_contest().open_tab("/")
    tab.click("Square")
    expect tab.texts(css(".rank")) == ["1", "2", "3", "4"]
    expect tab.texts(css(".entry-cell a")) == ["Lean", "Plate", "Tiny", "Tinier"]
    expect tab.texts(css(".entry-cell small")) == ["ann #1 (you)", "bo #2", "ann #1 (you)", "bo #2"]
    expect column(tab, 2)[..2] == ["6.19", "6.19"]
    expect column(tab, 3) == ["1", "3", "1", "1"]
    expect column(tab, 4)[..2] == ["6.44", "6.94"]
    expect tab.texts(css("h2")) == ["In the lead: Lean by ann #1"]
    expect tab.has_text(css(".terms"), "plus 0.25 for each bar")
    tab.click("The target's 4 points")
    expect tab.texts(css(".corners li"))
      == ["150.0, 100.0", "250.0, 100.0", "250.0, 200.0", "150.0, 200.0"]
  })
}

test "the family tree puts each copy under its source, and opens an entry" {
  play(() => {
    tab = hold_contest().open_tab("/contests/1")
    tab.click("Family tree")
    levels = [1, 2, 3].map(level => tab.texts(css("[role=treeitem][aria-level='{level}']")))
    expect levels.map(rows => rows.map(row => Text(row.cut(' ').0)))
      == [["Tiny", "Tinier"], ["Plate"], ["Lean"]]
    tab.click(css("[role=treeitem][aria-level='2']"))
    expect tab.address() == "/entries/2"
  })
}

test "a new entry takes the lead on everyone's screen, and wins when the contest closes" {
  play(() => {
    (hal, bo) = (new_host("hal"), joined("bo"))
    tab = joined("ann").open_tab("/contests/{post_contest(hal, on_square)}")
    expect tab.is_visible("Nobody has entered yet.") and tab.count(css(".target")) == 1
    _ = enter(bo, 1, compass(50), "Snug")
    expect becomes_true(5s, () => tab.texts(css("h2")) == ["In the lead: Snug by bo #1"])
    hal.send(Server.contests.close(1))
    expect becomes_true(5s, () => tab.texts(css("h2")) == ["The winner: Snug by bo #1"])
  })
}

test "a search keeps each entry's own rank" {
  play(() => {
    tab = hold_contest().open_tab("/contests/1")
    tab.type(css(".ranking-search input"), "bo")
    expect becomes_true(2s, () => tab.texts(css(".rank")) == ["2", "4"])
  })
}

test "no screen is wider than a phone" {
  set_time_limit(120s)
  play(() => {
    ann = hold_contest()
    draft = ann.send(Server.drafts.copy_entry(2, 1))
    tab = ann.open_tab("/")
    tab.resize(360, 800)
    for address in ["/", "/contests/1", "/entries/3", "/drafts/{draft}", "/workshop", "/guide"] {
      tab.visit(address)
      expect not tab.overflows_horizontally(css("html"))
    }
  })
}

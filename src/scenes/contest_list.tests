import test_tabs { css }
import server/scenarios { becomes_true, wait }
import /share/machine { compass }
import ../account { joined }
import ../contests { new_host, on_square, post_contest }
import ../entries { enter }
import ../main { play }

with scenarios, test_tabs

test "with no contests, a player is told to wait for a host" {
  play(() => {
    expect joined("ann").open_tab("/").texts(css(".empty"))
      == ["No contest is open right now. A host will post the next one here."]
  })
}

test "each card has its target, its leader and its count, and closed contests come last" {
  play(() => {
    (hal, ann, bo) = (new_host("hal"), joined("ann"), joined("bo"))
    (busy, over) = (post_contest(hal, on_square, "Busy"), post_contest(hal, on_square, "Over"))
    _ = (enter(bo, busy, compass(20), "Small"), enter(ann, busy, compass(50), "Snug"))
    _ = enter(bo, over, compass(50), "Snug")
    hal.send(Server.contests.close(over))
    tab = ann.open_tab("/")
    expect tab.texts(css(".tile h3")) == ["Busy", "Over"]
    expect tab.texts(css(".tile .muted"))
      == ["Hosted by hal · 2 entries", "Hosted by hal · 1 entry"]
    expect tab.texts(css(".leader")) == ["ann #2 leads with 6.44", "bo #1 won with 6.44"]
    expect tab.attribute(css("[aria-label='Open contests'] .target"), "points")
      == "150.00,100.00 250.00,100.00 250.00,200.00 150.00,200.00 150.00,100.00"
    drawn = tab.attribute(css("[aria-label='Open contests'] .trace"), "points") else ""
    expect drawn.starts_with("250.00,150.00 249.99,150.87 ")
  })
}

test "a contest appears as it's posted, and closes at its deadline, with no reload" {
  play(() => {
    (hal, tab) = (new_host("hal"), joined("ann").open_tab("/"))
    _ = post_contest(hal, on_square, "Square", deadline: Clock.now() + 150s)
    expect becomes_true(5s, () => tab.is_visible("Closes in 2 minutes"))
    wait(155s)
    expect tab.texts(css("[aria-label='Closed contests'] h3")) == ["Square"]
  })
}

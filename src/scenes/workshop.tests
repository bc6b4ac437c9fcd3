import test_tabs { css }
import server/scenarios { wait }
import /share/machine { compass, four_bar }
import ../account { joined }
import ../contests { new_host, post_square }
import ../drafts
import ../entries { enter }
import ../main { play }

with scenarios, test_tabs

test "the workshop has a player's own drafts and entries, and nobody else's" {
  play(() => {
    (hal, ann, bo) = (new_host("hal"), joined("ann"), joined("bo"))
    (first, second) = (post_square(hal, "First"), post_square(hal, "Second"))
    _ = ann.send(Server.drafts.copy_entry(enter(bo, first, compass(50), "Snug"), first))
    _ = bo.send(Server.drafts.start(first, compass(9)))
    _ = enter(ann, first, compass(20), "Small")
    wait(1m)
    stuck = ann.send(Server.drafts.start(second, four_bar(60, 50, 50, 80)))

    tab = ann.open_tab("/")
    tab.click("My workshop")
    expect tab.texts(css(".tile h3")) == ["Second", "First"]
    expect tab.texts(css(".progress")) == ["J1 jams at 90°", "Scores 6.44 with 1 bar"]
    expect tab.is_visible("Copied from Snug by bo #1")
    expect tab.texts(css("h2")) == ["Your entries in First"]
    expect tab.texts(css(".entry-cell a")) == ["Small"] and tab.texts(css(".rank")) == ["2"]
    tab.click("Second")
    expect tab.address() == "/drafts/{stuck}"

    tab.visit("/contests/{first}")
    expect tab.texts(css(".my-drafts a")) == ["Scores 6.44 with 1 bar"]
  })
}

test "an empty workshop says what to do" {
  play(() => {
    expect joined("ann").open_tab("/workshop").texts(css(".empty"))
      == ["You have no drafts. Pick a contest, and design a machine or copy one."]
  })
}

test "someone else's workbench shows nothing of the draft" {
  play(() => {
    id = joined("ann").send(Server.drafts.start(post_square(new_host("hal")), compass(50)))
    tab = joined("bo").open_tab("/drafts/{id}")
    expect tab.texts(css("h1")) == ["That draft has been published or deleted, or it isn't yours."]
  })
}

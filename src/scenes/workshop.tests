import test_tabs { css }
import server/scenarios { wait }
import /share/geometry { Mm }
import /share/machine { compass, four_bar }
import ../account { joined }
import ../contests { new_host, on_square, post_contest }
import ../credits { improve }
import ../drafts
import ../entries { enter }
import ../main { play }

with scenarios, test_tabs

test "the workshop has a player's own drafts and entries, and nobody else's" {
  play(() => {
    (hal, ann, bo) = (new_host("hal"), joined("ann"), joined("bo"))
    (first, second) =
      (post_contest(hal, on_square, "First"), post_contest(hal, on_square, "Second"))
    _ = ann.send(Server.drafts.copy_entry(enter(bo, first, compass(50), "Snug"), first))
    _ = bo.send(Server.drafts.start(first, compass(9)))
    _ = enter(ann, first, compass(20), "Small")
    wait(1m)
    stuck = ann.send(Server.drafts.start(second, four_bar(60, 50, 50, 80)))

    tab = ann.open_tab("/")
    tab.click("My workshop")
    expect tab.texts(css(".tile h3")) == ["Second", "First"]
    expect tab.texts(css(".progress")) == ["J1 jams at 90°", "Scores 6.44 with 1 bar"]
    expect tab.is_visible("Copied from Snug by bo #1")
    expect tab.texts(css("h2")) == ["Your entries in First"]
    expect tab.texts(css(".entry-cell a")) == ["Small"] and tab.texts(css(".rank")) == ["2"]
    tab.click("Second")
    expect tab.address() == "/drafts/{stuck}"

    tab.visit("/contests/{first}")
    expect tab.texts(css(".my-drafts a")) == ["Scores 6.44 with 1 bar"]
  })
}

type ChainLength = Int where 2 <= it <= 9

test "what a screen fetches for a draft doesn't grow with its chain, but the workbench has it all" (
  length: ChainLength,
) {
  play(() => {
    (hal, ann, bo, cy) = (new_host("hal"), joined("ann"), joined("bo"), joined("cy"))
    (chained, contest) = (post_contest(hal, on_square), post_contest(hal, on_square))
    _ = enter(ann, chained, compass(10), "Copy 1")
    for i in 2..=length {
      _ = improve(ann, i - 1, chained, compass(Mm.units(100 + i)), "Copy {i}")
    }

    _ = bo.send(Server.drafts.copy_entry(1, contest))
    draft = cy.send(Server.drafts.copy_entry(length, contest))
    for address in ["/workshop", "/contests/{contest}"] {
      (short, long) = (bo.open_tab(address), cy.open_tab(address))
      expect long.received_text().size == short.received_text().size
    }

    tab = cy.open_tab("/workshop")
    expect tab.is_visible("Copied from Copy {length} by ann #1")
    tab.visit("/drafts/{draft}")
    chain = List.filled_by(length, i => "Copy {length - i} by ann #1")
    expect tab.texts(css(".credits p")) == chain
    tab.click("Publish")
    expect tab.texts(css("dialog .credits p")) == chain
  })
}

test "an empty workshop says what to do" {
  play(() => {
    expect joined("ann").open_tab("/workshop").texts(css(".empty"))
      == ["You have no drafts. Pick a contest, and design a machine or copy one."]
  })
}

test "someone else's workbench shows nothing of the draft" {
  play(() => {
    id = joined("ann")
      .send(Server.drafts.start(post_contest(new_host("hal"), on_square), compass(50)))
    tab = joined("bo").open_tab("/drafts/{id}")
    expect tab.texts(css("h1")) == ["That draft has been published or deleted, or it isn't yours."]
  })
}

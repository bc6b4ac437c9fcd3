import test_tabs { css, role }
import server/scenarios { wait }
import /share/machine { compass, lambda }
import ../account { joined }
import ../contests { new_host, on_square, post_contest }
import ../credits { improve }
import ../entries { enter }
import ../main { play }
import ./helpers { choices_in, fits_phone, score_card }

with scenarios, test_tabs

test "an entry shows its rank, its sum, its whole chain of credit and its copies" {
  play(() => {
    contest = post_contest(new_host("hal"), on_square)
    (ann, bo, cy) = (joined("ann"), joined("bo"), joined("cy"))
    second = improve(bo, enter(ann, contest, compass(20), "First"), contest, compass(55), "Second")
    third = improve(cy, second, contest, compass(50), "Third")
    _ = improve(ann, third, contest, lambda(), "Fourth")

    tab = bo.open_tab("/entries/{third}")
    expect tab.has_text(css("hgroup"), "Rank 2 · Published by cy #3 on Mar 1, 2027")
    expect tab.texts(css(".score-card dt")) == ["Miss", "1 bar at 0.25", "Score"]
    expect score_card(tab) == ["6.19 mm", "0.25", "6.44"]
    expect tab.texts(css("[aria-label='Earlier designs'] p"))
      == ["Second by bo #2", "First by ann #1"]
    expect tab.texts(css("[aria-label=Copies] p")) == ["Fourth by ann #1"]

    tab.click("First")
    expect tab.is_visible("It wasn't copied from another entry.")
  })
}

test "an entry's parts are listed, and drawn where they are at each angle" {
  play(() => {
    ann = joined("ann")
    entry = enter(ann, post_contest(new_host("hal"), on_square), lambda(), "Lambda")
    tab = ann.open_tab("/entries/{entry}")
    expect tab.texts(css(".parts-list span")) == [
      "Pivot at 100.0, 100.0",
      "Pivot at 180.0, 100.0",
      "Crank, 40.0 from P1",
      "100.0 from C and 100.0 from P2, on the left",
      "200.0 from C and 100.0 from J1, on the left, with the pen",
    ]
    expect score_card(tab)[1] == "1.25"

    // At 180°, the triangles' sides are 60, 80 and 100.
    tab.type("Crank angle", "180")
    expect tab.attribute(css(".bar.crank"), "points") == "100.00,100.00 60.00,100.00"
    expect tab.attribute(css(".bar:not(.crank, .plate)"), "points")
      == "60.00,100.00 120.00,180.00 180.00,100.00"
    expect tab.attribute(css(".bar.plate"), "points") == "60.00,100.00 180.00,260.00 120.00,180.00"
    expect (tab.attribute(css(".pin.pen"), "transform") else "").starts_with(
      "translate(180.00 260.00)"
    )
    expect (tab.attribute(css(".trace"), "points") else "").words().list()[90] == "260.00,260.00"
  })
}

test "the crank turns by itself, until it's stopped" {
  play(() => {
    ann = joined("ann")
    entry = enter(ann, post_contest(new_host("hal"), on_square), lambda(), "Lambda")
    tab = ann.open_tab("/entries/{entry}")
    tab.click("Stop the crank")
    tab.type("Crank angle", "320")
    wait(1s)
    expect tab.texts(css(".angle")) == ["320°"]
    tab.click("Turn the crank")
    wait(1s)
    expect 35 <= (tab.value("Crank angle").to_int() else 0) <= 45
  })
}

test "an entry that doesn't exist says so" {
  play(() => {
    expect joined("ann").open_tab("/entries/7").is_visible("There's no such entry.")
  })
}

test "the other contests that it can be copied to come and go with no reload, newest first" {
  play(() => {
    (hal, ann, menu) = (new_host("hal"), joined("ann"), "Copy to another contest")
    entry = enter(ann, post_contest(hal, on_square), compass(50), "Snug")
    hal.send(Server.contests.close(1))
    tab = ann.open_tab("/entries/{entry}")
    tab.click("Stop the crank")
    expect tab.is_enabled("Copy and improve") and not tab.is_visible(menu)

    _ = post_contest(hal, on_square, "Second")
    _ = post_contest(hal, on_square, "Brief", deadline: Clock.now() + 1m)
    _ = post_contest(hal, on_square, "Latest")
    wait(5s)
    expect choices_in(tab, menu) == ["Latest", "Brief", "Second"]
    wait(1m)
    expect choices_in(tab, menu) == ["Latest", "Second"]
  })
}

test "the contests that an entry can be copied to fit a phone, however long their titles are" {
  play(() => {
    title = each("The great midwinter straight line challenge for beginners 27", "W".repeat(60))
    (hal, ann) = (new_host("hal"), joined("ann"))
    entry = enter(ann, post_contest(hal, on_square), compass(50), "Snug")
    _ = post_contest(hal, on_square, title)
    tab = ann.open_tab("/entries/{entry}")
    tab.resize(360, 800)
    tab.click("Copy to another contest")
    for part in [role(:menu), role(:menuitem, title)] { expect fits_phone(tab, part) }
    expect not tab.overflows_horizontally(css("html"))
  })
}

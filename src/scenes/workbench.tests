import test_tabs { BrowserTab, css }
import server/scenarios { wait }
import /share/geometry { Spot }
import /share/machine { Machine, compass, fitted_lambda, four_bar, joint, lambda, stroked, whip }
import ../account { joined }
import ../contests { new_host, on_line, on_square, post_contest }
import ../drafts
import ../entries { enter }
import ../main { play }
import ./helpers { open_workbench, points_of, saved_machine, score_card, set }

with scenarios, test_tabs

fn verdict(tab: BrowserTab) -> Text { copy tab.texts(css(".verdict > span"))[0] }

test "a new design starts as a four-bar linkage that goes round" {
  play(() => {
    tab = joined("ann").open_tab("/contests/{post_contest(new_host("hal"), on_square)}")
    tab.click("Design a machine")
    expect tab.address().starts_with("/drafts/")
    expect verdict(tab) == "It goes all the way round. It would take the lead."
    expect tab.texts(css(".part .tag")) == ["P1", "P2", "C", "J1", "J2"]
  })
}

test "a player enters Chebyshev's lambda by hand, and it's all there after a reload" {
  play(() => {
    (ann, tab) = open_workbench(compass(40), on_square)
    tab.click("Add a pivot")
    for (field, text) in [("P1 x", "100"), ("P1 y", "100"), ("P2 x", "180"), ("P2 y", "100")] {
      set(tab, field, text)
    }

    tab.click("Add a joint")
    tab.click("Add a joint")
    for field in ["J1 first length", "J1 second length", "J2 second length"] {
      set(tab, field, "100")
    }

    set(tab, "J2 first length", "200")
    expect tab.is_visible("Saved") and saved_machine(ann) == lambda()
    tab.reload()
    expect tab.value("J2 first length") == "200.0"
  })
}

test "the score and the rank follow each change" {
  play(() => {
    (_, tab) = open_workbench(compass(20), on_square)
    bo = joined("bo")

    // This ties with `compass(50)`, and isn't the same machine.
    snug = Machine { ..compass(50), pivots: [Spot { x: 200.1, y: 150 }] }
    _ = (enter(bo, 1, snug, "Snug"), enter(bo, 1, compass(5), "Tiny"))
    wait(2s)
    set(tab, "Crank length", "50")
    expect score_card(tab) == ["6.19 mm", "0.25", "6.44"]
    expect verdict(tab)
      == "It goes all the way round. It would rank 2 of 3. The score to beat is 6.44."
    set(tab, "Crank length", "55")
    expect verdict(tab) == "It goes all the way round. It would take the lead."
    tab.click("Show the gaps")
    expect (tab.attribute(css(".gaps"), "d") else "").bytes.count(byte => byte == 'M') == 400
  })
}

test "a jam is reported with its angle and joint, and the crank stops there" {
  play(() => {
    (_, tab) = open_workbench(four_bar(60, 100, 100, 80), on_square)
    for field in ["J1 first length", "J1 second length"] { set(tab, field, "50") }
    expect verdict(tab)
      == "J1 jams at 90°. C and P2 are too far apart for its bars. Try longer ones."
    expect score_card(tab) == ["–", "0.75", "–"]
    expect tab.texts(css(".stopped .tag")) == ["J1"]
    tab.click("Turn the crank")
    wait(3s)
    expect tab.texts(css(".angle")) == ["90°"] and tab.is_visible("Turn the crank")
    expect tab.attribute(css(".loose.first"), "points") == "100.00,160.00 140.00,130.00"
    expect tab.attribute(css(".loose.second"), "points") == "180.00,100.00 140.00,130.00"
  })
}

test "a stop is marked on the crank's circle, and its report turns the crank there" {
  play(() => {
    (_, tab) = open_workbench(stroked(four_bar(30, 60, 60, 100), 0, 90), on_line)
    expect verdict(tab).starts_with("J1 jams at 126°.") and tab.is_disabled("Publish")
    expect tab.texts(css(".angle")) == ["0°"] and tab.texts(css(".stop-mark")) == ["126°"]
    expect (tab.attribute(css(".stop-mark"), "transform") else "").starts_with(
      "translate(82.37 124.27)"
    )
    tab.click("Turn to 126°")
    expect tab.texts(css(".angle")) == ["126°"] and tab.texts(css(".stuck .pin")) == ["J1"]
    set(tab, "Crank length", "15")
    expect tab.count(css(".stop-mark, .verdict button")) == 0
  })
}

test "a jam between two steps is reported at the later one, and drawn where it's stuck" {
  play(() => {
    var machine = four_bar(150, 200, 200, 80)
    machine.pivots[1] = Spot { x: 331, y: 195.6 }
    (_, tab) = open_workbench(machine, on_square)
    expect verdict(tab).starts_with("J1 jams at 203°. C and P2 are too far apart")
    tab.click("Turn the crank")
    wait(4s)
    expect tab.texts(css(".angle")) == ["203°"]

    // The crank's tip is at 202.5°.
    expect tab.attribute(css(".loose.first"), "points") == "-38.58,42.60 146.21,119.10"
  })
}

test "a machine that's too sudden to follow can't be published, and isn't said to jam" {
  play(() => {
    report = "J9 moves too suddenly to follow at 141°"
    (ann, tab) = open_workbench(Machine { ..whip(9), pen: :joint(8) }, on_square)
    expect verdict(tab) == "{report}. Keep each joint's two points further apart."
    expect not tab.screen().contains("jam")
    expect tab.texts(css(".stop-mark")) == ["141°"]
    tab.type("Crank angle", "141")
    expect tab.texts(css(".stuck .pin")) == ["J9"] and tab.is_disabled("Publish")

    // Its bars are drawn meeting, since they do.
    (first, second) = (points_of(tab, ".loose.first"), points_of(tab, ".loose.second"))
    expect first[1] == second[1]
    for (address, list) in [("/workshop", ".progress"), ("/contests/1", ".my-drafts a")] {
      tab.visit(address)
      expect tab.texts(css(list)) == [report]
    }

    expect enter(ann, 1, saved_machine(ann), "Whip") fails e
      and e.message == "{report}. An entry has to go all the way round."
    expect enter(ann, 1, four_bar(30, 100, 30, 100), "Stuck") fails e
      and e.message == "J1 jams at 0°. An entry has to go all the way round."
  })
}

test "bars that can't fold far enough are explained, and drawn at their true lengths" {
  play(() => {
    (_, tab) = open_workbench(four_bar(20, 120, 50, 80), on_square)
    expect verdict(tab).starts_with("J1 jams at 0°. C and P2 come too close for its bars.")
    expect tab.attribute(css(".loose.first"), "points") == "120.00,100.00 240.00,100.00"
    expect tab.attribute(css(".loose.second"), "points") == "180.00,100.00 230.00,100.00"
  })
}

test "the pen's path follows each change, and a key turns the crank" {
  play(() => {
    (_, tab) = open_workbench(compass(20), on_square)
    tab.press("t")
    expect tab.is_visible("Stop the crank")
    set(tab, "Crank length", "30")
    trace = (tab.attribute(css(".trace"), "points") else "").words().list().map(it => Text(it))
    expect trace.size == 361 and trace[90] == "200.00,180.00"
  })
}

test "a joint's side, anchors and pen can be changed, and a point that's needed stays" {
  play(() => {
    (ann, tab) = open_workbench(lambda(), on_square)
    tab.click("Remove J1")
    expect tab.is_visible("J1 can't be removed. J2 hangs from it.")
    tab.click("Remove J2")
    tab.type("J1 side", "right")
    expect saved_machine(ann) == four_bar(40, 100, 100, 80, :right)
    tab.type("J1 first anchor", "P2")
    tab.click("Put the pen on C")
    expect saved_machine(ann).joints == [joint(:pivot(1), 100, :crank, 100, :left)]
    expect saved_machine(ann).pen == :crank
  })
}

test "a length that's out of range is explained, and isn't saved" {
  play(() => {
    (ann, tab) = open_workbench(compass(50), on_square)
    set(tab, "Crank length", each("300.1", "1.9", "50.25", ""))
    expect tab.is_visible("Crank length has to be from 2.0 to 300.0, to one decimal place.")
    expect tab.value("Crank length") == "50.0" and saved_machine(ann) == compass(50)
  })
}

test "so is a pivot that's off the board" {
  play(() => {
    (ann, tab) = open_workbench(fitted_lambda(), on_line)
    (field, text, most) =
      each(("P2 x", "400.1", "400.0"), ("P2 y", "300.1", "300.0"), ("P2 x", "-0.1", "400.0"))
    set(tab, field, text)
    expect tab.is_visible("{field} has to be from 0.0 to {most}, to one decimal place.")
    expect saved_machine(ann) == fitted_lambda()
    set(tab, field, most)
    expect tab.value(field) == most and saved_machine(ann) != fitted_lambda()
  })
}

test "parts can be added until there are 6 pivots and 12 joints" {
  play(() => {
    (_, tab) = open_workbench(fitted_lambda(), on_line)
    for _ in 0..4 { tab.click("Add a pivot") }
    for _ in 0..10 { tab.click("Add a joint") }
    expect tab.is_disabled("Add a pivot") and tab.is_disabled("Add a joint")
    expect tab.is_visible("25 bars at 0.10") and score_card(tab)[1] == "2.50"
    tab.click("Undo")
    expect tab.is_enabled("Add a joint")
  })
}

test "nothing that's clicked or typed at random breaks the page" {
  set_time_limit(5m)
  play(() => {
    (_, tab) = open_workbench(lambda(), on_square)
    tab.set_frame_rate(4)
    tab.run_random_steps(80)
  })
}

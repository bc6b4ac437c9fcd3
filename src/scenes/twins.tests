import test_tabs { css }
import server/scenarios { TestClient }
import /share/contest { Challenge, Notice }
import /share/geometry { Spot }
import /share/machine { Machine, four_bar, joint }
import ../account { joined }
import ../contests { new_host, on_line_pen_down, post_contest }
import ../drafts
import ../entries { enter }
import ../main { play }
import ./helpers { shown_miss }

with scenarios, test_tabs

const free_bars = Challenge { ..on_line_pen_down, bar_price: 0 }

const rocker = four_bar(20, 80, 70, 100)
const swapped = Machine { ..rocker, joints: [joint(:pivot(1), 70, :crank, 80, :right)] }

const with_spare = Machine {
  ..rocker,
  pivots: [Spot { x: 100, y: 100 }, Spot { x: 10, y: 10 }, Spot { x: 200, y: 100 }],
  joints: [joint(:crank, 80, :pivot(2), 70)],
}

test "a rival's machine is named on the workbench and refused, however it's written" {
  play(() => {
    (contest, bo) = (post_contest(new_host("hal"), free_bars), joined("bo"))
    _ = enter(joined("ann"), contest, rocker, "Rocker")
    twin = each(swapped, with_spare, rocker)
    report = "ann #1 has already entered this very machine, as “Rocker”. Change something first."
    expect enter(bo, contest, twin, "Mine") fails e and e.message == report

    tab = bo.open_tab("/drafts/{bo.send(Server.drafts.mine())[0].id}")
    expect shown_miss(tab) == "31.76 mm"
    expect tab.texts(css(".verdict")) == ["It goes all the way round. {report}"]
  })
}

test "swapping a joint's bars without turning its side makes another machine" {
  play(() => {
    (contest, bo) = (post_contest(new_host("hal"), free_bars), joined("bo"))
    _ = enter(joined("ann"), contest, rocker, "Rocker")
    mirrored = Machine { ..rocker, joints: [joint(:pivot(1), 70, :crank, 80, :left)] }
    tab = bo.open_tab("/drafts/{bo.send(Server.drafts.start(contest, mirrored))}")
    expect tab.has_text(css(".verdict"), "It would rank 2 of 2.")
    _ = enter(bo, contest, mirrored, "Mine")
    expect bo.send(Server.entries.ranking(contest)).map(it => it.miss) == [31.76, 136.26]
  })
}

test "a machine that's typed into another contest is accepted, and isn't called an original" {
  play(() => {
    (hal, bo) = (new_host("hal"), joined("bo"))
    _ = enter(joined("ann"), post_contest(hal, free_bars), rocker, "Rocker")
    tab = bo.open_tab("/entries/{enter(bo, post_contest(hal, free_bars), rocker, "Mine")}")
    expect tab.is_visible("It wasn't copied from another entry.")
    expect tab.count(css(".credits li")) == 0 and not tab.screen().contains("original")
  })
}

import test_tabs { BrowserTab, css }
import server/scenarios
import /share/contest { Challenge, Notice, Score }
import /share/geometry { Point, Spot, between, distance }
import /share/machine { near_miss }
import /share/target { Target }
import ../account { joined }
import ../contests { new_host }
import ../drafts
import ../main { play }
import ./publishing { publish }
import ./workbench { points_of }

with scenarios, test_tabs

// The pen of `near_miss` is always 105 mm from P2.
fn check_arc(tab: BrowserTab, selector: Str) {
  (drawn, pivot) = (points_of(tab, selector), Point { x: 200.6, y: 150.9 })
  expect drawn.size >= 361
  for i in 1..drawn.size {
    for share in [0.0, 0.25, 0.5, 0.75, 1.0] {
      expect 104.9 <= distance(between(drawn[i - 1], drawn[i], share), pivot) <= 105.1
    }
  }
}

fn shown_miss(tab: BrowserTab) -> Score {
  Score.read(tab.texts(css(".score-card dd"))[0].cut(' ').0) else never
}

test "a pen that whips round an arc isn't drawn or scored as a straight edge" {
  play(() => {
    edge = Target { corners: [Spot { x: 113, y: 209 }, Spot { x: 285, y: 213 }], is_loop: false }
    (challenge, ann) = (Challenge { target: edge, bar_price: 0 }, joined("ann"))
    contest = new_host("hal").send(Server.contests.post(challenge, Notice { title: "Edge" }))
    tab = ann.open_tab("/drafts/{ann.send(Server.drafts.start(contest, near_miss()))}")
    promised = shown_miss(tab)
    expect 28.4 <= promised <= 28.6
    check_arc(tab, ".trace")

    publish(tab, "Whip")
    expect tab.address() == "/entries/1" and shown_miss(tab) == promised
    check_arc(tab, ".trace")
    for address in ["/", "/contests/1", "/workshop"] {
      tab.visit(address)
      check_arc(tab, ".thumbnail .trace")
    }
  })
}

import test_tabs { BrowserTab, css }
import server/scenarios
import /share/contest { Challenge, Notice, Score }
import /share/geometry { Point, between, distance }
import /share/machine { compass, four_bar, near_miss, stroked }
import /share/target { false_edge, upright }
import ../account { joined }
import ../contests { lifting_on, new_host, on_line, post_contest }
import ../drafts
import ../main { play }
import ./helpers { open_workbench, points_of, publish, shown_miss }

with scenarios, test_tabs

// The pen of `near_miss` is always 105 mm from P2.
fn check_arc(tab: BrowserTab, selector: Str, least_corners: Int = 361) {
  (drawn, pivot) = (points_of(tab, selector), Point { x: 200.6, y: 150.9 })
  expect drawn.size >= least_corners
  for i in 1..drawn.size {
    for share in [0.0, 0.25, 0.5, 0.75, 1.0] {
      expect 104.9 <= distance(between(drawn[i - 1], drawn[i], share), pivot) <= 105.1
    }
  }
}

fn miss_on_card(tab: BrowserTab) -> Score { Score.read(shown_miss(tab).cut(' ').0) else never }

test "a pen that whips round an arc isn't drawn or scored as a straight edge" {
  play(() => {
    (challenge, ann) = (Challenge { target: false_edge, bar_price: 0 }, joined("ann"))
    contest = post_contest(new_host("hal"), challenge, "Edge")
    tab = ann.open_tab("/drafts/{ann.send(Server.drafts.start(contest, near_miss()))}")
    promised = miss_on_card(tab)
    expect 28.4 <= promised <= 28.6
    check_arc(tab, ".trace")

    publish(tab, "Whip")
    expect tab.address() == "/entries/1" and miss_on_card(tab) == promised
    check_arc(tab, ".trace")
    for address in ["/", "/contests/1", "/workshop"] {
      tab.visit(address)
      check_arc(tab, ".thumbnail .trace")
    }
  })
}

test "a stroke of one degree is drawn and scored as the arc that the pen whips round" {
  play(() => {
    (_, tab) = open_workbench(stroked(near_miss(), 0, 1), lifting_on(false_edge))
    expect 28.72 <= miss_on_card(tab) <= 28.92
    check_arc(tab, ".trace", least_corners: 3)
  })
}

// Where a line starts, where it is halfway, and where it ends.
fn outline_of(tab: BrowserTab, selector: Str) -> List<Text> {
  line = points_of(tab, selector)
  [0, line.size / 2, line.size - 1].map(i => "{line[i].x.to_fixed(1)}, {line[i].y.to_fixed(1)}")
}

const stroke_outline: List<Text> = ["225.0, 106.7", "250.0, 150.0", "225.0, 193.3"]

fn check_stage(tab: BrowserTab) {
  expect outline_of(tab, ".stage .trace") == stroke_outline
  expect outline_of(tab, ".lifted-way") == ["225.0, 193.3", "150.0, 150.0", "225.0, 106.7"]
  expect tab.texts(css(".legend > span")) == ["Target", "Pen's path", "Pen lifted"]
  for (angle, lifted_pens) in [(60, 0), (61, 1), (299, 1), (300, 0), (360, 0)] {
    tab.type("Crank angle", "{angle}")
    expect tab.count(css(".pin.pen.lifted")) == lifted_pens
  }

  // Each gap has an end on the stroke and one on the target, and neither goes left of 225.
  tab.click("Show the gaps")
  ends = (tab.attribute(css(".gaps"), "d") else "").replace("M", " ").replace("L", " ")
  expect ends.words().list().size == 800
  expect ends.words().list().all(end => (end.cut(',').0.to_float() else never) >= 225.0)
}

test "the rest of the way is faint on the workbench, an entry and a leader, and isn't in a thumbnail" {
  play(() => {
    (_, tab) = open_workbench(stroked(compass(50), 300, 60), lifting_on(upright))
    expect miss_on_card(tab) == 8.02
    check_stage(tab)
    publish(tab, "Bow")
    expect tab.is_visible("Crank, 50.0 from P1, with the pen down from 300° to 60°")
    check_stage(tab)
    tab.visit("/contests/1")
    check_stage(tab)
    for address in ["/", "/contests/1", "/workshop"] {
      tab.visit(address)
      expect outline_of(tab, ".thumbnail .trace") == stroke_outline
      expect tab.count(css(".thumbnail polyline")) == 2
    }
  })
}

test "a pen that's down all the way round has nothing faint, and never looks lifted" {
  play(() => {
    (_, tab) = open_workbench(compass(50), on_line)
    tab.type("Crank angle", "180")
    expect tab.count(css(".lifted-way, .lifted")) == 0 and not tab.is_visible("Pen lifted")
  })
}

test "a stroke that a jam cuts in two is drawn as two lines" {
  play(() => {
    (_, tab) = open_workbench(stroked(four_bar(30, 60, 60, 100), 100, 20), on_line)
    expect tab.count(css(".trace")) == 2 and tab.count(css(".lifted-way")) == 1
    tab.visit("/workshop")
    expect tab.count(css(".trace")) == 2 and tab.texts(css(".progress")) == ["J1 jams at 126°"]
  })
}

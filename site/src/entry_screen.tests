// The server refuses a machine that stops, so only a fake one can send such an entry.
import test_server { TestRequest, TestResponse }
import test_tabs { css, open_tab, wait }
import /share/geometry { Spot }
import /share/machine { Bar, four_bar, near_miss, whip }

const old_entry = `
  {"remarks": "", "credits": [], "copies": [],
   "standing": {"number": 1, "rank": 1, "title": "Old", "designer": "ann #1", "is_mine": false,
     "miss": 40, "bars": 3, "score": 40, "source": null, "published": "2027-01-01T00:00:00Z",
     "machine": MACHINE},
   "contest": {"number": 1, "host": "hal", "is_open": true, "may_manage": false,
     "notice": {"title": "Line"},
     "challenge": {"bar_price": 0,
       "target": {"corners": [{"x": 0, "y": 0}, {"x": 90, "y": 0}], "is_loop": false}}}}
  `

fn machine_json(machine: Machine) -> Text {
  pivots = machine.pivots.map(it => "\{\"x\": {it.x}, \"y\": {it.y}}")
  joints = machine.joints.map(it => """
    \{"first": {bar_json(it.first)}, "second": {bar_json(it.second)}, "side": "{it.side.name}"}
    """)
  """
    \{"pivots": [{pivots.join(",")}], "crank": {machine.crank}, "joints": [{joints.join(",")}],
      "pen": {node_json(machine.pen)}}
    """
}

fn bar_json(bar: Bar) -> Text {
  "\{\"anchor\": {node_json(bar.anchor)}, \"length\": {bar.length}}"
}

fn node_json(node: Node) -> Text {
  match node {
    :pivot(index) => "\{\"pivot\": {index}}"
    :crank => `"crank"`
    :joint(index) => "\{\"joint\": {index}}"
  }
}

type OldServer { machine: Machine }

OldServer is Server {
  fn handle(edit self, request: TestRequest) -> TestResponse? {
    body: Text = match request.path.cut('?').0 {
      "/_calls/entries/one" => old_entry.replace("MACHINE", machine_json(@machine))
      "/_calls/account/my_name" => `"bo"`
      "/_calls/account/is_staff" => "false"
      "/_calls/contests/open_ones" => "[]"
      else => return none
    }

    TestResponse { status: 200, body, headers: [("content-type", "application/json")] }
  }
}

// J1 is pulled straight between 202° and 203°.
const briefly_jammed = Machine {
  ..four_bar(150, 200, 200, 80),
  pivots: [Spot { x: 100, y: 100 }, Spot { x: 331, y: 195.6 }],
}

test "an entry that was let through reports its jam"
    with test_tabs, Server = OldServer { machine: briefly_jammed } {
  tab = open_tab("/entries/1")
  wait(4s)
  expect tab.texts(css(".angle")) == ["203°"] and tab.texts(css(".stuck .pin")) == ["J1"]
  tab.click("Show the gaps")
  expect tab.has_text(css("main"), "J1 jams at 203°")
}

test "an entry that's too sudden to follow isn't said to jam"
    with test_tabs, Server = OldServer { machine: whip(9) } {
  tab = open_tab("/entries/1")
  expect tab.has_text(css("main"), "J9 moves too suddenly to follow at 141°.")
  expect not tab.screen().contains("jam")
}

test "an entry that was judged by its steps keeps its miss, and is drawn as its pen goes"
    with test_tabs, Server = OldServer { machine: near_miss() } {
  tab = open_tab("/entries/1")
  expect tab.texts(css(".score-card dd"))[0] == "40.00 mm"
  expect (tab.attribute(css(".trace"), "points") else "").words().list().size > 361
}

// The server refuses a machine that jams, so only a fake one can send such an entry.
import test_server { TestRequest, TestResponse }
import test_tabs { css, open_tab, wait }

// J1 is pulled straight between 202° and 203°.
const jamming_entry = `
  {"remarks": "", "credits": [], "copies": [],
   "standing": {"number": 1, "rank": 1, "title": "Old", "designer": "ann", "is_mine": false,
     "miss": 40, "bars": 3, "score": 40, "source": null, "published": "2027-01-01T00:00:00Z",
     "machine": {"pivots": [{"x": 100, "y": 100}, {"x": 331, "y": 195.6}], "crank": 150,
       "joints": [{"first": {"anchor": "crank", "length": 200},
         "second": {"anchor": {"pivot": 1}, "length": 200}, "side": "left"}],
       "pen": {"joint": 0}}},
   "contest": {"number": 1, "host": "hal", "is_open": true, "may_manage": false,
     "notice": {"title": "Line"},
     "challenge": {"bar_price": 0,
       "target": {"corners": [{"x": 0, "y": 0}, {"x": 90, "y": 0}], "is_loop": false}}}}
  `

type OldServer {}

OldServer is Server {
  fn handle(edit self, request: TestRequest) -> TestResponse? {
    body = match request.path.cut('?').0 {
      "/_calls/entries/one" => jamming_entry
      "/_calls/account/my_name" => `"bo"`
      "/_calls/account/is_staff" => "false"
      "/_calls/contests/list" => "[]"
      else => return none
    }

    TestResponse { status: 200, body, headers: [("content-type", "application/json")] }
  }
}

test "an entry that was let through reports its jam" with test_tabs, Server = OldServer {} {
  tab = open_tab("/entries/1")
  wait(4s)
  expect tab.texts(css(".angle")) == ["203°"] and tab.texts(css(".stuck .pin")) == ["J1"]
  tab.click("Show the gaps")
  expect tab.has_text(css("main"), "J1 jams at 203°")
}

// The steps and questions that more than one file of scenes needs. No scene imports from another.
// Those that call the server with no page are beside its tests, in the folder above.
import test_tabs { BrowserTab, css, role }
import server/scenarios { TestClient }
import /share/contest { Challenge }
import /share/geometry { Point }
import /share/machine { Machine }
import ../account { joined, signed_in }
import ../contests { post_contest }
import ../drafts

// ## On the workbench

// Returns Ann, and her tab with this machine on its workbench. The admin hosts the contest.
pub fn open_workbench(machine: Machine, challenge: Challenge) -> (TestClient, BrowserTab) {
  (contest, ann) = (post_contest(signed_in("admin"), challenge), joined("ann"))
  tab = ann.open_tab("/drafts/{ann.send(Server.drafts.start(contest, machine))}")
  (ann, tab)
}

// The machine of the draft that they edited last.
pub fn saved_machine(owner: TestClient) -> Machine {
  copy owner.send(Server.drafts.mine())[0].machine
}

pub fn set(tab: BrowserTab, field: Str, text: Str) {
  tab.type(field, text)
  tab.press("enter")
}

pub fn duplicate(tab: BrowserTab, choice: Str = "In this contest") {
  tab.click("Duplicate")
  tab.click(role(:menuitem, choice))
}

pub fn publish(tab: BrowserTab, title: Str) {
  tab.click("Publish")
  tab.type("Title", title)
  tab.click("Publish for good")
}

pub const put_down = "Put the pen down all the way round"
pub const lifting_report = "This machine lifts its pen, which has to stay down in this contest. Until you put it down, it has no score and can't be published."

pub fn stroke_angles(tab: BrowserTab) -> (Text, Text) {
  (tab.value("Pen down from"), tab.value("Pen down to"))
}

// ## On the board, which is the workbench's or a host's

pub fn board() -> Text { css(".sheet") }

// A place is in the board's millimeters. The drawing's own y points down.
pub fn point_at(tab: BrowserTab, place: (F64, F64)) { tab.point_at(board(), place.0, -place.1) }

pub fn press_at(tab: BrowserTab, place: (F64, F64)) {
  point_at(tab, place)
  tab.pointer_down()
}

pub fn release_at(tab: BrowserTab, place: (F64, F64)) {
  point_at(tab, place)
  tab.pointer_up()
}

// ## On any screen

// The miss, the price of the bars and the score.
pub fn score_card(tab: BrowserTab) -> List<Text> { tab.texts(css(".score-card dd")) }

pub fn shown_miss(tab: BrowserTab) -> Text { copy score_card(tab)[0] }

// The corners of a line that's drawn.
pub fn points_of(tab: BrowserTab, selector: Str) -> List<Point> {
  (tab.attribute(css(selector), "points") else "").words().list().map(word => {
    (x, some(y)) = word.cut(',') else never
    Point { x: x.to_float() else never, y: y.to_float() else never }
  })
}

// Opens a menu, reads it and closes it.
pub fn choices_in(tab: BrowserTab, menu: Str) -> List<Text> {
  tab.click(menu)
  offered = tab.texts(role(:menuitem))
  tab.press("escape")
  offered
}

pub fn fits_phone(tab: BrowserTab, target: Str) -> Bool {
  box = tab.bounding_box(target)
  0.0 <= box.x and box.x + box.width <= 360.0 and not tab.overflows_horizontally(target)
}

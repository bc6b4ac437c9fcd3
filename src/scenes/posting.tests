import test_tabs { BrowserTab, css, open_tab }
import time
import server/scenarios { wait }
import /share/geometry { Spot }
import ../account { joined, sign_in_by_form }
import ../contests { new_host }
import ../main { play }
import ./helpers { board, press_at }

with scenarios, test_tabs

fn click_board(tab: BrowserTab, place: (F64, F64)) {
  press_at(tab, place)
  tab.pointer_up()
}

test "a host types a target, is told of each mistake, and posts it" {
  play(() => {
    hal = new_host("hal")
    tab = hal.open_tab("/")
    tab.click("Post a contest")
    tab.type("Title", "Ramp")
    tab.type("Points", "100, 100\n500, 120")
    tab.click("Join the last point to the first")
    tab.type("Price of a bar", "11")
    tab.click("Post contest")
    expect tab.is_visible("Enter a price from 0 to 10.")

    tab.type("Price of a bar", "0.5")
    tab.type("Deadline, if any", "2027-02-01T12:00")
    tab.click("Post contest")
    expect tab.texts(css("label:has(.points) + .field-error"))
      == ["Line 2 is off the board, which is 400 wide and 300 high."]

    tab.type("Points", "100, 100\n200, 120.5")
    expect tab.attribute(css(".target"), "points") == "100.00,100.00 200.00,120.50"
    tab.click("Post contest")
    expect tab.is_visible("That time has already passed.")

    tab.type("Deadline, if any", "2027-04-01T12:00")
    tab.click("Post contest")
    expect tab.address() == "/contests/1"
    posted = hal.send(Server.contests.one(1))
    expect posted.challenge.target.corners == [Spot { x: 100, y: 100 }, Spot { x: 200, y: 120.5 }]
    expect not posted.challenge.target.is_loop and posted.challenge.bar_price == 0.5
    expect not posted.challenge.pen_may_lift
    expect tab.is_visible("In this contest, the pen stays down all the way round.")
    expect posted.notice.deadline == time.parse("2027-04-01T12:00:00Z")
  })
}

test "a host starts from a shape, and adds a point by clicking on the board" {
  play(() => {
    tab = new_host("hal").open_tab("/post")
    tab.click("Straight line")
    click_board(tab, (300.0, 90.0))
    expect tab.value("Points") == "140, 180\n260, 180\n300.0, 90.0"
    expect not tab.is_checked("Join the last point to the first")
  })
}

test "the straight line lets the pen lift, and the contest says so" {
  play(() => {
    hal = new_host("hal")
    tab = hal.open_tab("/post")
    expect not tab.is_checked("The pen may lift")
    tab.click("Straight line")
    expect tab.is_checked("The pen may lift")
    tab.type("Title", "Line")
    tab.click("Post contest")
    expect tab.is_visible("In this contest, the pen may lift for part of the turn.")
    expect hal.send(Server.contests.one(1)).challenge.pen_may_lift
  })
}

test "another shape takes away the straight line's tick, but not the host's own" {
  play(() => {
    tab = new_host("hal").open_tab("/post")
    for button in ["Straight line", "Heart"] { tab.click(button) }
    expect not tab.is_checked("The pen may lift")
    for button in ["The pen may lift", "Square"] { tab.click(button) }
    expect tab.is_checked("The pen may lift")
  })
}

test "a player isn't offered the form" {
  play(() => {
    tab = joined("ann").open_tab("/")
    expect not tab.is_visible("Post a contest")
    tab.visit("/post")
    expect tab.is_visible("Only a host can post a contest. An admin can make you one.")
  })
}

// ## A form that's left before it's posted

const loop_box = "Join the last point to the first"

fn look_at_guide(tab: BrowserTab) {
  tab.click("How it works")
  tab.back()
}

test "clicked points come back after a link and Back, and after a reload, until they're posted" {
  play(() => {
    hal = new_host("hal")
    tab = hal.open_tab("/post")
    tab.type("Title", "Ramp")
    for place in [(100.0, 90.0), (120.0, 90.0), (140.0, 120.0)] { click_board(tab, place) }
    for is_reload in [false, true] {
      if is_reload { tab.reload() } else { look_at_guide(tab) }
      expect tab.value("Title") == "Ramp"
      expect tab.value("Points") == "100.0, 90.0\n120.0, 90.0\n140.0, 120.0"
      expect tab.attribute(css(".target"), "points")
        == "100.00,90.00 120.00,90.00 140.00,120.00 100.00,90.00"
    }

    tab.click("Post contest")
    expect hal.send(Server.contests.one(1)).challenge.target.corners.size == 3
    tab.click("Contests")
    tab.click("Post a contest")
    for _ in 0..2 {
      expect tab.value("Title") == "" and tab.value("Points") == ""
      tab.reload()
    }

    expect tab.browser_messages().is_empty()
  })
}

test "so does a ready-made shape, with its two boxes" {
  play(() => {
    tab = new_host("hal").open_tab("/post")
    tab.type("Title", "Ramp")
    tab.click("Straight line")
    if each(true, false) { tab.reload() } else { look_at_guide(tab) }
    expect tab.value("Title") == "Ramp" and tab.value("Points") == "140, 180\n260, 180"
    expect not tab.is_checked(loop_box) and tab.is_checked("The pen may lift")
  })
}

test "a contest that's posted as its host looks away isn't offered again" {
  play(() => {
    hal = new_host("hal")
    tab = hal.open_tab("/post")
    tab.type("Title", "Ramp")
    tab.click("Heart")
    tab.set_network(each(:late_reply(1s), :lost_reply(2)))
    tab.click("Post contest")
    tab.click("How it works")
    tab.set_frame_rate(1)  // The guide's machine keeps turning.
    wait(1m)
    for link in ["Contests", "Post a contest"] { tab.click(link) }
    expect hal.send(Server.contests.list()).size == 1
    expect tab.value("Points") == "" and not tab.screen().contains("Ramp")
  })
}

test "a form that's discarded is as new, and stays so" {
  play(() => {
    tab = new_host("hal").open_tab("/post")
    tab.type("Title", "Ramp")
    tab.click("Straight line")
    tab.type("Price of a bar", "0.5")
    tab.reload()
    tab.click("Discard")
    for _ in 0..2 {
      expect ["Title", "Points", "Price of a bar"].map(field => tab.value(field))
        == ["", "", "0.10"]
      expect tab.is_checked(loop_box) and not tab.is_checked("The pen may lift")
      tab.reload()
      expect not tab.is_visible("Discard")
    }
  })
}

test "after a sign-out, the form comes back for its own host and no other" {
  play(() => {
    _ = (new_host("hal"), new_host("ida"))
    tab = open_tab("/post")
    sign_in_by_form(tab, "hal", "a-password")
    tab.type("Title", "Valentine")
    tab.click("Heart")
    tab.click("Sign out")
    next = each("hal", "ida")
    sign_in_by_form(tab, next, "a-password")
    tab.click("Post a contest")
    if next == "hal" {
      expect tab.value("Title") == "Valentine" and tab.value("Points").lines().size == 16
    } else {
      expect tab.value("Title") == "" and tab.value("Points") == ""
      expect not tab.screen().contains("Valentine") and not tab.is_visible("Discard")
    }
  })
}

type Filling = field(Size) | box(Bool) | board(u8) | shape(Bool) | refused_post
type Fillings = List<Filling> where 1 <= it.size <= 5
type Absence = back | link | reload | closed_tab

// Some of these wouldn't be accepted, and have to come back all the same.
const typing = [
  ("Title", "Ramp"),
  ("Brief", "Go up,\nand stop."),
  ("Points", "100, 100\n200,"),
  ("Points", "100, 100\n200, 120.5"),
  ("Price of a bar", "0.x"),
  ("Price of a bar", "0.5"),
  ("Deadline, if any", "2027-04-01T12:00"),
]

fn fill(filling: Filling, tab: BrowserTab) {
  match filling {
    :field(i) => tab.type(typing[i % typing.size].0, typing[i % typing.size].1)
    :box(is_first) => tab.click(if is_first { loop_box } else { "The pen may lift" })
    :board(x) => click_board(tab, (F64(x), 90.0))
    :shape(is_line) => tab.click(if is_line { "Straight line" } else { "Heart" })
    :refused_post => {
      tab.type("Deadline, if any", "2027-02-01T12:00")
      tab.click("Post contest")
    }
  }
}

fn whole_form(tab: BrowserTab) -> (List<Text>, Bool, Bool, Text?) {
  (
    typing.map(it => tab.value(it.0)),
    tab.is_checked(loop_box),
    tab.is_checked("The pen may lift"),
    tab.attribute(css(".target"), "points"),
  )
}

test "however the form was filled in and left, all of it comes back, or else the page asked" (
  fillings: Fillings,
  absence: Absence,
  is_storage_full: Bool,
) {
  set_time_limit(5m)
  play(() => {
    hal = new_host("hal")
    var tab = hal.open_tab("/post")
    tab.set_storage_full(is_storage_full)
    tab.set_allowed(:dialogs, true)
    for filling in fillings { fill(filling, tab) }
    before = whole_form(tab)
    match absence {
      :back => look_at_guide(tab)
      :link => for link in ["Contests", "Post a contest"] { tab.click(link) }
      :reload => tab.reload()
      :closed_tab => {
        tab.close()
        tab = hal.open_tab("/post")
      }
    }

    wait(1s)
    if tab.browser_messages().is_empty() { expect whole_form(tab) == before }
  })
}

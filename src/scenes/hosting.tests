import test_tabs { css }
import server/scenarios
import ../account { joined }
import ../contests { new_host, on_square, post_contest }
import ../main { play }

with scenarios, test_tabs

test "a host edits their contest, and is stopped from backdating it" {
  play(() => {
    hal = new_host("hal")
    tab = hal.open_tab("/contests/{post_contest(hal, on_square)}")
    tab.click("Edit")
    tab.type("Title", "Box")
    tab.type("Brief", "Mind the corners.")
    tab.type("Deadline, if any", "2027-02-01T12:00")
    tab.click("Save")
    expect tab.is_visible("That time has already passed.")
    tab.type("Deadline, if any", "2027-03-04T12:00")
    tab.click("Save")
    expect tab.texts(css("h1")) == ["Box"] and tab.is_visible("Mind the corners.")
    expect tab.is_visible("Closes in 3 days")
  })
}

test "a host closes their contest once they've confirmed, and its buttons go" {
  play(() => {
    hal = new_host("hal")
    tab = hal.open_tab("/contests/{post_contest(hal, on_square)}")
    tab.click("Close contest")
    tab.click("Cancel")
    expect tab.texts(css("main > header button")) == ["Edit", "Close contest", "Design a machine"]
    tab.click("Close contest")
    tab.click("Close it")
    expect tab.count(css("main > header button")) == 0
      and tab.has_text(css(".status"), "Closed Mar 1, 2027")
  })
}

test "a player or another host is only offered a design" {
  play(() => {
    contest = post_contest(new_host("hal"), on_square)
    for other in [joined("ann"), new_host("ida")] {
      expect other.open_tab("/contests/{contest}").texts(css("main > header button"))
        == ["Design a machine"]
    }
  })
}

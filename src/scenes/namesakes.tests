import test_tabs { BrowserTab, css }
import server/scenarios { kill, start }
import /share/machine { compass }
import ../account { joined, signed_in }
import ../contests { post_square }
import ../credits { improve }
import ../drafts
import ../entries { enter }
import ../main { play }

with scenarios, test_tabs

fn check_numbers(tab: BrowserTab) {
  tab.visit("/entries/4")
  expect tab.has_text(css("hgroup"), "Published by Bo #1 on")
  expect tab.texts(css("[aria-label='Earlier designs'] p"))
    == ["Third by Ann #3", "Second by Ann #2"]
  tab.visit("/entries/2")
  expect tab.texts(css("[aria-label=Copies] p")) == ["Third by Ann #3"]
  tab.visit("/contests/2")
  expect tab.texts(css(".entry-cell small")) == ["Ann #2 #4", "Bo #1", "Ann #3", "Ann #2"]
  expect tab.texts(css("h2")) == ["In the lead: Fifth by Ann #2 #4"]
  tab.visit("/")
  expect tab.texts(css(".leader")) == ["Ann #2 #4 leads with 6.44", "Bo #1 leads with 6.44"]
}

fn people(tab: BrowserTab) -> List<Text> {
  tab.visit("/people")
  tab.texts(css("main li > div")).filter(it => not it.starts_with("Admin")).sorted()
}

test "designers who share a name are told apart by the order in which they first published" {
  play(() => {
    (ann, bo) = (joined("ann", alias: "Ann"), joined("bo", alias: "Bo"))
    (other_ann, mimic) = (joined("cy", alias: "Ann"), joined("di", alias: "Ann #2"))
    admin = signed_in("admin")
    (earlier, contest) = (post_square(admin), post_square(admin))
    _ = enter(bo, earlier, compass(50), "First")
    second = enter(ann, contest, compass(10), "Second")
    third = improve(other_ann, second, contest, compass(20), "Third")
    _ = improve(bo, third, contest, compass(30), "Fourth")
    office = admin.open_tab("/people")
    expect people(office) == [
      "Ann #2 (ann@example.com) player",
      "Ann #2 (di@example.com) player, hasn't published",
      "Ann #3 (cy@example.com) player",
      "Bo #1 (bo@example.com) player",
    ]

    _ = enter(mimic, contest, compass(50), "Fifth")
    check_numbers(office)
    kill()
    start([])
    check_numbers(office)
    expect people(office)[0] == "Ann #2 #4 (di@example.com) player"
    office.click("Disable ann@example.com")
    check_numbers(office)
  })
}

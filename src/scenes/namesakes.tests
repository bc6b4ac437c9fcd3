import test_tabs { BrowserTab, css }
import server/scenarios { kill, start }
import /share/machine { compass }
import ../account { joined, signed_in }
import ../contests { on_square, post_contest }
import ../credits { improve }
import ../drafts
import ../entries { enter }
import ../main { play }
import ./helpers { publish }

with scenarios, test_tabs

fn check_numbers(tab: BrowserTab) {
  tab.visit("/entries/4")
  expect tab.has_text(css("hgroup"), "Published by Bo #1 on")
  expect tab.texts(css("[aria-label='Earlier designs'] p"))
    == ["Third by Ann #3", "Second by Ann #2"]
  tab.visit("/entries/2")
  expect tab.texts(css("[aria-label=Copies] p")) == ["Third by Ann #3"]
  tab.visit("/contests/2")
  expect tab.texts(css(".entry-cell small")) == ["Ann #2 #4", "Bo #1", "Ann #3", "Ann #2"]
  expect tab.texts(css("h2")) == ["In the lead: Fifth by Ann #2 #4"]
  tab.visit("/")
  expect tab.texts(css(".leader")) == ["Ann #2 #4 leads with 6.44", "Bo #1 leads with 6.44"]
}

fn people(tab: BrowserTab) -> List<Text> {
  tab.visit("/people")
  tab.texts(css("main li > div")).filter(it => not it.starts_with("Admin")).sorted()
}

test "designers who share a name are told apart by the order in which they first published" {
  play(() => {
    (ann, bo) = (joined("ann", alias: "Ann"), joined("bo", alias: "Bo"))
    (other_ann, mimic) = (joined("cy", alias: "Ann"), joined("di", alias: "Ann #2"))
    admin = signed_in("admin")
    (earlier, contest) = (post_contest(admin, on_square), post_contest(admin, on_square))
    _ = enter(bo, earlier, compass(50), "First")
    second = enter(ann, contest, compass(10), "Second")
    third = improve(other_ann, second, contest, compass(20), "Third")
    _ = improve(bo, third, contest, compass(30), "Fourth")
    office = admin.open_tab("/people")
    expect people(office) == [
      "Ann #2 (ann@example.com) player",
      "Ann #2 (di@example.com) player, hasn't published",
      "Ann #3 (cy@example.com) player",
      "Bo #1 (bo@example.com) player",
    ]

    _ = enter(mimic, contest, compass(50), "Fifth")
    check_numbers(office)
    kill()
    start([])
    check_numbers(office)
    expect people(office)[0] == "Ann #2 #4 (di@example.com) player"
    office.click("Disable ann@example.com")
    check_numbers(office)
  })
}

test "no name or title, however long or odd, hides a designer's number" {
  set_time_limit(120s)
  play(() => {
    odd = each("W".repeat(60), "\u{fdfd}".repeat(60), "\u{2069}\u{202e}Ann", "\u{5d0}\u{5df}\n#7")
    (admin, ann) = (signed_in("admin"), joined("ann", alias: odd + odd.first_bytes(30)))
    contest = post_contest(admin, on_square)
    entry = improve(ann, enter(ann, contest, compass(40), odd), contest, compass(50), odd)
    draft = admin.send(Server.drafts.copy_entry(entry, contest))
    _ = admin.send(Server.drafts.copy_entry(entry, contest))
    tab = admin.open_tab("/")
    for width in [360, 1280] {
      tab.resize(width, 800)
      for (address, count) in [
        ("/", 1),
        ("/contests/1", 3),
        ("/contests/1?tab=family", 3),
        ("/entries/1", 2),
        ("/entries/2", 2),
        ("/workshop", 2),
        ("/people", 1),
        ("/drafts/{draft}", 3),
      ] {
        tab.visit(address)
        expect tab.texts(css(".designer-number")) == List.filled(count, "#1")
        check_in_sight(tab, width)
      }

      publish(tab, "Twin")
      expect tab.has_text(css("dialog"), "#1 has already entered")
      expect not tab.overflows_horizontally(css("dialog"))
    }
  })
}

// Each number is after its name and clear of it, and is inside whatever might cut it off.
fn check_in_sight(tab: BrowserTab, width: Int) {
  names = tab.bounding_boxes(css(".designer > .name"))
  for i, number in tab.bounding_boxes(css(".designer-number")) {
    expect number.width > 10.0 and 0.0 <= number.x and number.x + number.width <= F64(width)
    expect number.x >= names[i].x + names[i].width or number.y >= names[i].y + names[i].height
  }

  for holder in [".tile", "td", "[role=treeitem]"] {
    if tab.count(css("{holder} .designer-number")) == 0 { continue }
    boxes = tab.bounding_boxes(css("{holder}:has(.designer-number)"))
    for i, number in tab.bounding_boxes(css("{holder} .designer-number")) {
      expect boxes[i].x <= number.x and number.x + number.width <= boxes[i].x + boxes[i].width
      expect boxes[i].y <= number.y and number.y + number.height <= boxes[i].y + boxes[i].height
    }
  }
}

// However deep a row of the family tree is, it says which entry it is, whose, and what it copied.
import test_tabs { BrowserTab, css }
import server/scenarios { TestClient }
import /share/geometry { Mm }
import /share/machine { Machine, compass }
import ../account { joined, signed_in }
import ../contests { on_line, post_contest }
import ../credits { improve }
import ../entries { enter }
import ../main { play }

with scenarios, test_tabs

fn nth_machine(i: Int) -> Machine { compass(Mm.units(100 + 10 * i)) }

// Publishes E0, and a chain of copies up to `last`. So E0 is entry 1.
fn publish_chain(designer: TestClient, contest: Int, last: Int) {
  _ = enter(designer, contest, nth_machine(0), "E0")
  for i in 1..=last { _ = improve(designer, i, contest, nth_machine(i), "E{i}") }
}

fn open_tree(viewer: TestClient, width: Int) -> BrowserTab {
  tab = viewer.open_tab("/contests/1")
  tab.resize(width, 800)
  tab.click("Family tree")
  tab
}

// Nothing is cut short, squeezed away or off the side of the screen.
fn check_readable(tab: BrowserTab, width: Int) {
  for part in ["", "[role=treeitem]", ".tree-entry", ".title", ".name", ".designer-number"] {
    target = css(".family-tree {part}")
    expect not tab.overflows_horizontally(target)
    for box in tab.bounding_boxes(target) {
      expect box.width > 5.0 and 0.0 <= box.x and box.x + box.width <= F64(width)
    }
  }

  // The indent leaves the words a line of a useful length.
  tree = tab.bounding_box(css(".family-tree"))
  expect tab.bounding_boxes(css(".tree-entry")).all(box => tree.x + tree.width - box.x > 240.0)
}

test "a long chain and its fork can be read in full, on a phone or a wide screen" {
  set_time_limit(2m)
  play(() => {
    contest = post_contest(signed_in("admin"), on_line)
    (ann, bo) = (joined("ann", alias: "Ann"), joined("bo", alias: "Bo"))
    (width, last, forked) = each((360, 15, 12), (1300, 29, 25))
    publish_chain(ann, contest, last)
    _ = improve(bo, forked + 1, contest, compass(60), "Fork")
    tab = open_tree(ann, width)
    check_readable(tab, width)
    rows = tab.texts(css("[role=treeitem]"))
    expect rows.size == last + 2
    expect rows[13] == "E13 by Ann #1 25.78 Copied from E12"
    expect rows[last + 1] == "Fork by Bo #2 29.93 Copied from E{forked}"
  })
}

test "a source in another contest is credited, but isn't in the tree" {
  play(() => {
    admin = signed_in("admin")
    (first, second) = (post_contest(admin, on_line), post_contest(admin, on_line))
    (ann, bo) = (joined("ann", alias: "Ann"), joined("bo", alias: "Bo"))
    his = improve(bo, enter(ann, first, compass(10), "Ring"), second, compass(10), "Ring")
    hers = improve(ann, his, second, compass(23), "Ring")
    tab = ann.open_tab("/contests/{second}?tab=family")
    expect tab.texts(css("[role=treeitem]")) == [
      "Ring (entry 2) by Bo #2 32.28",
      "Ring (entry 3) by Ann #1 25.78 Copied from Ring (entry 2)",
    ]
    expect tab.has_text(css("[role=treeitem][aria-level='2']"), "(entry 3)")
    tab.visit("/entries/{hers}")
    expect tab.texts(css("[aria-label='Earlier designs'] p")) == ["Ring by Bo #2", "Ring by Ann #1"]
  })
}

// ## Any tree, on any screen

type Depth = Int where 0 <= it <= 30
type Width = Int where 320 <= it <= 1400
type Wording = plain | padded | sentence | one_long_word
data Fork { source: u8, wording: Wording, has_long_name: Bool }
type Forks = List<Fork> where 1 <= it.size <= 6

// Any of these may repeat.
table title_for(wording: Wording) -> Str {
  :plain         => "E0"
  :padded        => " E0 "
  :sentence      => "The longest and straightest line that any linkage ever drew!"
  :one_long_word => "WWWWWWWWWWWWWWWWWWWWWWWWWWWWWWWWWWWWWWWWWWWWWWWWWWWWWWWWWWWW"
}

// An entry, and then each of its copies with theirs. Entries count from 0 here.
fn in_tree_order(sources: [Int?], entry: Int) -> List<Int> {
  var order: List<Int> = [entry]
  for i, source in sources {
    if source == entry { order.extend(in_tree_order(sources, i)) }
  }

  order
}

test "each row can be read, and names its source in a way that fits no other row" (
  depth: Depth,
  forks: Forks,
  width: Width,
) {
  set_time_limit(5m)
  play(() => {
    contest = post_contest(signed_in("admin"), on_line)
    (ann, bo) = (joined("ann"), joined("bo", alias: "W".repeat(100)))
    publish_chain(ann, contest, depth)
    var sources = List.filled_by(depth + 1, i => if i == 0 { none } else { some(i - 1) })
    for fork in forks {
      source = sources.size - 1 - Int(fork.source) % sources.size
      designer = if fork.has_long_name { bo } else { ann }
      _ = improve(designer, source + 1, contest, nth_machine(sources.size), title_for(fork.wording))
      sources.push(source)
    }

    tab = open_tree(ann, width)
    check_readable(tab, width)
    (order, rows) = (in_tree_order(sources, 0), tab.texts(css("[role=treeitem]")))
    names = rows.map(row => Text(row.cut_text(" by ").0))
    expect rows.size == sources.size and Set.of(names).size == names.size
    for i, entry in order {
      named = sources[entry].map(source => copy names[order.find(source) else never])
      expect rows[i].cut_text(" Copied from ").1.map(it => Text(it)) == named
    }
  })
}

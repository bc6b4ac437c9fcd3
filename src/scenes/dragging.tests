import test_tabs { BrowserTab, css }
import server/scenarios
import /share/geometry { Mm, Spot }
import /share/machine { Machine, compass, fitted_lambda, four_bar, lambda, stroked }
import /share/target { square }
import ../main { play }
import ../contests { lifting_on, on_line, on_square }
import ./helpers { board, open_workbench, point_at, press_at, release_at, saved_machine }

with scenarios, test_tabs

fn drag(tab: BrowserTab, from: (F64, F64), to: (F64, F64)) {
  press_at(tab, from)
  point_at(tab, ((from.0 + to.0) / 2.0, (from.1 + to.1) / 2.0))
  release_at(tab, to)
}

// A pixel is about a third of a millimeter here.
fn is_about(length: Mm, expected: Mm) -> Bool { expected - 0.5 <= length <= expected + 0.5 }

fn view_of(tab: BrowserTab) -> Text { tab.attribute(board(), "viewBox") else "" }

test "dragging a joint across its anchors sets its lengths and its side, as one step to undo" {
  play(() => {
    (ann, tab) = open_workbench(four_bar(20, 80, 60, 120), on_square)
    tab.click("Zoom out")
    drag(tab, (184.0, 148.0), (156.0, 52.0))
    dragged = saved_machine(ann)
    joint = dragged.joints[0]
    expect is_about(joint.first.length, 60)
      and is_about(joint.second.length, 80)
      and joint.side is :right

    tab.click("Undo")
    expect saved_machine(ann) == four_bar(20, 80, 60, 120) and tab.is_disabled("Undo")
    tab.press("control+shift+z")
    expect saved_machine(ann) == dragged
  })
}

test "dragging the crank's tip turns it and changes its length" {
  play(() => {
    (ann, tab) = open_workbench(compass(50), on_square)
    drag(tab, (250.0, 150.0), (200.0, 110.0))
    expect is_about(saved_machine(ann).crank, 40) and tab.texts(css(".angle")) == ["270°"]
  })
}

test "dragging a pivot moves only that, and dragging the pen's path moves the whole machine" {
  play(() => {
    (ann, tab) = open_workbench(lambda(), on_square)
    drag(tab, (180.0, 260.0), (200.0, 230.0))
    moved = saved_machine(ann)
    expect is_about(moved.pivots[0].x, 120) and is_about(moved.pivots[0].y, 70)
    expect moved.pivots[1] == Spot { x: moved.pivots[0].x + 80, y: moved.pivots[0].y }

    drag(tab, (200.0, 70.0), (210.0, 80.0))
    expect saved_machine(ann).pivots[0] == moved.pivots[0]
      and saved_machine(ann).joints == lambda().joints
    expect is_about(saved_machine(ann).pivots[1].x, 210)
      and is_about(saved_machine(ann).pivots[1].y, 80)
  })
}

test "either end of a stroke is dragged along the pen's path, as one step to undo" {
  play(() => {
    (ann, tab) = open_workbench(stroked(compass(50), 90, 180), lifting_on(square))
    drag(tab, (200.0, 200.0), (240.0, 190.0))
    expect saved_machine(ann) == stroked(compass(50), 45, 180)
    drag(tab, (150.0, 150.0), (200.0, 95.0))
    expect saved_machine(ann) == stroked(compass(50), 45, 270) and tab.value("Pen down to") == "270"
    for _ in 0..2 { tab.click("Undo") }
    expect saved_machine(ann) == stroked(compass(50), 90, 180) and tab.is_disabled("Undo")
  })
}

test "where the pen is on an end of its stroke, the ring drags the end and the pin drags the pen" {
  play(() => {
    (ann, tab) = open_workbench(stroked(compass(50), 0, 90), lifting_on(square))
    drag(tab, (252.5, 150.0), (242.5, 110.0))
    expect saved_machine(ann) == stroked(compass(50), 315, 90)
    tab.click("Undo")
    drag(tab, (250.0, 150.0), (240.0, 150.0))
    expect is_about(saved_machine(ann).crank, 40) and tab.value("Pen down from") == "0"
  })
}

test "dragging the faint part of the path moves the whole machine, and keeps its stroke" {
  play(() => {
    (ann, tab) = open_workbench(stroked(compass(50), 0, 90), lifting_on(square))
    drag(tab, (150.0, 150.0), (160.0, 150.0))
    moved = saved_machine(ann)
    expect is_about(moved.pivots[0].x, 210) and moved.stroke == stroked(moved, 0, 90).stroke
  })
}

test "a stuck joint can be dragged free" {
  play(() => {
    (_, tab) = open_workbench(four_bar(10, 30, 30, 120), on_square)
    expect tab.has_text(css(".verdict"), "J1 jams at 0°.")
    drag(tab, (140.0, 100.0), (160.0, 160.0))
    expect tab.has_text(css(".verdict"), "It goes all the way round.")
  })
}

test "dragging the board pans it, and changes nothing" {
  play(() => {
    (_, tab) = open_workbench(compass(20), on_square)
    fitted = view_of(tab)
    drag(tab, (240.0, 120.0), (220.0, 130.0))
    expect view_of(tab) != fitted and tab.is_disabled("Undo")
    tab.click("Show all")
    expect view_of(tab) == fitted
  })
}

// Pans until `place` is in the middle, by dragging the empty board just below it.
fn center_on(tab: BrowserTab, place: (F64, F64)) {
  [left, top, width, height] =
    view_of(tab).words().list().map(it => it.to_float() else never) else never
  press_at(tab, (place.0, place.1 - 10.0))
  release_at(tab, (left + width / 2.0, -top - height / 2.0 - 10.0))
}

test "zoomed in, a drag from anywhere on the path moves the machine, and one beside it pans" {
  set_time_limit(2m)
  play(() => {
    (ann, tab) = open_workbench(fitted_lambda(), on_line)
    tab.resize(1300, 800)
    center_on(tab, (230.0, 203.5))
    for _ in 0..3 { tab.click("Zoom in") }
    zoomed = view_of(tab)
    for (x, y) in [(229.2, 203.8), (229.8, 203.6), (230.3, 203.5), (230.9, 203.4)] {
      drag(tab, (x, y), (x, y - 2.0))
      moved = saved_machine(ann)
      expect moved.pivots.map(it => it.x) == [140, 200]
      expect moved.pivots.all(it => 57.9 <= it.y <= 58.1)
      expect Machine { ..moved, pivots: fitted_lambda().pivots } == fitted_lambda()
      tab.click("Undo")
    }

    expect view_of(tab) == zoomed
    drag(tab, (230.0, 198.0), (230.0, 196.0))
    expect view_of(tab) != zoomed and saved_machine(ann) == fitted_lambda()
  })
}

test "the keyboard can pan the board too" {
  play(() => {
    (_, tab) = open_workbench(compass(20), on_square)
    fitted = view_of(tab)
    expect fitted == "116.67 -212.50 166.67 125.00"
    tab.focus(board())
    for key in ["+", "ArrowRight", "ArrowUp", "0"] {
      before = view_of(tab)
      tab.press(key)
      expect view_of(tab) != before
    }

    expect view_of(tab) == fitted
    tab.press("ArrowRight")
    tab.press("ArrowUp")
    expect view_of(tab) == "133.33 -225.00 166.67 125.00" and tab.is_disabled("Undo")
  })
}

test "the whole machine can be resized, unless that would break a limit" {
  play(() => {
    (ann, tab) = open_workbench(compass(280), on_square)
    for _ in 0..2 {
      tab.click("Whole machine")
      tab.click("Enlarge by 5%")
    }

    expect saved_machine(ann) == compass(294)
    expect tab.is_visible(
      "That would take a pivot off the board, or make a bar too long or too short."
    )
  })
}

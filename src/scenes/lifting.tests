import calls { Seen }
import test_tabs { BrowserTab, css }
import server/scenarios
import /share/geometry { Spot }
import /share/machine { compass, fitted_lambda, four_bar, stroked }
import /share/target { Target, square, upright }
import ../account { joined, signed_in }
import ../contests { lifting_on, on_line, on_line_pen_down, post_contest }
import ../drafts
import ../entries { enter }
import ../main { play }
import ./helpers {
  lifting_report, open_workbench, publish, put_down, saved_machine, score_card, set, shown_miss,
  stroke_angles,
}

with scenarios, test_tabs

fn type_stroke(tab: BrowserTab, from: Str, to: Str) {
  set(tab, "Pen down from", from)
  set(tab, "Pen down to", to)
}

test "a new design has its pen down, and the workbench says whether it may lift" {
  play(() => {
    (ann, may_lift) = (joined("ann"), each(true, false))
    contest = post_contest(signed_in("admin"), if may_lift { on_line } else { on_line_pen_down })
    tab = ann.open_tab("/contests/{contest}")
    tab.click("Design a machine")
    expect saved_machine(ann).stroke is none
    expect tab.is_visible("In this contest, the pen may lift for part of the turn.") == may_lift
    expect tab.is_visible("In this contest, the pen stays down all the way round.") != may_lift
    expect tab.is_visible("Pen down from") == may_lift
  })
}

test "a stroke is typed, turned round, saved and undone like any other change" {
  play(() => {
    (ann, tab) = open_workbench(fitted_lambda(), on_line)
    expect stroke_angles(tab) == ("", "") and tab.is_disabled(put_down)
    set(tab, "Pen down from", "90")
    expect tab.is_visible("Enter the other angle too. The pen is still down all the way round.")
    set(tab, "Pen down to", "270")
    expect score_card(tab) == ["0.15 mm", "0.50", "0.65"]
      and tab.count(css(".stroke-panel .warning")) == 0

    type_stroke(tab, "270", "90")
    expect shown_miss(tab) == "18.89 mm" and saved_machine(ann) == stroked(fitted_lambda(), 270, 90)
    tab.click(put_down)
    expect stroke_angles(tab) == ("", "") and saved_machine(ann) == fitted_lambda()

    for _ in 0..2 { tab.click("Undo") }
    expect stroke_angles(tab) == ("90", "270")
      and saved_machine(ann) == stroked(fitted_lambda(), 90, 270)
    tab.reload()
    expect stroke_angles(tab) == ("90", "270") and shown_miss(tab) == "0.15 mm"
  })
}

test "an angle that isn't a whole degree from 0 to 359 is explained, and isn't saved" {
  play(() => {
    (ann, tab) = open_workbench(stroked(compass(50), 0, 90), lifting_on(upright))
    (field, text) = each(
      ("Pen down to", "360"),
      ("Pen down from", "-1"),
      ("Pen down from", "0.5"),
      ("Pen down to", ""),
    )
    set(tab, field, text)
    expect tab.is_visible("An angle has to be a whole number from 0 to 359.")
    expect stroke_angles(tab) == ("0", "90") and saved_machine(ann) == stroked(compass(50), 0, 90)
  })
}

test "two angles that are the same are explained, and aren't saved" {
  play(() => {
    (ann, tab) = open_workbench(stroked(compass(50), 0, 90), lifting_on(upright))
    set(tab, "Pen down from", "90")
    expect tab.is_visible(
      "The two angles have to be different. The pen is still down from 0° to 90°."
    )
    expect saved_machine(ann) == stroked(compass(50), 0, 90) and tab.is_disabled("Undo")

    // The fields show the next stroke, however it's made.
    tab.click("Whole machine")
    tab.click("Mirror")
    expect stroke_angles(tab) == ("90", "180") and tab.value("P1 x") == "250.0"
    expect tab.count(css(".stroke-panel .warning")) == 0
  })
}

test "nothing that's clicked or typed at random breaks a workbench with a stroke" {
  set_time_limit(5m)
  play(() => {
    (_, tab) = open_workbench(stroked(fitted_lambda(), 300, 60), on_line)
    tab.set_frame_rate(4)
    tab.run_random_steps(60)
  })
}

test "a stroke's fields and a stop's report fit a phone" {
  play(() => {
    (_, tab) = open_workbench(stroked(four_bar(30, 60, 60, 100), 300, 120), on_line)
    tab.resize(360, 800)
    expect not tab.overflows_horizontally(css("html"))
  })
}

// ## Trimming

const trim = "Trim to the target"

test "the lambda is trimmed to its straight half, once, and one Undo takes that back" {
  play(() => {
    (ann, tab) = open_workbench(fitted_lambda(), on_line)
    expect shown_miss(tab) == "5.50 mm"
    tab.click(trim)
    expect stroke_angles(tab) == ("90", "270") and score_card(tab) == ["0.15 mm", "0.50", "0.65"]
    tab.click(trim)
    expect tab.is_visible(
      "Nothing was changed. From 90° to 270° it misses by 0.15, which is no better."
    )
    expect saved_machine(ann) == stroked(fitted_lambda(), 90, 270)
    tab.click("Undo")
    expect shown_miss(tab) == "5.50 mm"
      and saved_machine(ann) == fitted_lambda()
      and tab.is_disabled("Undo")
  })
}

test "trimming says why it has changed nothing" {
  play(() => {
    ray = Target { corners: [Spot { x: 200, y: 210 }, Spot { x: 200, y: 290 }], is_loop: false }
    (machine, reason) = each(
      (compass(50), "The pen is nearest to both ends of the target at 90°."),
      (four_bar(30, 60, 60, 100), "The machine has to go all the way round first."),
    )
    (_, tab) = open_workbench(machine, lifting_on(ray))
    tab.click(trim)
    expect tab.is_visible("Nothing was changed. {reason}") and tab.is_disabled("Undo")
  })
}

test "a loop can have a stroke, but has no ends to trim it to" {
  play(() => {
    (_, tab) = open_workbench(compass(50), lifting_on(square))
    expect tab.is_visible("Pen down from") and not tab.is_visible(trim)
  })
}

// ## Where the pen has to stay down

test "a copy that lifts its pen has no score until one button puts it down, and keeps its credit" {
  play(() => {
    (ann, bo, hers) = (joined("ann"), joined("bo"), stroked(fitted_lambda(), 90, 270))
    entry = enter(ann, post_contest(signed_in("admin"), on_line), hers, "Lambda")
    (was, strict) = (
      ann.send(Server.entries.one(entry)).standing,
      post_contest(signed_in("admin"), on_line_pen_down),
    )
    id = bo.send(Server.drafts.copy_entry(entry, strict))
    expect bo.send(Server.entries.publish(id, Seen.of(hers), "Mine")) fails e
      and e.message.contains("has to stay down")

    tab = bo.open_tab("/")
    for (address, list) in [("/workshop", ".progress"), ("/contests/{strict}", ".my-drafts a")] {
      tab.visit(address)
      expect tab.texts(css(list)) == ["No score: the pen has to stay down in this contest"]
    }

    tab.visit("/drafts/{id}")
    expect stroke_angles(tab) == ("90", "270") and score_card(tab) == ["–", "0.50", "–"]
    expect tab.texts(css(".verdict")) == [lifting_report] and tab.is_disabled("Publish")
    expect not tab.is_visible(trim)

    // It can be worked on meanwhile.
    set(tab, "Crank length", "29")
    expect saved_machine(bo).crank == 29 and saved_machine(bo).stroke == hers.stroke
    tab.click("Undo")

    tab.click(put_down)
    expect shown_miss(tab) == "5.50 mm" and tab.has_text(css(".verdict"), "It would take the lead.")
    publish(tab, "Mine")
    expect shown_miss(tab) == "5.50 mm" and tab.texts(css(".credits p")) == ["Lambda by ann #1"]
    expect ann.send(Server.entries.one(entry)).standing == was
  })
}

test "a draft that both jams and lifts its pen is told of both" {
  play(() => {
    (contest, ann) = (post_contest(signed_in("admin"), on_line_pen_down), joined("ann"))
    id = ann.send(Server.drafts.start(contest, stroked(four_bar(30, 60, 60, 100), 0, 90)))
    tab = ann.open_tab("/drafts/{id}")
    expect tab.is_visible(lifting_report) and tab.is_visible("J1 jams at 126°.")
    tab.visit("/workshop")
    expect tab.texts(css(".progress"))
      == ["J1 jams at 126°, and the pen has to stay down in this contest"]
  })
}

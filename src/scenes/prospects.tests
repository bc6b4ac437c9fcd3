// What a player is told about how a draft would do.
import test_tabs { css }
import server/scenarios
import /share/contest { Challenge }
import /share/machine { Length, Machine, compass, fitted_lambda, four_bar, joint, stroked }
import ../account { joined }
import ../contests { new_host, on_line_pen_down, on_square, post_contest }
import ../drafts
import ../entries { enter }
import ../main { play }
import ./helpers { lifting_report, publish, score_card }

with scenarios, test_tabs

// Its pen is on a plate that turns with the crank, 50 mm from the pivot.
fn plate(crank: Length, to_crank: Length) -> Machine {
  Machine { ..compass(crank), joints: [joint(:pivot(0), 50, :crank, to_crank)], pen: :joint(0) }
}

test "a draft that ties gets the rank that it was promised, by its bars and then its age" {
  play(() => {
    contest = post_contest(new_host("hal"), Challenge { ..on_square, bar_price: 0 })
    _ = enter(joined("bo"), contest, plate(30, 40), "Plate")
    ann = joined("ann")
    for (machine, promise, rank) in [
      (compass(50), "It would take the lead.", 1),
      (plate(40, 30), "It would rank 3 of 3. The score to beat is 6.19.", 3),
    ] {
      tab = ann.open_tab("/drafts/{ann.send(Server.drafts.start(contest, machine))}")
      expect score_card(tab) == ["6.19 mm", "0.00", "6.19"]
      expect tab.texts(css(".verdict")) == ["It goes all the way round. {promise}"]
      publish(tab, "Circle")
      expect tab.has_text(css("hgroup"), "Rank {rank} ·")
    }
  })
}

const closed = "The contest has closed. You can go on tinkering, but you can't publish."
const jam = "J1 jams at 126°. C and P2 are too far apart for its bars. Try longer ones."

test "a contest's closing is reported in place of a twin, after a lifted pen, and not with a jam" {
  play(() => {
    (hal, ann) = (new_host("hal"), joined("ann"))
    contest = post_contest(hal, on_line_pen_down)
    _ = enter(joined("bo"), contest, fitted_lambda(), "Lambda")
    (machine, figures, verdicts, progress) = each(
      (fitted_lambda(), "5.50 mm, 0.50, 6.00", Text(closed), "Scores 6.00 with 5 bars"),
      (four_bar(30, 60, 60, 100), "–, 0.30, –", "{jam} Turn to 126°", "J1 jams at 126°"),
      (
        stroked(fitted_lambda(), 90, 270),
        "–, 0.50, –",
        "{lifting_report}\n{closed}",
        "No score: the pen has to stay down in this contest",
      ),
    )
    id = ann.send(Server.drafts.start(contest, machine))
    hal.send(Server.contests.close(contest))

    tab = ann.open_tab("/drafts/{id}")
    expect score_card(tab).join(", ") == figures and tab.is_disabled("Publish")
    expect tab.texts(css(".verdict")).join("\n") == verdicts
    tab.click("My workshop")
    expect tab.texts(css(".progress")) == [progress]
  })
}

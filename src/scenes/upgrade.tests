import test_tabs { css }
import server/scenarios { kill, start, wait }
import /share/machine { fitted_lambda }
import ../account { signed_in }
import ../contests { on_line, post_contest }
import ../drafts
import ../entries
import ../main { play_on }
import ./helpers { shown_miss }

with scenarios, test_tabs

// The release before the pen could lift saved this. Hal hosts a contest on the line. Ann published
// the lambda there, and Bo made two copies. One became his entry Arc, and the other is a draft.
const journal: [u8] = embed "../earlier_release/before_lifting.1"
const spare_journal: [u8] = embed "../earlier_release/state.0"

fn play_upgraded(scene: fn()) {
  play_on([("data/state.0", spare_journal), ("data/state.1", journal)], () => {
    // A scene saved the store, so it has the idempotency keys that this one will use, until they
    // expire.
    wait(72h)
    scene()
  })
}

test "what was saved before the pen could lift keeps it down, and its misses, ranks and credits" {
  play_upgraded(() => {
    bo = signed_in("bo")
    ranking = bo.send(Server.entries.ranking(1))
    expect ranking.map(it => "{it.rank}. {it.title}: {it.miss}")
      == ["1. Arc: 3.13", "2. Lambda: 5.50"]
    expect ranking[1].machine == fitted_lambda()
    expect bo.send(Server.entries.one(2)).credits.map(it => it.designer) == ["ann #1"]
    expect bo.send(Server.drafts.mine()).map(it => it.machine) == [fitted_lambda()]

    tab = bo.open_tab("/contests/1")
    expect tab.is_visible("In this contest, the pen stays down all the way round.")
    tab.click("Scores 6.00 with 5 bars")
    expect shown_miss(tab) == "5.50 mm"
    expect tab.texts(css(".credits p")) == ["Lambda by ann #1"]
  })
}

test "neither a host nor an admin can change whether the pen may lift, in an old contest or a new" {
  play_upgraded(() => {
    (hal, admin) = (signed_in("hal"), signed_in("admin"))
    later = post_contest(hal, on_line, "Line")
    (manager, (number, may_lift)) = (each(hal, admin), each((1, false), (later, true)))
    tab = manager.open_tab("/contests/{number}")
    tab.click("Edit")
    expect tab.count(css("dialog [type=checkbox]")) == 0

    wish = """
      \{"number":{number},
      "change":\{"was":\{"title":"Line"},"now":\{"title":"Line","pen_may_lift":{not may_lift}}}}
      """
    reply = manager.post("/_calls/contests/update", wish)
    expect reply.status() == 400 and reply.contains("pen_may_lift: isn't a known field")

    // These are the only two changes that a contest can have.
    tab.type("Title", "Rule")
    tab.click("Save")
    manager.send(Server.contests.close(number))
    kill()
    start([])
    shown = manager.send(Server.contests.one(number))
    expect shown.notice.title == "Rule" and shown.challenge.pen_may_lift == may_lift
  })
}

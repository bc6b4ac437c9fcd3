import server/scenarios { TestClient, anonymous, kill, move_clock, start, wait }
import ../share/geometry { Mm }
import ../share/machine { compass }
import ../share/target
import ../share/target { Target }
import ./account { joined, signed_in }
import ./entries { enter }
import ./main { play }
import ./people { invited }

with scenarios

pub const on_square = Challenge { target: target.square, bar_price: 0.25 }
pub const on_line = lifting_on(target.ready_made_line)
pub const on_line_pen_down = Challenge { ..on_line, pen_may_lift: false }

// The pen may lift, and a bar costs 0.10.
pub fn lifting_on(wanted: Target) -> Challenge {
  Challenge { target: wanted, bar_price: 0.1, pen_may_lift: true }
}

pub fn new_host(name: Str) -> TestClient { invited(name, :host).0 }

// Returns the contest's number.
pub fn post_contest(
  host: TestClient,
  challenge: Challenge,
  title: Str = "Open",
  deadline: Moment? = none,
) -> Int {
  host.send(Server.contests.post(challenge, Notice { title, deadline }))
}

test "a host posts contests, and players see the newest first" {
  play(() => {
    hal = new_host("hal")
    expect post_contest(hal, on_square, "First") == 1
      and post_contest(hal, on_square, "Second") == 2
    listed = joined("ann").send(Server.contests.list()).map(it => it.contest)
    expect listed.map(it => "{it.notice.title} by {it.host}") == ["Second by hal", "First by hal"]
    expect listed[0].challenge == on_square and listed[0].is_open
  })
}

test "a player can't post a contest, and a visitor can't see any" {
  play(() => {
    expect post_contest(joined("ann"), on_square) fails e and e.kind is :forbidden
    expect anonymous().send(Server.contests.list()) fails e and e.kind is :signed_out
  })
}

test "a deadline can't be in the past" {
  play(() => {
    expect post_contest(new_host("hal"), on_square, deadline: Clock.now() - 1m) fails e
      and e.message == "That time has already passed."
  })
}

test "a contest is posted once, even if it's sent again after the server is killed" {
  play(() => {
    hal = new_host("hal")
    same_call = hal.with_header("idempotency-key", "k1")
    _ = post_contest(same_call, on_square)
    kill()
    start([])
    expect post_contest(same_call, on_square) == 1
    expect hal.send(Server.contests.list()).size == 1
  })
}

fn renaming(viewer: TestClient, contest: Int, title: Str) -> calls.ExportCall<Notice> {
  seen = viewer.send(Server.contests.one(contest)).notice
  Server.contests.update(contest, Edit.of(seen, Notice { ..seen, title }))
}

test "a contest is changed only by its own host or an admin, and the page is told just that" {
  play(() => {
    ((hal, hal_id), admin) = (invited("hal", :host), signed_in("admin"))
    contest = post_contest(hal, on_square)
    for manager in [copy hal, copy admin] {
      expect manager.send(Server.contests.one(contest)).may_manage
      _ = manager.send(renaming(manager, contest, "Box"))
    }

    admin.send(Server.people.set_role(hal_id, :player))
    for other in [new_host("ida"), joined("ann"), hal] {
      expect not other.send(Server.contests.one(contest)).may_manage
      expect other.send(renaming(other, contest, "Mine")) fails e and e.kind is :forbidden
      expect other.send(Server.contests.close(contest)) fails e and e.kind is :forbidden
    }

    expect admin.send(Server.contests.one(contest)).notice.title == "Box"
  })
}

test "an edit from a screen that's behind doesn't undo a newer one" {
  play(() => {
    hal = new_host("hal")
    contest = post_contest(hal, on_square)
    late = renaming(hal, contest, "Late")
    _ = signed_in("admin").send(renaming(hal, contest, "Box"))
    expect hal.send(late) fails e and e.code == "changed_elsewhere"
  })
}

test "a deadline can be put off while the contest is open, but not set in the past" {
  play(() => {
    hal = new_host("hal")
    contest = post_contest(hal, on_square, deadline: Clock.now() + 1h)
    seen = hal.send(Server.contests.one(contest)).notice
    backdated = Edit.of(seen, Notice { ..seen, deadline: Clock.now() - 1h })
    expect hal.send(Server.contests.update(contest, backdated)) fails e and e.field == "deadline"
    _ = hal.send(Server.contests.update(contest, Edit.of(seen, Notice { ..seen, deadline: none })))
    wait(2h)
    expect hal.send(Server.contests.one(contest)).is_open
  })
}

test "a contest that has closed, by hand or by its deadline, takes no entries and never reopens" {
  play(() => {
    hal = new_host("hal")
    contest = post_contest(hal, on_square, deadline: Clock.now() + 1h)
    if each(true, false) { hal.send(Server.contests.close(contest)) } else { wait(1h) }
    closed = hal.send(Server.contests.one(contest))
    expect not closed.is_open
    expect enter(hal, contest, compass(50), "Late") fails e and e.message.contains("has closed")
    reopening = Edit.of(closed.notice, Notice { ..closed.notice, deadline: none })
    expect signed_in("admin").send(Server.contests.update(contest, reopening)) fails e
      and e.message == "This contest has closed, so it can't be changed."
  })
}

test "a contest stays closed if the server's clock is set back" {
  play(() => {
    hal = new_host("hal")
    contest = post_contest(hal, on_square, deadline: Clock.now() + 1h)
    if each(true, false) { hal.send(Server.contests.close(contest)) } else { wait(1h + 5s) }
    move_clock(-1m)
    kill()
    start([])
    expect enter(hal, contest, compass(50), "Late") fails e and e.message.contains("has closed")
    expect not hal.send(Server.contests.one(contest)).is_open
  })
}

type Event = close | put_off | enter | clock_ahead | clock_back | restart
type Events = List<Event> where 6 <= it.size <= 12

test "once a contest has been seen closed, its screen never changes again" (events: Events) {
  play(() => {
    hal = new_host("hal")
    contest = post_contest(hal, on_square, deadline: Clock.now() + 30m)
    var ending: (ShownContest, List<Standing>)? = none
    for i, event in events {
      seen = hal.send(Server.contests.one(contest)).notice
      later = Notice { ..seen, deadline: seen.deadline.map(it => it + 10m) }
      match event {
        :close => _ = hal.post_call(Server.contests.close(contest))
        :put_off => _ = hal.post_call(Server.contests.update(contest, Edit.of(seen, later)))
        :enter => _ = enter(hal, contest, compass(Mm.units(100 + i)), "Circle") catch e {
          expect ending is not none and e.message.contains("has closed")
        }
        :clock_ahead => move_clock(1h)
        :clock_back => move_clock(-1h)
        :restart => {
          kill()
          start([])
        }
      }

      wait(3s)
      screen = (hal.send(Server.contests.one(contest)), hal.send(Server.entries.ranking(contest)))
      if ending is some(it) { expect screen == it } else if not screen.0.is_open { ending = screen }
    }
  })
}

test "the list has each contest's leader and its number of entries" {
  play(() => {
    (hal, ann) = (new_host("hal"), joined("ann"))
    (busy, _) = (post_contest(hal, on_square), post_contest(hal, on_square))
    for (machine, title) in [(compass(20), "Small"), (compass(50), "Snug"), (compass(90), "Big")] {
      _ = enter(ann, busy, machine, title)
    }

    listed = ann.send(Server.contests.list())
    expect listed.map(it => (it.entry_count, it.leader?.title else "")) == [(0, ""), (3, "Snug")]
  })
}

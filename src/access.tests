import calls { Edit, Seen }
import server/access_test { Customer }
import server/request_search
import server/scenarios { TestClient, anonymous }
import server/two_worlds
import ../share/contest { Challenge, Notice }
import ../share/machine { compass, four_bar, lambda, stroked }
import ./account { joined, signed_in }
import ./contests { on_square, post_contest }
import ./credits { improve }
import ./entries { enter }
import ./main { play }
import ./people { id_of, invited }
import ./drafts

// This fails if a user can see or change what's another's, or use what's only for staff. It finds
// each export by itself. What the app is meant to share is listed here.
test "each route keeps users apart" with scenarios {
  set_time_limit(5m)
  access_test.run(play, set_up_users, [
    :shared("/_calls/account/join"),
    :shared("/_calls/reset/*"),
    :shared("/_calls/contests/list"),
    :shared("/_calls/contests/open_ones"),
    :shared("/_calls/contests/one"),
    :shared("/_calls/entries/ranking"),
    :shared("/_calls/entries/one"),
    :shared_input("POST /_calls/drafts/copy_entry", "entry"),
    :shared_input("POST /_calls/drafts/copy_entry", "contest"),
    :shared_input("POST /_calls/drafts/duplicate", "contest"),
    :shared_input("POST /_calls/drafts/start", "contest"),
  ])
}

// The test above lets a `:shared` route send anything. This one plays a scene twice, changing only
// a secret, and fails if any route then sends an outsider something different.
test "only hosts can tell what a member's email address is" with scenarios {
  set_time_limit(5m)
  two_worlds.run(play, worlds => {
    (admin, (bo, _)) = (signed_in("admin"), invited("bo"))
    _ = worlds.secretly_either(
      owner: admin,
      outsiders: [bo, anonymous()],
      () => admin.post_call(Server.people.invite("Ann", "ann@example.com", :player)),
      () => admin.post_call(Server.people.invite("Ann", "amy@example.com", :player)),
    )

    contest = post_contest(admin, on_square)
    work_on_drafts(bo, contest)
    _ = enter(bo, contest, lambda(), "Bo's")
    expect post_contest(bo, on_square) fails e and e.kind is :forbidden
  })
}

test "nobody can tell what's in another player's draft" with scenarios {
  set_time_limit(5m)
  two_worlds.run(play, worlds => {
    (admin, ann, bo) = (signed_in("admin"), joined("ann"), joined("bo"))
    contest = post_contest(admin, on_square)
    _ = worlds.secretly_either(
      owner: ann,
      outsiders: [bo, admin, anonymous()],
      () => ann.post_call(Server.drafts.start(contest, lambda())),
      () => ann.post_call(Server.drafts.start(contest, compass(50))),
    )

    work_on_drafts(bo, contest)

    // A refusal mustn't tell him that her draft has the same machine.
    _ = enter(bo, contest, lambda(), "Bo's")
  })
}

test "nobody can tell which draft another player has duplicated, or where to" with scenarios {
  set_time_limit(5m)
  two_worlds.run(play, worlds => {
    (admin, ann, bo) = (signed_in("admin"), joined("ann"), joined("bo"))
    (home, away) = (post_contest(admin, on_square), post_contest(admin, on_square))
    first = ann.send(Server.drafts.start(home, lambda()))
    second = ann.send(Server.drafts.start(home, compass(50)))
    _ = worlds.secretly_either(
      owner: ann,
      outsiders: [bo, admin, anonymous()],
      () => ann.post_call(Server.drafts.duplicate(first, Seen.of(lambda()), home)),
      () => ann.post_call(Server.drafts.duplicate(second, Seen.of(compass(50)), away)),
    )

    work_on_drafts(bo, away)
    _ = enter(bo, away, compass(50), "Bo's")
  })
}

test "no request breaks a rule" (seed: request_search.Seed) with scenarios {
  set_time_limit(5m)
  request_search.run(play, seed, set_up_users)
}

// The tests can't make up a machine, so this shows them a working call of each kind.
fn work_on_drafts(player: TestClient, contest: Int) {
  original = player.send(Server.drafts.start(contest, compass(50)))
  id = player.send(Server.drafts.duplicate(original, Seen.of(compass(50)), contest))
  _ = player.send(Server.drafts.save(id, Edit.of(compass(50), lambda())))
  player.send(Server.drafts.delete(id, Seen.of(lambda())))
}

fn enter_stroke(player: TestClient, host: TestClient) {
  contest = post_contest(host, Challenge { ..on_square, pen_may_lift: true }, "Corner")
  (first, second) = (stroked(compass(50), 0, 90), stroked(compass(50), 350, 10))
  id = player.send(Server.drafts.start(contest, first))
  _ = player.send(Server.drafts.save(id, Edit.of(first, second)))
  _ = player.send(Server.entries.publish(id, Seen.of(second), "Stroke"))
}

// List what a lower role may use after `except`, so that a route that's added later is refused too.
const only_for_admins = """
  /_calls/people/* except /_calls/people/list /_calls/people/invite /_calls/people/withdraw
  /_calls/people/set_disabled
  """

// This is called for each of two users, on one server. If the test can't make an export work, it
// prints a line to add here, and a release waits for that.
fn set_up_users(name: Str) -> Customer {
  (user, signed_out, admin) = (joined(name), joined("old-{name}"), signed_in("admin"))
  expect signed_out.post("/_calls/sign_out", "").status() == 204
  ((clerk, _), (leaver, leaver_id)) =
    (invited("clerk-{name}", :host), invited("left-{name}", :host))
  contest = post_contest(admin, on_square)
  work_on_drafts(user, contest)
  work_on_drafts(leaver, contest)
  entry = enter(user, contest, lambda(), "{name}'s machine")
  _ = improve(user, entry, contest, four_bar(20, 60, 80, 100, :right), "{name}'s copy")
  enter_stroke(user, admin)
  admin.send(Server.people.invite("Guest", "guest-{name}@example.com", :player))
  guest_id = id_of(admin, "guest-{name}")
  admin.send(Server.people.set_role(guest_id, :host))
  admin.send(Server.people.withdraw(guest_id))
  Customer {
    people: [user],
    staff: [copy admin, copy clerk],  // They may see every user's data.
    staff_only: [
      "/_calls/people/*", "/_calls/contests/post", "/_calls/contests/update",
      "/_calls/contests/close",
    ],
    refused: [(signed_out, "/_calls/account/my_name"), (clerk, only_for_admins)],
    leavers: [(leaver, admin.new_call(Server.people.set_disabled(leaver_id, true)))],
  }
}

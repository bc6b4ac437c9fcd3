import tasks
import server/scenarios { TestClient, kill, start, wait }
import ../share/machine { compass, lambda }
import ./account { joined, signed_in }
import ./contests { new_host, on_square, post_contest }
import ./main { play }
import ./entries

with scenarios

fn machine_in(owner: TestClient, id: Str) -> Machine { owner.send(Server.drafts.one(id)).machine }

test "a player starts a draft, saves it, finds it after a restart, and deletes it" {
  play(() => {
    (contest, ann) = (post_contest(new_host("hal"), on_square), joined("ann"))
    id = ann.send(Server.drafts.start(contest, compass(50)))
    _ = ann.send(Server.drafts.save(id, Edit.of(compass(50), lambda())))
    kill()
    scenarios.start([])
    expect machine_in(ann, id) == lambda()
    ann.send(Server.drafts.delete(id, Seen.of(lambda())))
    expect ann.send(Server.drafts.mine()).is_empty()
  })
}

test "the draft that was edited last is listed first" {
  play(() => {
    (contest, ann) = (post_contest(new_host("hal"), on_square), joined("ann"))
    ids = [compass(10), compass(20), compass(30)].map(machine => {
      wait(1s)
      ann.send(Server.drafts.start(contest, machine))
    })

    wait(1s)
    _ = ann.send(Server.drafts.save(ids[1], Edit.of(compass(20), compass(21))))
    expect ann.send(Server.drafts.mine()).map(it => it.id) == [ids[1], ids[2], ids[0]]
  })
}

test "a tab that's behind can't overwrite or delete newer work" {
  play(() => {
    (contest, ann) = (post_contest(new_host("hal"), on_square), joined("ann"))
    id = ann.send(Server.drafts.start(contest, compass(50)))
    _ = ann.send(Server.drafts.save(id, Edit.of(compass(50), lambda())))
    expect ann.send(Server.drafts.save(id, Edit.of(compass(50), compass(60)))) fails e
      and e.code == "changed_elsewhere"
    expect ann.send(Server.drafts.delete(id, Seen.of(compass(50)))) fails e
      and e.code == "changed_elsewhere"
    expect machine_in(ann, id) == lambda()
  })
}

test "nobody else can see or change a draft, not even its host or an admin" {
  play(() => {
    (hal, ann) = (new_host("hal"), joined("ann"))
    id = ann.send(Server.drafts.start(post_contest(hal, on_square), lambda()))
    for other in [joined("bo"), hal, signed_in("admin")] {
      expect other.send(Server.drafts.mine()).is_empty()
      expect other.send(Server.drafts.one(id)) fails e and e.kind is :not_found
      expect other.send(Server.drafts.save(id, Edit.of(lambda(), compass(9)))) fails e
        and e.kind is :not_found
      expect other.send(Server.drafts.delete(id, Seen.of(lambda()))) fails e
        and e.kind is :not_found
    }
  })
}

test "a draft needs a contest, and a player has at most 50" {
  play(() => {
    (contest, ann) = (post_contest(new_host("hal"), on_square), joined("ann"))
    expect ann.send(Server.drafts.start(2, lambda())) fails e
      and e.message == "There's no such contest."
    for _ in 0..50 { _ = ann.send(Server.drafts.start(contest, compass(50))) }
    expect ann.send(Server.drafts.start(contest, lambda())) fails e
      and e.message.starts_with("You have 50 drafts.")
    _ = joined("bo").send(Server.drafts.start(contest, lambda()))
  })
}

test "a caller who goes round the page can't save a machine that makes no sense" {
  play(() => {
    (_, ann) = (post_contest(new_host("hal"), on_square), joined("ann"))
    sound = """
      \{"contest":1,"machine":\{"pivots":[\{"x":"1","y":"1"}],"crank":"9","pen":"crank","joints":[\{
      "first":\{"anchor":"crank","length":"20"},"second":\{"anchor":\{"pivot":0},"length":"20"},
      "side":"left"}],"stroke":\{"from":0,"to":90}}}
      """
    expect ann.post("/_calls/drafts/start", sound).status() == 200
    for (part, spoiled, reason) in [
      (`{"pivot":0}`, `{"joint":0}`, "earlier points"),
      (`{"pivot":0}`, `{"pivot":1}`, "earlier points"),
      (`{"pivot":0}`, `"crank"`, "two different points"),
      (`"pen":"crank"`, `"pen":{"joint":1}`, "The pen has to be"),
      (`"crank":"9"`, `"crank":"0"`, "from 2 to 300"),
      (`"x":"1"`, `"x":"401"`, "from 0 to 400"),
      (`"from":0`, `"from":90`, "have to be different"),
      (`"to":90`, `"to":360`, "from 0 to 359"),
      (`"from":0`, `"from":-1`, "from 0 to 359"),
      (`"from":0`, `"from":0.5`, "whole number"),
    ] {
      reply = ann.post("/_calls/drafts/start", sound.replace(part, spoiled))
      expect reply.status() == 400 and reply.contains(reason)
    }
  })
}

// ## Duplicating

test "duplicating leaves the original as it was, and so does whatever befalls the other draft" {
  play(() => {
    (hal, ann) = (new_host("hal"), joined("ann"))
    (home, away) = (post_contest(hal, on_square), post_contest(hal, on_square))
    original = ann.send(Server.drafts.start(home, lambda()))
    was = ann.send(Server.drafts.mine())
    wait(1m)
    contest = each(home, away)
    duplicate = ann.send(Server.drafts.duplicate(original, Seen.of(lambda()), contest))
    both = ann.send(Server.drafts.mine())
    expect both.map(it => it.id) == [duplicate, original] and both[1] == was[0]
    expect both[0].contest.number == contest and both[0].machine == lambda()
    expect both[0].source is none

    (used, kept) = each((both[0], both[1]), (both[1], both[0]))
    _ = ann.send(Server.drafts.save(used.id, Edit.of(lambda(), compass(50))))
    if each(true, false) {
      _ = ann.send(Server.entries.publish(used.id, Seen.of(compass(50)), "Circle"))
    } else {
      ann.send(Server.drafts.delete(used.id, Seen.of(compass(50))))
    }

    expect ann.send(Server.drafts.mine()) == [kept]
  })
}

test "a duplicate needs a contest, and a machine that its owner has seen" {
  play(() => {
    (contest, ann) = (post_contest(new_host("hal"), on_square), joined("ann"))
    id = ann.send(Server.drafts.start(contest, lambda()))
    expect ann.send(Server.drafts.duplicate(id, Seen.of(lambda()), 2)) fails e
      and e.message == "There's no such contest."
    expect ann.send(Server.drafts.duplicate(id, Seen.of(compass(50)), contest)) fails e
      and e.code == "changed_elsewhere"
    expect ann.send(Server.drafts.mine()).size == 1
  })
}

test "anyone else who duplicates a draft or opens its duplicate is told that there's none" {
  play(() => {
    (hal, ann) = (new_host("hal"), joined("ann"))
    contest = post_contest(hal, on_square)
    original = ann.send(Server.drafts.start(contest, lambda()))
    duplicate = ann.send(Server.drafts.duplicate(original, Seen.of(lambda()), contest))
    for other in [joined("bo"), hal, signed_in("admin")] {
      missing = other.post_call(Server.drafts.one("missing"))
      expect missing.status() == 404
      for id in [original[..], duplicate[..], "missing"] {
        // A wrong guess at the machine or the contest makes no difference.
        for reply in [
          other.post_call(Server.drafts.one(id)),
          other.post_call(Server.drafts.duplicate(id, Seen.of(lambda()), contest)),
          other.post_call(Server.drafts.duplicate(id, Seen.of(compass(50)), contest)),
          other.post_call(Server.drafts.duplicate(id, Seen.of(lambda()), 2)),
        ] {
          expect reply.status() == 404 and reply.body == missing.body
        }
      }

      expect other.send(Server.drafts.mine()).is_empty()
    }

    expect ann.send(Server.drafts.mine()).size == 2
  })
}

test "of four tabs that duplicate at once with room for one, one gets it and the rest are told" {
  set_time_limit(120s)
  play(() => {
    (contest, ann) = (post_contest(new_host("hal"), on_square), joined("ann"))
    ids = List.filled_by(49, _ => ann.send(Server.drafts.start(contest, compass(50))))
    simulate(only: [], () => {
      replies = tasks.map_index(4, i => {
        ann.post_call(Server.drafts.duplicate(ids[i], Seen.of(compass(50)), contest))
      })

      expect replies.count(reply => reply.status() == 200) == 1
      expect replies.count(reply => reply.contains("You have 50 drafts.")) == 3
    })

    expect ann.send(Server.drafts.mine()).size == 50
  })
}

test "a draft is duplicated once, even if the server crashes or its disk fails" {
  play(() => {
    (contest, ann) = (post_contest(new_host("hal"), on_square), joined("ann"))
    original = ann.send(Server.drafts.start(contest, lambda()))
    same_call = ann.with_header("idempotency-key", "duplicate")
    duplicating = Server.drafts.duplicate(original, Seen.of(lambda()), contest)
    _ = simulate(() => same_call.post_call(duplicating))
    duplicate = same_call.send(duplicating)
    expect ann.send(Server.drafts.mine()).map(it => it.id).sorted()
      == [original, duplicate].sorted()
  })
}

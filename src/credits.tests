import calls { Edit, Seen }
import server/scenarios { TestClient, kill, start, wait }
import ../share/geometry { Mm }
import ../share/machine { Machine, compass, lambda }
import ./account { joined, signed_in }
import ./contests { new_host, on_square, post_contest }
import ./drafts
import ./entries { enter }
import ./main { play }
import ./people { invited }

with scenarios

// Copies an entry, changes its machine and publishes that. Returns the new entry's number.
pub fn improve(player: TestClient, entry: Int, contest: Int, machine: Machine, title: Str) -> Int {
  id = player.send(Server.drafts.copy_entry(entry, contest))
  copied = player.send(Server.drafts.one(id)).machine
  _ = player.send(Server.drafts.save(id, Edit.of(copied, machine)))
  player.send(Server.entries.publish(id, Seen.of(machine), title))
}

fn credited(player: TestClient, entry: Int) -> List<Text> {
  player.send(Server.entries.one(entry)).credits.map(it => "{it.title} by {it.designer}")
}

test "a copy credits the whole chain, and no other branch" {
  play(() => {
    contest = post_contest(new_host("hal"), on_square)
    (ann, bo, cy) = (joined("ann"), joined("bo"), joined("cy"))
    first = enter(ann, contest, compass(20), "First")
    second = improve(bo, first, contest, compass(30), "Second")
    _ = improve(cy, first, contest, compass(35), "Aside")
    third = improve(ann, second, contest, compass(40), "Third")
    fourth = improve(cy, third, contest, lambda(), "Nothing left of it")
    kill()
    start([])
    expect credited(bo, fourth) == ["Third by ann #1", "Second by bo #2", "First by ann #1"]
    expect credited(bo, first).is_empty()
    expect bo.send(Server.entries.one(first)).copies.map(it => it.title) == ["Second", "Aside"]
    expect bo.send(Server.entries.one(first)).standing.machine == compass(20)
  })
}

type Alias = ann | numbered | backward
type Player = first | second | third
type Publishers = List<(Player, Bool)> where it.size <= 6

table name_for(alias: Alias) -> Str {
  :ann      => "Ann"
  :numbered => "Ann #1"
  :backward => "\u{202e}nnA"
}

test "a designer is always shown with their place among those who have published" (
  first: Alias,
  second: Alias,
  third: Alias,
  publishers: Publishers,
) {
  play(() => {
    (aliases, admin) = ([first, second, third], signed_in("admin"))
    players = Player.all.map(it => joined(it.name, alias: name_for(aliases[Int(it)])))
    _ = (post_contest(admin, on_square), post_contest(admin, on_square))

    // Each entry is a copy of the one before, in either contest.
    var order = List<Player>(), bylines = List<Text>()
    for i, (player, is_elsewhere) in publishers {
      (client, machine) = (players[Int(player)], compass(Mm.units(100 + i)))
      contest = if is_elsewhere { 2 } else { 1 }
      entry = if i == 0 {
        enter(client, contest, machine, "Circle")
      } else {
        improve(client, i, contest, machine, "Circle")
      }

      if not order.has(player) { order.push(player) }
      name = name_for(aliases[Int(player)]).replace("\u{202e}", "")
      bylines.push("{name} #{(order.find(player) else never) + 1}")
      ranked = admin.send(Server.entries.ranking(1)) + admin.send(Server.entries.ranking(2))
      expect ranked.sorted_by(it => it.number).map(it => it.designer) == bylines
      credits = admin.send(Server.entries.one(entry)).credits
      expect credits.reversed().map(it => it.designer) == bylines[..i]
    }
  })
}

test "a copy starts as the same machine, and can't be published until it's changed" {
  play(() => {
    (contest, bo) = (post_contest(new_host("hal"), on_square), joined("bo"))
    id = bo.send(
      Server.drafts.copy_entry(enter(joined("ann"), contest, lambda(), "Lambda"), contest)
    )
    draft = bo.send(Server.drafts.one(id))
    expect draft.machine == lambda() and draft.credits.map(it => it.designer) == ["ann #1"]
    expect bo.send(Server.entries.publish(id, Seen.of(lambda()), "Mine")) fails e
      and e.message
        == "ann #1 has already entered this very machine, as “Lambda”. Change something first."
  })
}

test "the credit follows a copy from a closed contest into an open one" {
  play(() => {
    (hal, bo) = (new_host("hal"), joined("bo"))
    (old_contest, new_contest) =
      (post_contest(hal, on_square, deadline: Clock.now() + 1h), post_contest(hal, on_square))
    original = enter(joined("ann"), old_contest, lambda(), "Lambda")
    wait(2h)
    expect credited(bo, improve(bo, original, new_contest, lambda(), "Again"))
      == ["Lambda by ann #1"]
  })
}

test "a duplicate of a copy credits the same chain, changed or not, and outlives its original" {
  play(() => {
    (hal, ann, bo) = (new_host("hal"), joined("ann"), joined("bo"))
    (home, away) = (post_contest(hal, on_square), post_contest(hal, on_square))
    second = improve(bo, enter(ann, home, compass(20), "First"), home, compass(30), "Second")
    original = ann.send(Server.drafts.copy_entry(second, home))
    (machine, contest) = each((compass(30), away), (lambda(), away), (lambda(), home))
    _ = ann.send(Server.drafts.save(original, Edit.of(compass(30), machine)))
    duplicate = ann.send(Server.drafts.duplicate(original, Seen.of(machine), contest))
    ann.send(Server.drafts.delete(original, Seen.of(machine)))
    again = ann.send(Server.drafts.duplicate(duplicate, Seen.of(machine), contest))
    entry = ann.send(Server.entries.publish(again, Seen.of(machine), "Third"))
    expect credited(bo, entry) == ["Second by bo #2", "First by ann #1"]
  })
}

test "a designer whose account is disabled is still credited" {
  play(() => {
    (contest, (ann, ann_id), bo) =
      (post_contest(new_host("hal"), on_square), invited("ann"), joined("bo"))
    original = enter(ann, contest, lambda(), "Lambda")
    signed_in("admin").send(Server.people.set_disabled(ann_id, true))
    expect credited(bo, improve(bo, original, contest, compass(50), "Circle"))
      == ["Lambda by ann #1"]
  })
}

test "a designer keeps their name if someone invites them again or withdraws them" {
  play(() => {
    ((ann, ann_id), hal, bo) = (invited("ann"), new_host("hal"), joined("bo"))
    contest = post_contest(hal, on_square)
    second = improve(bo, enter(ann, contest, lambda(), "Lambda"), contest, compass(50), "Circle")
    if each(false, true) { hal.send(Server.people.set_disabled(ann_id, true)) }
    for staff in [hal, signed_in("admin")] {
      for email in ["ann@example.com", "ANN@example.com"] {
        expect staff.send(Server.people.invite("Eve", email, :player)) fails e and e.code == "taken"
      }

      expect staff.send(Server.people.withdraw(ann_id)) fails e and e.code == "in_use"
    }

    expect credited(bo, second) == ["Lambda by ann #1"]
  })
}

test "only an entry that exists can be copied, and only into a contest that does" {
  play(() => {
    (contest, ann) = (post_contest(new_host("hal"), on_square), joined("ann"))
    entry = enter(ann, contest, lambda(), "Lambda")
    expect ann.send(Server.drafts.copy_entry(2, contest)) fails e
      and e.message == "There's no such entry."
    expect ann.send(Server.drafts.copy_entry(entry, 2)) fails e
      and e.message == "There's no such contest."
  })
}

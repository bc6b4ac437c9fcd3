import calls { Edit }
import random
import tasks
import server/scenarios { TestClient, kill, start, wait }
import ../share/contest { Challenge, Notice, Score }
import ../share/geometry { Mm, Spot }
import ../share/machine { compass, fitted_lambda, four_bar, lambda, stroked }
import ../share/model
import ../share/pen_lines
import ../share/samples
import ./account { joined, signed_in }
import ./contests { new_host, on_line, on_line_pen_down, on_square, post_contest }
import ./credits { improve }
import ./drafts
import ./main { play }

with scenarios

// Starts a draft and publishes it. Returns the entry's number.
pub fn enter(player: TestClient, contest: Int, machine: Machine, title: Str) -> Int {
  id = player.send(Server.drafts.start(contest, machine))
  player.send(Server.entries.publish(id, Seen.of(machine), title))
}

fn titles(player: TestClient, contest: Int) -> List<Text> {
  player.send(Server.entries.ranking(contest)).map(it => it.title)
}

test "a published draft is scored by the server, and ranked in its own contest" {
  play(() => {
    (hal, ann, bo) = (new_host("hal"), joined("ann"), joined("bo"))
    (first, second) = (post_contest(hal, on_square), post_contest(hal, on_square))
    _ = enter(ann, first, compass(20), "Small")
    _ = enter(bo, first, compass(50), "Snug")
    _ = enter(bo, second, compass(55), "Elsewhere")
    expect titles(ann, first) == ["Snug", "Small"] and titles(ann, second) == ["Elsewhere"]

    [best, mine] = ann.send(Server.entries.ranking(first)) else never
    expect (best.rank, best.designer, best.is_mine) == (1, "bo #2", false)
    expect best.miss == 6.19 and best.bars == 1 and best.score == 6.44
    expect mine.rank == 2 and mine.is_mine
    expect ann.send(Server.drafts.mine()).is_empty()
  })
}

test "random machines are refused, scored and ranked as a plain model says" (seed: u64) {
  play(() => {
    var rng = random.new(seed)
    (hal, ann) = (new_host("hal"), joined("ann"))
    challenge = Challenge {
      target: samples.any_target(edit rng),
      bar_price: Score.units(rng.below(1001)),
    }

    _ = enter(ann, post_contest(hal, on_square), lambda(), "Elsewhere")
    contest = post_contest(hal, challenge, "Random")
    var entered = List<Machine>()
    for _ in 0..4 {
      machine = samples.tight_machine(edit rng)
      _ = enter(ann, contest, machine, "Random") catch e {
        expect e.message.contains("jams")
          and model.first_jam(machine, last: 360, clearance: 0.6) is not none
        continue
      }

      entered.push(machine)
    }

    ranked = ann.send(Server.entries.ranking(contest))
    expect ranked.sorted_by(it => it.number).map(it => it.machine) == entered
    for place, it in ranked {
      drawn = pen_lines.scored(motion.turn(it.machine), it.machine)
      expect scoring.is_rounded_from(it.miss, model.miss(drawn, challenge.target))
      expect it.score == it.miss + challenge.bar_price * (1 + 2 * it.machine.joints.size)
      expect it.rank == place + 1 and (place == 0 or ranked[place - 1].score <= it.score)
    }
  })
}

test "no way of writing a rival's machine gets it into their contest" (seed: u64) {
  play(() => {
    var rng = random.new(seed)
    (hal, ann, bo) = (new_host("hal"), joined("ann"), joined("bo"))
    (contest, other) = (post_contest(hal, on_square), post_contest(hal, on_square))
    var machine = samples.tight_machine(edit rng)
    while motion.turn(machine).stop is not none { machine = samples.tight_machine(edit rng) }
    _ = enter(ann, contest, samples.disguised(edit rng, machine), "Hers")
    for _ in 0..3 {
      expect enter(bo, contest, samples.disguised(edit rng, machine), "His") fails e
        and e.message.starts_with("ann #1 has already entered this very machine, as “Hers”.")
    }

    _ = enter(bo, other, samples.disguised(edit rng, machine), "His")
  })
}

test "a machine that jams is refused with its angle and joint, and stays a draft" {
  play(() => {
    (contest, ann) = (post_contest(new_host("hal"), on_square), joined("ann"))
    expect enter(ann, contest, four_bar(60, 50, 50, 80), "Stuck") fails e
      and e.message == "J1 jams at 90°. An entry has to go all the way round."
    expect titles(ann, contest).is_empty() and ann.send(Server.drafts.mine()).size == 1
  })
}

test "a machine that jams while its pen is up is refused" {
  play(() => {
    expect enter(
      joined("ann"),
      post_contest(signed_in("admin"), on_line),
      stroked(four_bar(30, 60, 60, 100), 0, 90),
      "Stuck",
    ) fails e and e.message == "J1 jams at 126°. An entry has to go all the way round."
  })
}

test "a machine that lifts its pen for the way back beats a plain arc, after a restart too" {
  play(() => {
    (contest, ann) = (post_contest(signed_in("admin"), on_line), joined("ann"))
    arc = Machine {
      ..four_bar(56, 170, 183, 100),
      pivots: [Spot { x: 60, y: 100 }, Spot { x: 200, y: 0 }],
    }

    _ = enter(ann, contest, arc, "Arc")
    _ = enter(ann, contest, stroked(fitted_lambda(), 90, 270), "Lambda")
    if each(false, true) {
      kill()
      start([])
    }

    ranked = ann.send(Server.entries.ranking(contest))
    expect ranked.map(it => "{it.title}: {it.miss}, {it.score}")
      == ["Lambda: 0.15, 0.65", "Arc: 3.13, 3.43"]
    expect ranked.map(it => it.machine) == [stroked(fitted_lambda(), 90, 270), arc]
  })
}

test "a copy is a twin until its stroke is changed, and then credits its source" {
  play(() => {
    (contest, bo, hers) =
      (post_contest(signed_in("admin"), on_line), joined("bo"), stroked(fitted_lambda(), 90, 270))
    entry = enter(joined("ann"), contest, hers, "Lambda")
    for twin in [copy hers, Machine { ..hers, pivots: hers.pivots + [Spot { x: 10, y: 10 }] }] {
      expect improve(bo, entry, contest, twin, "Mine") fails e
        and e.message.starts_with("ann #1 has already entered this very machine")
    }

    for (machine, miss) in [(stroked(hers, 90, 180), "7.61"), (fitted_lambda(), "5.50")] {
      shown = bo.send(Server.entries.one(improve(bo, entry, contest, machine, "Mine")))
      expect "{shown.standing.miss}" == miss and shown.credits.map(it => it.designer) == ["ann #1"]
    }
  })
}

test "where the pen stays down, a machine that lifts it is refused, and stays a draft" {
  play(() => {
    (contest, ann) = (post_contest(signed_in("admin"), on_line_pen_down), joined("ann"))
    expect enter(ann, contest, stroked(fitted_lambda(), 90, 270), "Lambda") fails e
      and e.message == "This machine lifts its pen, which has to stay down in this contest."
    expect titles(ann, contest).is_empty() and ann.send(Server.drafts.mine()).size == 1
  })
}

test "nothing is published after the deadline, even if it was begun before" {
  play(() => {
    (contest, ann) =
      (post_contest(new_host("hal"), on_square, deadline: Clock.now() + 1h), joined("ann"))
    wait(59m)
    _ = enter(ann, contest, compass(50), "In time")
    id = ann.send(Server.drafts.start(contest, lambda()))
    wait(1m)
    expect ann.send(Server.entries.publish(id, Seen.of(lambda()), "Late")) fails e
      and e.message == "This contest has closed, so it takes no more entries."
  })
}

test "a draft is published only by its owner, only as they saw it, and only once" {
  play(() => {
    (contest, ann) = (post_contest(new_host("hal"), on_square), joined("ann"))
    id = ann.send(Server.drafts.start(contest, compass(50)))
    _ = ann.send(Server.drafts.save(id, Edit.of(compass(50), lambda())))
    publishing = Server.entries.publish(id, Seen.of(lambda()), "Lambda")
    expect joined("bo").send(publishing) fails e and e.kind is :not_found
    expect ann.send(Server.entries.publish(id, Seen.of(compass(50)), "Old")) fails e
      and e.code == "changed_elsewhere"
    _ = ann.send(publishing)
    expect ann.send(publishing) fails e and e.kind is :not_found
    expect ann.send(Server.drafts.save(id, Edit.of(lambda(), compass(9)))) fails e
      and e.kind is :not_found
    expect ann.send(Server.entries.ranking(contest)).map(it => it.machine) == [lambda()]
  })
}

test "of four players who publish the same machine at once, one gets it and the rest are told" {
  play(() => {
    simulate(only: [], () => {
      contest = post_contest(new_host("hal"), on_square)
      players = ["ann", "bo", "cy", "di"].map(name => joined(name))
      ids = players.map(player => player.send(Server.drafts.start(contest, compass(50))))
      replies = tasks.map_index(players.size, i => {
        players[i].post_call(Server.entries.publish(ids[i], Seen.of(compass(50)), "Circle"))
      })

      expect replies.count(reply => reply.status() == 200) == 1
      expect replies.count(reply => reply.contains("has already entered this very machine")) == 3
    })
  })
}

test "an entry is published once, even if the server crashes or its disk fails" {
  play(() => {
    (contest, ann) = (post_contest(new_host("hal"), on_square), joined("ann"))
    id = ann.send(Server.drafts.start(contest, compass(50)))
    same_call = ann.with_header("idempotency-key", "publish")
    publishing = Server.entries.publish(id, Seen.of(compass(50)), "Circle")
    _ = simulate(() => same_call.post_call(publishing))
    expect same_call.send(publishing) == 1
    expect titles(ann, contest) == ["Circle"] and ann.send(Server.drafts.mine()).is_empty()
  })
}

test "a player has at most 100 entries in a contest" {
  set_time_limit(120s)
  play(() => {
    (contest, ann) = (post_contest(new_host("hal"), on_square), joined("ann"))
    for i in 0..100 {
      _ = enter(ann, contest, compass(Mm.units(100 + i)), "Circle {i}")
    }

    expect enter(ann, contest, compass(50), "One more") fails e
      and e.message.starts_with("You have 100 entries")
    _ = enter(joined("bo"), contest, compass(50), "Bo's")
  })
}

test "a player's own entries are listed by contest, with their ranks among everyone's" {
  play(() => {
    (hal, ann, bo) = (new_host("hal"), joined("ann"), joined("bo"))
    (first, second, third) =
      (post_contest(hal, on_square), post_contest(hal, on_square), post_contest(hal, on_square))
    _ = (enter(ann, first, compass(20), "Small"), enter(ann, third, compass(20), "Small"))
    _ = (enter(bo, first, compass(50), "Snug"), enter(bo, second, compass(50), "Snug"))
    mine = ann.send(Server.entries.mine())
    expect mine.map(it => it.contest.number) == [third, first]
    expect mine.flat_map(it => it.standings.map(standing => standing.rank)) == [1, 2]
  })
}

import calls { Seen }
import tasks
import server/scenarios { TestClient, kill, start }
import ../share/geometry { Mm }
import ../share/machine { compass }
import ./account { joined, signed_in }
import ./contests { on_square, post_contest }
import ./drafts
import ./entries { enter }
import ./main { play, play_on }

// The release before designers had numbers saved this. Ann, Bo and Cy joined in that order. Then Cy
// published Rocker in contest 2, Bo Whip and Cy Honest in contest 1, and Bo Twin in contest 2. Whip
// is `near_miss`, and Twin is Rocker with its bars swapped.
const journal: [u8] = embed "earlier_release/state.1"
const spare_journal: [u8] = embed "earlier_release/state.0"

fn ranking(player: TestClient, contest: Int) -> List<Text> {
  player.send(Server.entries.ranking(contest)).map(it => "{it.title} by {it.designer}: {it.miss}")
}

test "entries from an earlier release keep their misses and order, and count toward the numbers"
    with scenarios {
  play_on([("data/state.0", spare_journal), ("data/state.1", journal)], () => {
    ann = signed_in("ann")
    _ = enter(ann, 2, compass(50), "Snug")
    if each(false, true) {
      kill()
      start([])
    }

    expect ranking(ann, 1) == ["Whip by bo #2: 10.16", "Honest by cy #1: 26.49"]
    expect ranking(ann, 2)
      == ["Snug by ann #3: 6.19", "Rocker by cy #1: 32.22", "Twin by bo #2: 32.22"]
  })
}

test "namesakes who first publish at the same time are numbered in their entries' order"
    with scenarios {
  play(() => {
    simulate(only: [], () => {
      contest = post_contest(signed_in("admin"), on_square)
      players = ["ann", "bo", "cy"].map(name => joined(name, alias: "Ann"))
      machines = List.filled_by(3, i => compass(Mm.units(100 + i)))
      ids = List.filled_by(3, i => players[i].send(Server.drafts.start(contest, machines[i])))
      _ = tasks.map_index(3, i => {
        players[i].post_call(Server.entries.publish(ids[i], Seen.of(machines[i]), "Circle"))
      })

      entries = players[0].send(Server.entries.ranking(contest)).sorted_by(it => it.number)
      expect entries.map(it => it.designer) == ["Ann #1", "Ann #2", "Ann #3"]
    })
  })
}

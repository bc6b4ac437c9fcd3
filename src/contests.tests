import server/scenarios { TestClient, anonymous, kill, start }
import ../share/target
import ./account { joined }
import ./main { play }
import ./people { invited }

with scenarios

pub const square = Challenge { target: target.square, bar_price: 0.25 }

pub fn new_host(name: Str) -> TestClient { invited(name, :host).0 }

// Returns the contest's number.
pub fn post_square(host: TestClient, title: Str = "Square", deadline: Moment? = none) -> Int {
  host.send(Server.contests.post(square, Notice { title, deadline }))
}

test "a host posts contests, and players see the newest first" {
  play(() => {
    hal = new_host("hal")
    expect post_square(hal, "First") == 1 and post_square(hal, "Second") == 2
    listed = joined("ann").send(Server.contests.list())
    expect listed.map(it => "{it.notice.title} by {it.host}") == ["Second by hal", "First by hal"]
    expect listed[0].challenge == square and listed[0].is_open
  })
}

test "a player can't post a contest, and a visitor can't see any" {
  play(() => {
    expect post_square(joined("ann")) fails e and e.kind is :forbidden
    expect anonymous().send(Server.contests.list()) fails e and e.kind is :signed_out
  })
}

test "a deadline can't be in the past" {
  play(() => {
    expect post_square(new_host("hal"), deadline: Clock.now() - 1m) fails e
      and e.message == "That time has already passed."
  })
}

test "a contest is posted once, even if it's sent again after the server is killed" {
  play(() => {
    hal = new_host("hal")
    same_call = hal.with_header("idempotency-key", "k1")
    _ = post_square(same_call)
    kill()
    start([])
    expect post_square(same_call) == 1
    expect hal.send(Server.contests.list()).size == 1
  })
}

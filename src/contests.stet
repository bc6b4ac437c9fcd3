// Posting contests and listing them.
import calls
import server/backend { Now, Staff, Tx, User }
import ../share/contest { Challenge, Notice }
import ./access
import ./account
import ./state { Contest, State }

pub data ShownContest {
  key number: Int,
  host: Text,
  challenge: Challenge,
  notice: Notice,
  is_open: Bool,
}

pub fn shown(db: State, number: Int, contest: Contest, now: Moment) -> ShownContest {
  ShownContest {
    number,
    host: account.name_of(db, contest.host_id),
    challenge: contest.challenge,
    notice: contest.notice,
    is_open: contest.notice.is_open(now),
  }
}

// Gives the newest first.
export query list(user: User, db: State, now: Now) -> List<ShownContest> {
  access.all_contests(db, user)
    .reversed()
    .map(((number, contest)) => shown(db, number, contest, now))
}

// Returns the new contest's number.
export mutation post(
  _host: Staff,
  edit db: State,
  edit tx: Tx,
  challenge: Challenge,
  notice: Notice,
) -> Int {
  check_deadline(notice, tx.now)
  number = db.contests.size() + 1
  db.contests.insert(number, Contest { host_id: tx.user_id, challenge, notice })
  number
}

fn check_deadline(notice: Notice, now: Moment) {
  if not notice.is_open(now) {
    fail calls.invalid("That time has already passed.", field: "deadline")
  }
}

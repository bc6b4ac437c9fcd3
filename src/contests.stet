// Posting contests, running them and listing them.
import calls { Edit }
import server/backend { Now, Staff, Tx, User }
import server/jobs
import ../share/contest { Challenge, Notice }
import ./access
import ./account
import ./standings
import ./standings { Standing }
import ./state { Contest, State, database }

pub data ShownContest {
  key number: Int,
  host: Text,
  challenge: Challenge,
  notice: Notice,
  is_open: Bool,
  may_manage: Bool,
}

pub data ListedContest { contest: ShownContest, entry_count: Int, leader: Standing? }

pub data ContestChoice { key number: Int, title: Text }

pub fn shown(db: State, user: User, number: Int, now: Moment) -> ShownContest {
  contest = access.contest(db, user, number)
  ShownContest {
    number,
    host: account.name_of(db, contest.host_id),
    challenge: contest.challenge,
    notice: contest.notice,
    is_open: contest.is_open(now),
    may_manage: access.may_manage(user.id, user.role, contest),
  }
}

// Gives the newest first.
export query list(user: User, db: State, now: Now) -> List<ListedContest> {
  access.contest_numbers(db, user).reversed().map(number => {
    results = standings.ranked(db, user, number)
    ListedContest {
      contest: shown(db, user, number, now),
      entry_count: results.size,
      leader: results.first().map(best => standings.standing(db, user, 0, best)),
    }
  })
}

// Gives the newest first. Unlike `list` it ranks no entries, since menus ask again at each change.
export query open_ones(user: User, db: State, now: Now) -> List<ContestChoice> {
  access.contest_numbers(db, user).reversed().filter_map(number => {
    contest = access.contest(db, user, number)
    if contest.is_open(now) { ContestChoice { number, title: contest.notice.title } } else { none }
  })
}

export query one(user: User, db: State, now: Now, number: Int) -> ShownContest {
  shown(db, user, number, now)
}

// Returns the new contest's number.
export mutation post(
  _host: Staff,
  edit db: State,
  edit tx: Tx,
  challenge: Challenge,
  notice: Notice,
) -> Int {
  check_deadline(notice, tx.now)
  number = db.contests.size() + 1
  db.contests.insert(number, Contest { host_id: tx.user_id, challenge, notice })
  number
}

export mutation update(
  _host: Staff,
  edit db: State,
  edit tx: Tx,
  number: Int,
  change: Edit<Notice>,
) -> Notice {
  saved = access.contest_to_change(db, tx, number)
  notice = change.over(saved.notice)
  check_deadline(notice, tx.now)
  db.contests.put(number, Contest { ..saved, notice })
  notice
}

// Brings the deadline forward to this moment.
export mutation close(_host: Staff, edit db: State, edit tx: Tx, number: Int) {
  var contest = access.contest_to_change(db, tx, number)
  contest.notice.deadline = tx.now
  contest.has_closed = true
  db.contests.put(number, contest)
}

// Saves that each contest has closed, as its deadline passes.
pub fn close_when_due() {
  jobs.when_due(database, db => db.contests.times(it => it.closes), close_if_overdue)
}

fn close_if_overdue(edit db: State, edit tx: Tx, number: Int) {
  contest = db.contests.get(number) else panic("a contest that's due is there")
  if contest.notice.is_overdue(tx.now) {
    db.contests.put(number, Contest { ..contest, has_closed: true })
  }
}

fn check_deadline(notice: Notice, now: Moment) {
  if notice.is_overdue(now) {
    fail calls.invalid("That time has already passed.", field: "deadline")
  }
}

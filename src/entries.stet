// Publishing a draft, and reading what has been published.
import calls { Seen }
import server/backend { Now, Tx, User }
import ../share/contest { Remarks, Title }
import ../share/machine { Machine }
import ../share/motion
import ../share/refusals
import ../share/scoring
import ../share/twins { are_twins }
import ./access
import ./contests
import ./contests { ShownContest }
import ./credits { Credit, credit, credits_for }
import ./designers
import ./standings
import ./standings { Standing }
import ./state { Entry, State }

// For each player, in each contest.
const max_entries = 100

export query ranking(user: User, db: State, contest: Int) -> List<Standing> {
  standings.all_in(db, user, contest)
}

pub data ShownEntry {
  standing: Standing,
  contest: ShownContest,
  remarks: Text,
  credits: List<Credit>,
  copies: List<Credit>,
}

export query one(user: User, db: State, now: Now, number: Int) -> ShownEntry {
  entry = access.entry(db, user, number)
  results = standings.ranked(db, user, entry.contest)
  place = results.find_where(it => it.number == number) else panic("every entry is ranked")
  ShownEntry {
    standing: standings.standing(db, user, place, results[place]),
    contest: contests.shown(db, user, entry.contest, now),
    remarks: entry.remarks,
    credits: credits_for(db, user, entry.source),
    copies: access.copies_of(db, user, number).map(it => credit(db, user, it)),
  }
}

pub data OwnEntries { contest: ShownContest, standings: List<Standing> }

// Gives the newest contest first, and leaves out those that the player hasn't entered.
export query mine(user: User, db: State, now: Now) -> List<OwnEntries> {
  entered = Set.of(access.own_entries(db, user).map(((_, entry)) => entry.contest))
  access.contest_numbers(db, user)
    .reversed()
    .filter(number => entered.has(number))
    .map(number => OwnEntries {
      contest: contests.shown(db, user, number, now),
      standings: standings.all_in(db, user, number).filter(it => it.is_mine),
    })
}

// Turns a draft into an entry, and returns its number. `seen` is the machine that the player means
// to publish, so one that another tab has saved since isn't published unseen.
export mutation publish(
  user: User,
  edit db: State,
  edit tx: Tx,
  draft_id: Text,
  seen: Seen<Machine>,
  title: Title,
  remarks: Remarks = "",
) -> Int {
  draft = access.own_draft(db, user, draft_id)
  seen.check_unchanged(draft.machine)
  contest = access.contest(db, user, draft.contest)
  if not contest.is_open(tx.now) {
    fail calls.invalid("This contest has closed, so it takes no more entries.")
  }

  if not contest.challenge.allows(draft.machine) { fail calls.invalid(refusals.lifted_pen) }

  check_against_rivals(db, user, draft.contest, draft.machine)
  if not db.names.has(tx.user_id) { panic("every account is given a name") }
  miss =
    scoring.judge(draft.machine, contest.challenge.target) else fail stop_refusal(draft.machine)
  number = db.entries.size() + 1
  db.entries.insert(number, Entry {
    contest: draft.contest,
    designer_id: tx.user_id,
    source: draft.source,
    draft_id,
    title,
    remarks,
    machine: draft.machine,
    miss,
    published: tx.now,
  })

  designers.give_number(edit db, tx.user_id)
  db.drafts.remove((tx.user_id, draft_id))
  number
}

fn check_against_rivals(db: State, user: User, contest: Int, machine: Machine) {
  claim if succeeds {
    every number: Int {
      if db.entries.row(number) is some(rival) and rival.contest == contest {
        not are_twins(rival.machine, machine)
      }
    }
  }

  rivals = access.entries_in(db, user, contest)
  check_no_twin(db, rivals, machine)
  check_room(user, rivals)
}

fn check_no_twin(db: State, rivals: [(Int, Entry)], machine: Machine) {
  (_, twin) = rivals.first_where(((_, entry)) => are_twins(entry.machine, machine)) else return
  designer = designers.byline_of(db, twin.designer_id)
  fail calls.invalid("{designer} {refusals.has_entered_twin(twin.title)}")
}

fn check_room(user: User, rivals: [(Int, Entry)]) {
  if rivals.count(((_, entry)) => entry.designer_id == user.id) >= max_entries {
    fail calls.invalid(
      "You have {max_entries} entries in this contest, which is the most that anyone may have."
    )
  }
}

fn stop_refusal(machine: Machine) -> calls.CallError {
  stop = motion.turn(machine).stop else panic("only a machine that stops has no score")
  calls.invalid("{stop.message()}. An entry has to go all the way round.")
}

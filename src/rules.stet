// What it takes for a change to keep each rule. `State.rules` has the rules' words, and asks these.
import server/private_rows { Reader }
import server/saved_state { Tx }
import ../share/scoring
import ../share/twins { are_twins }
import ./roles { Role }
import ./state { Contest, Draft, State }

// ## Names

pub fn names_are_own(before: State, after: State, tx: Tx) -> Bool {
  tx.role >= Role.host.rank()
    or after.names.all_changes(before.names, (id, _, _) => id == tx.user_id)
}

pub fn designers_names_stay(before: State, after: State) -> Bool {
  after.names.all_changes(before.names, (id, was, _) => {
    was is none or after.entries.count_by(it => it.designer, id) == 0
  })
}

// ## Designers' numbers

pub fn entries_are_numbered(before: State, after: State) -> Bool {
  after.entries.all_new_values(
    before.entries,
    entry => entry.designer_id,
    id => after.designers.count_by(it => it.user, id) > 0,
  )
}

pub fn numbers_stay(before: State, after: State) -> Bool {
  after.designers.all_old_rows(before.designers, _ => false)
}

pub fn numbers_are_earned(before: State, after: State) -> Bool {
  after.designers.all_changes(before.designers, (number, _, added) => {
    id = added else return true
    before.designers.size() < number <= after.designers.size()
      and after.entries.count_by(it => it.designer, id) > 0
  })
}

// ## Contests

pub fn posted_by_hosts(before: State, after: State, tx: Tx) -> Bool {
  after.contests.all_new_values(
    before.contests,
    contest => contest.host_id,
    id => id == tx.user_id and tx.role >= Role.host.rank(),
  )
}

pub fn challenges_stay(before: State, after: State) -> Bool {
  after.contests.all_changes(before.contests, (_, was, now) => {
    was is none or now?.challenge == was?.challenge
  })
}

pub fn contests_are_own(before: State, after: State, tx: Tx) -> Bool {
  after.contests.all_changes(before.contests, (_, was, now) => {
    contest = was else return true
    contest.host_id == tx.user_id
      or tx.role >= Role.admin.rank()
      or only_marks_closed(contest, now, tx)
  })
}

pub fn contests_were_open(before: State, after: State, tx: Tx) -> Bool {
  after.contests.all_changes(before.contests, (_, was, now) => {
    contest = was else return true
    contest.is_open(tx.now) or only_marks_closed(contest, now, tx)
  })
}

// The change saves that a deadline has passed, and nothing else.
fn only_marks_closed(was: Contest, now: read Contest?, tx: Tx) -> Bool {
  was.notice.is_overdue(tx.now) and now == some(Contest { ..was, has_closed: true })
}

// ## Drafts
// Here and below, `reader` opens the caller's own drafts.

pub fn drafts_are_own(before: State, after: State, tx: Tx) -> Bool {
  after.drafts.all_changes(before.drafts, (key, _, draft) => {
    key.0 == tx.user_id and (draft is none or draft?.owner == tx.user_id)
  })
}

pub fn origins_stay(before: State, after: State, reader: Reader) -> Bool {
  after.drafts.all_changes(before.drafts, (_, was, now) => {
    (some(old_row), some(new_row)) = (was, now) else return true
    old_row.read(reader)?.source == new_row.read(reader)?.source
      and old_row.read(reader)?.contest == new_row.read(reader)?.contest
  })
}

pub fn true_to_sources(before: State, after: State, reader: Reader) -> Bool {
  after.drafts.all_changes(before.drafts, (_, was, now) => {
    (none, some(row)) = (was, now) else return true
    draft = row.read(reader) else return false
    source = draft.source else return true
    before.entries.get(source)?.machine == draft.machine or is_duplicate(before, draft, reader)
  })
}

// Its owner already has a draft with the same machine and the same credit.
fn is_duplicate(before: State, draft: Draft, reader: Reader) -> Bool {
  before.drafts.all().under(reader.owner).values().any(row => {
    row.read(reader) is some(original)
      and original.source == draft.source
      and original.machine == draft.machine
  })
}

// ## Entries

pub fn entries_stay(before: State, after: State) -> Bool {
  after.entries.all_old_rows(before.entries, _ => false)
}

pub fn entries_are_own(before: State, after: State, tx: Tx) -> Bool {
  after.entries.all_new_values(before.entries, entry => entry.designer_id, id => id == tx.user_id)
}

pub fn entries_are_signed(before: State, after: State) -> Bool {
  after.entries.all_new_values(
    before.entries,
    entry => entry.designer_id,
    id => after.names.has(id),
  )
}

pub fn entered_in_time(before: State, after: State, tx: Tx) -> Bool {
  after.entries.all_new_values(
    before.entries,
    entry => entry.contest,
    number => {
      before.contests.get(number) is some(contest) and contest.is_open(tx.now)
    },
  )
}

pub fn truly_judged(before: State, after: State) -> Bool {
  after.entries.all_changes(before.entries, (_, _, added) => {
    entry = added else return true
    contest = after.contests.get(entry.contest) else return false
    scoring.judge(entry.machine, contest.challenge.target) == some(entry.miss)
  })
}

pub fn pens_stay_down(before: State, after: State) -> Bool {
  after.entries.all_changes(before.entries, (_, _, added) => {
    entry = added else return true
    contest = after.contests.get(entry.contest) else return false
    entry.machine.stroke is none or contest.challenge.pen_may_lift
  })
}

pub fn entries_are_new(before: State, after: State) -> Bool {
  after.entries.all_changes(before.entries, (_, _, added) => {
    entry = added else return true
    rivals = before.entries.all_with_key(it => it.contest, entry.contest).values()
    not rivals.any(rival => are_twins(rival.machine, entry.machine))
  })
}

pub fn true_to_drafts(before: State, after: State, reader: Reader) -> Bool {
  after.entries.all_changes(before.entries, (_, _, added) => {
    entry = added else return true
    row = before.drafts.get((reader.owner, entry.draft_id)) else return false
    draft = row.read(reader) else return false
    draft.contest == entry.contest
      and draft.source == entry.source
      and draft.machine == entry.machine
  })
}

pub fn drafts_used_up(before: State, after: State) -> Bool {
  after.entries.all_changes(before.entries, (_, _, added) => {
    entry = added else return true
    not after.drafts.has((entry.designer_id, entry.draft_id))
  })
}

// The machines that a player is still working on, which nobody else can see.
import calls { Edit, Seen }
import server/backend { Now, Tx, User }
import server/private_rows { Private }
import ../share/machine { Machine }
import ./access
import ./contests
import ./contests { ShownContest }
import ./credits { Credit, credit, credits_for }
import ./state { Draft, State }

const max_drafts = 50

pub data ShownDraft {
  key id: Text,
  contest: ShownContest,
  machine: Machine,
  credits: List<Credit>,
  edited: Moment,
}

// A chain of credits can be any length, so a list has only the entry that each was copied from.
pub data ListedDraft {
  key id: Text,
  contest: ShownContest,
  machine: Machine,
  source: Credit?,
  edited: Moment,
}

// Gives the most recently edited first.
export query mine(user: User, db: State, now: Now) -> List<ListedDraft> {
  drafts = access.own_drafts(db, user).map(((id, draft)) => ListedDraft {
    id,
    contest: contests.shown(db, user, draft.contest, now),
    machine: draft.machine,
    source: draft.source.map(number => credit(db, user, number)),
    edited: draft.edited,
  })

  drafts.sorted_by(draft => draft.edited).reversed()
}

export query one(user: User, db: State, now: Now, id: Text) -> ShownDraft {
  draft = access.own_draft(db, user, id)
  contest = contests.shown(db, user, draft.contest, now)
  credits = credits_for(db, user, draft.source)
  ShownDraft { id, contest, machine: draft.machine, credits, edited: draft.edited }
}

// Returns the new draft's id.
export mutation start(
  user: User,
  edit db: State,
  edit tx: Tx,
  contest: Int,
  machine: Machine,
) -> Text {
  _ = access.contest(db, user, contest)
  add(edit db, edit tx, Draft { contest, source: none, machine, edited: tx.now })
}

// Starts a draft from a published entry, for its own contest or for another. Returns the draft's
// id.
export mutation copy_entry(
  user: User,
  edit db: State,
  edit tx: Tx,
  entry: Int,
  contest: Int,
) -> Text {
  // `State.rules` can't see which entry was asked for, so it would take a copy with no source for
  // a machine that was typed in.
  claim if succeeds {
    db.drafts.row((tx.user_id, result)) is some(row)
      and db.entries.row(entry) is some(copied)
      and row == Private(tx.user_id, Draft {
        contest,
        source: entry,
        machine: copied.machine,
        edited: tx.now,
      })
  }

  _ = access.contest(db, user, contest)
  machine = access.entry(db, user, entry).machine
  add(edit db, edit tx, Draft { contest, source: entry, machine, edited: tx.now })
}

// Starts a draft from one of the player's own, for its contest or for another. Returns the new
// draft's id. `seen` is the machine that the player means to duplicate.
export mutation duplicate(
  user: User,
  edit db: State,
  edit tx: Tx,
  id: Text,
  seen: Seen<Machine>,
  contest: Int,
) -> Text {
  // The original is the caller's own, with the machine that they saw. The duplicate is theirs too,
  // and has that machine and the original's credit.
  claim if succeeds {
    (old db).drafts.row((tx.user_id, id)) is some(stored)
      and access.open(user, stored) is some(was)
      and was.machine == seen.value
      and db.drafts.row((tx.user_id, result)) is some(row)
      and row == Private(tx.user_id, Draft {
        contest,
        source: was.source,
        machine: was.machine,
        edited: tx.now,
      })
  }

  // No draft that was already there is changed or lost, whether or not the call is refused.
  claim every key: (Text, Text) {
    if (old db).drafts.row(key) is some(row) { db.drafts.row(key) == some(row) }
  }

  // It makes no draft but the duplicate.
  claim every key: (Text, Text) {
    if (old db).drafts.row(key) is none and db.drafts.row(key) is not none {
      succeeds and key == (tx.user_id, result)
    }
  }

  // A proof doesn't know that these two are always the same.
  if user.id != tx.user_id { panic("a change is made for its caller") }
  original = access.own_draft(db, user, id)
  seen.check_unchanged(original.machine)
  _ = access.contest(db, user, contest)
  add(edit db, edit tx, Draft { ..original, contest, edited: tx.now })
}

fn add(edit db: State, edit tx: Tx, take draft: Draft) -> Text {
  if db.drafts.count_under(tx.user_id) >= max_drafts {
    fail calls.invalid("You have {max_drafts} drafts. Delete one to make room for another.")
  }

  id = tx.new_id()
  db.drafts.insert((tx.user_id, id), Private(tx.user_id, draft))
  id
}

// An Edit can't overwrite what was saved from another tab or device.
export mutation save(
  user: User,
  edit db: State,
  edit tx: Tx,
  id: Text,
  change: Edit<Machine>,
) -> Machine {
  saved = access.own_draft(db, user, id)
  machine = change.over(saved.machine)
  db.drafts.put((tx.user_id, id), Private(tx.user_id, Draft { ..saved, machine, edited: tx.now }))
  machine
}

export mutation delete(user: User, edit db: State, edit tx: Tx, id: Text, seen: Seen<Machine>) {
  seen.check_unchanged(access.own_draft(db, user, id).machine)
  db.drafts.remove((tx.user_id, id))
}

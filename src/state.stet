// What the server saves, and the rules that it follows. Rows are held in memory, and each change is
// synced to a log on disk before the reply is sent.
import server/members
import server/private_rows { Private }
import server/saved_state
import server/store
import ../share/contest { Challenge, Notice, Remarks, Score, Title }
import ../share/machine { Machine }
import ../share/scoring
import ./roles { Role }

// A form shows the message that follows each `where`.
pub type UserName = Text
  where not it.is_blank() and it.char_count() <= 100, "Enter a name of up to 100 characters."

pub data Contest { host_id: Text, challenge: Challenge, notice: Notice }

// In a draft or an entry, `source` is the entry that it was copied from.
pub data Draft { contest: Int, source: Int?, machine: Machine, edited: Moment }

pub data Entry {
  contest: Int,
  designer_id: Text,
  source: Int?,
  draft_id: Text,  // The draft that it was published from.
  title: Title,
  remarks: Remarks,
  machine: Machine,
  miss: Score,
  published: Moment,
}

pub data EntryIndexes {
  contest: store.Index<Int>,
  designer: store.Index<Text>,
  source: store.Index<Int>,
}

pub EntryIndexes is store.Indexes<Int, Entry> {
  fn add_keys(edit self, _number: Int, entry: Entry) {
    @contest.add(entry.contest)
    @designer.add(entry.designer_id)
    if entry.source is some(source) { @source.add(source) }
  }
}

pub type State {
  // By user id. Show these to others, and not email addresses.
  pub names: store.Table<Text, UserName> = store.Table(),

  // Contests are numbered from 1.
  pub contests: store.Table<Int, Contest> = store.Table(),

  // By their owner's id, and then their own.
  pub drafts: store.Table<(Text, Text), Private<Draft>> = store.Table(),

  // Entries are numbered from 1, across all the contests.
  pub entries: store.Table<Int, Entry, store.InMemory, EntryIndexes> = store.Table(),
}

pub State is store.Tables

pub const database = saved_state.Database<State>.new()

// Users sign in with an email address that they've shown is theirs. Their session is in a cookie.
pub const store_options: saved_state.Options = saved_state.Options {
  members: members.Options {
    token_transport: :cookie,
    names: :confirmed_emails,
    // So that an admin who leaves can be removed by another. Any admin can then demote or disable
    // the rest.
    top_role: Role.admin.rank(),
  },
}

pub State is saved_state.Stored {
  keeps_members = true
  keeps_jobs = true
  staff_role = Role.host.rank()  // The lowest rank for an export that takes `Staff`.

  // This runs after every change, whichever mutation, job or sign-up made it. If a rule is broken,
  // nothing is saved. Each `proved require` shows that no mutation ever breaks its rule.
  fn rules(before: State, after: State, edit tx: saved_state.Tx) {
    State { names, contests, drafts, entries } = after

    only_own_name = names.all_changes(before.names, (member_id, _, _) => member_id == tx.user_id)
    tx.guard_rule(
      "only a host can set someone else's name",
      only_own_name or tx.role >= Role.host.rank(),
    )

    is_posted_by_host = contests.all_new_values(
      before.contests,
      contest => contest.host_id,
      id => id == tx.user_id and tx.role >= Role.host.rank(),
    )
    kept_hosts = tx.keeps_rule("only a host posts a contest, in their own name", is_posted_by_host)
    proved require kept_hosts

    has_same_challenge = contests.all_changes(before.contests, (_, was, now) => {
      was is none or now?.challenge == was?.challenge
    })

    kept_challenges = tx.keeps_rule("a contest's target and price never change", has_same_challenge)
    proved require kept_challenges

    is_own_contest = contests.all_old_rows(before.contests, contest => {
      contest.host_id == tx.user_id or tx.role >= Role.admin.rank()
    })

    kept_contests = tx.keeps_rule("only its host or an admin changes a contest", is_own_contest)
    proved require kept_contests

    was_open = contests.all_old_rows(before.contests, contest => contest.notice.is_open(tx.now))
    kept_closed = tx.keeps_rule("a contest that has closed never changes", was_open)
    proved require kept_closed

    only_own_drafts = drafts.all_changes(before.drafts, (key, _, draft) => {
      key.0 == tx.user_id and (draft is none or draft?.owner == tx.user_id)
    })

    kept_drafts = tx.keeps_rule("only its owner changes a draft", only_own_drafts)
    proved require kept_drafts

    entries_stay = entries.all_old_rows(before.entries, _ => false)
    kept_entries = tx.keeps_rule("a published entry never changes", entries_stay)
    proved require kept_entries

    is_own_entry =
      entries.all_new_values(before.entries, entry => entry.designer_id, id => id == tx.user_id)
    kept_designers = tx.keeps_rule("nobody publishes in someone else's name", is_own_entry)
    proved require kept_designers

    is_in_time = entries.all_new_values(
      before.entries,
      entry => entry.contest,
      number => {
        before.contests.get(number) is some(contest) and contest.notice.is_open(tx.now)
      },
    )
    kept_deadlines = tx.keeps_rule("only an open contest takes entries", is_in_time)
    proved require kept_deadlines

    is_judged = entries.all_changes(before.entries, (_, _, added) => {
      entry = added else return true
      contest = contests.get(entry.contest) else return false
      scoring.judge(entry.machine, contest.challenge.target) == some(entry.miss)
    })

    kept_scores = tx.keeps_rule("an entry goes all the way round, and has its true miss", is_judged)
    proved require kept_scores

    // These two rules carry the credit from a copy's first draft to its entry.
    reader = private_rows.read_as(tx.user_id)
    keeps_source = drafts.all_changes(before.drafts, (_, was, now) => {
      (some(old_row), some(new_row)) = (was, now) else return true
      old_row.read(reader)?.source == new_row.read(reader)?.source
    })

    kept_sources = tx.keeps_rule("a draft never forgets what it was copied from", keeps_source)
    proved require kept_sources

    gives_credit = entries.all_changes(before.entries, (_, _, added) => {
      entry = added else return true
      row = before.drafts.get((tx.user_id, entry.draft_id)) else return false
      row.read(reader) is some(draft)
        and draft.source == entry.source
        and draft.machine == entry.machine
    })

    kept_credit = tx.keeps_rule("an entry has its draft's machine and credit", gives_credit)
    proved require kept_credit
  }

  // A server also tests this on the rows that it starts with.
  fn invariants(before: State, after: State, edit checks: saved_state.Checks) {
    has_earlier_source = after.entries.all_changes(before.entries, (number, _, entry) => {
      source = entry?.source else return true
      source < number and after.entries.has(source)
    })

    checks.guard_rule("a copy's source is an earlier entry", has_earlier_source)
  }
}

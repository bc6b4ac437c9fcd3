// What the server saves, and the rules that every change has to follow. Rows are held in memory,
// and each change is synced to a log on disk before the reply is sent.
import server/members
import server/private_rows { Private }
import server/saved_state
import server/store
import ../share/contest { Challenge, Notice, Remarks, Score, Title }
import ../share/machine { Machine }
import ./roles { Role }
import ./rules

// A form shows the message that follows each `where`.
pub type UserName = Text
  where not it.is_blank() and it.char_count() <= 100, "Enter a name of up to 100 characters."

// The clock can be set back, so a deadline alone wouldn't keep a contest closed. `has_closed` is
// set by its host, or by a job just after the deadline.
pub data Contest { host_id: Text, challenge: Challenge, notice: Notice, has_closed: Bool = false }

pub fn Contest.is_open(self, now: Moment) -> Bool {
  not @has_closed and not @notice.is_overdue(now)
}

pub data ContestIndexes { closes: store.Due }

pub ContestIndexes is store.Indexes<Int, Contest> {
  fn add_keys(edit self, _number: Int, contest: Contest) {
    if not contest.has_closed { @closes.add(contest.notice.deadline) }
  }
}

// In a draft or an entry, `source` is the entry that it was copied from.
pub data Draft { contest: Int, source: Int?, machine: Machine, edited: Moment }

pub data Entry {
  contest: Int,
  designer_id: Text,
  source: Int?,
  draft_id: Text,  // The draft that it was published from.
  title: Title,
  remarks: Remarks,
  machine: Machine,
  miss: Score,
  published: Moment,
}

pub data EntryIndexes {
  contest: store.Index<Int>,
  designer: store.Index<Text>,
  source: store.Index<Int>,
}

pub EntryIndexes is store.Indexes<Int, Entry> {
  fn add_keys(edit self, _number: Int, entry: Entry) {
    @contest.add(entry.contest)
    @designer.add(entry.designer_id)
    if entry.source is some(source) { @source.add(source) }
  }
}

pub data DesignerIndexes { user: store.Index<Text> }

pub DesignerIndexes is store.Indexes<Size, Text> {
  fn add_keys(edit self, _number: Size, user_id: Text) { @user.add_unique(user_id) }
}

pub type State {
  // By user id. Show these to others, and not email addresses.
  pub names: store.Table<Text, UserName> = store.Table(),

  // Contests are numbered from 1.
  pub contests: store.Table<Int, Contest, store.InMemory, ContestIndexes> = store.Table(),

  // By their owner's id, and then their own.
  pub drafts: store.Table<(Text, Text), Private<Draft>> = store.Table(),

  // Entries are numbered from 1, across all the contests.
  pub entries: store.Table<Int, Entry, store.InMemory, EntryIndexes> = store.Table(),

  // Each designer's user id, by their number. Those are from 1, in the order of their first
  // entries.
  pub designers: store.Table<Size, Text, store.InMemory, DesignerIndexes> = store.Table(),
}

pub State is store.Tables

pub const database = saved_state.Database<State>.new()

// Users sign in with an email address that they've shown is theirs. Their session is in a cookie.
pub const store_options: saved_state.Options = saved_state.Options {
  members: members.Options {
    token_transport: :cookie,
    names: :confirmed_emails,
    // So that an admin who leaves can be removed by another. Any admin can then demote or disable
    // the rest.
    top_role: Role.admin.rank(),
  },
}

pub State is saved_state.Stored {
  keeps_members = true
  keeps_jobs = true
  staff_role = Role.host.rank()  // The lowest rank for an export that takes `Staff`.

  // This runs after every change, whichever mutation, job or sign-up made it. If a rule is broken,
  // nothing is saved. Each `proved require` shows that no mutation ever breaks its rule.
  fn rules(before: State, after: State, edit tx: saved_state.Tx) {
    // A new table won't compile until it's listed here, as a reminder to give it rules.
    State { names: _, contests: _, drafts: _, entries: _, designers: _ } = after
    reader = private_rows.read_as(tx.user_id)

    kept_own_names = tx.keeps_rule(
      "only a host can set someone else's name",
      rules.names_are_own(before, after, tx),
    )
    proved require kept_own_names

    kept_names = tx.keeps_rule(
      "a published designer's name is never changed or removed",
      rules.designers_names_stay(before, after),
    )
    proved require kept_names

    kept_hosts = tx.keeps_rule(
      "only a host posts a contest, in their own name",
      rules.posted_by_hosts(before, after, tx),
    )
    proved require kept_hosts

    kept_challenges = tx.keeps_rule(
      "a contest's target, its price and whether its pen may lift never change",
      rules.challenges_stay(before, after),
    )
    proved require kept_challenges

    kept_contests = tx.keeps_rule(
      "only its host or an admin changes a contest",
      rules.contests_are_own(before, after, tx),
    )
    proved require kept_contests

    kept_closed = tx.keeps_rule(
      "a contest that has closed never changes",
      rules.contests_were_open(before, after, tx),
    )
    proved require kept_closed

    kept_drafts =
      tx.keeps_rule("only its owner changes a draft", rules.drafts_are_own(before, after, tx))
    proved require kept_drafts

    kept_origins = tx.keeps_rule(
      "a draft never forgets its contest, or what it was copied from",
      rules.origins_stay(before, after, reader),
    )
    proved require kept_origins

    kept_copies = tx.keeps_rule(
      "a copy starts with the machine of the entry that it credits, or duplicates a draft that credits it",
      rules.true_to_sources(before, after, reader),
    )
    proved require kept_copies

    kept_entries =
      tx.keeps_rule("a published entry never changes", rules.entries_stay(before, after))
    proved require kept_entries

    kept_designers = tx.keeps_rule(
      "nobody publishes in someone else's name",
      rules.entries_are_own(before, after, tx),
    )
    proved require kept_designers

    kept_signatures = tx.keeps_rule(
      "an entry's designer has a name to show",
      rules.entries_are_signed(before, after),
    )
    proved require kept_signatures

    kept_numbered =
      tx.keeps_rule("an entry's designer has a number", rules.entries_are_numbered(before, after))
    proved require kept_numbered

    kept_numbers =
      tx.keeps_rule("a designer's number never changes", rules.numbers_stay(before, after))
    proved require kept_numbers

    tx.guard_rule(
      "numbers are given in order, to those who have published",
      rules.numbers_are_earned(before, after),
    )

    kept_deadlines =
      tx.keeps_rule("only an open contest takes entries", rules.entered_in_time(before, after, tx))
    proved require kept_deadlines

    kept_scores = tx.keeps_rule(
      "an entry goes all the way round, and has its true miss",
      rules.truly_judged(before, after),
    )
    proved require kept_scores

    kept_pens = tx.keeps_rule(
      "a contest where the pen stays down has no entry that lifts it",
      rules.pens_stay_down(before, after),
    )
    proved require kept_pens

    kept_novelty = tx.keeps_rule(
      "a contest doesn't take a machine that it already has",
      rules.entries_are_new(before, after),
    )
    proved require kept_novelty

    kept_credit = tx.keeps_rule(
      "an entry has its draft's contest, machine and credit",
      rules.true_to_drafts(before, after, reader),
    )
    proved require kept_credit

    kept_used_up =
      tx.keeps_rule("publishing uses up the draft", rules.drafts_used_up(before, after))
    proved require kept_used_up
  }

  // A server also tests this on the rows that it starts with.
  fn invariants(before: State, after: State, edit checks: saved_state.Checks) {
    has_earlier_source = after.entries.all_changes(before.entries, (number, _, entry) => {
      source = entry?.source else return true
      source < number and after.entries.has(source)
    })

    checks.guard_rule("a copy's source is an earlier entry", has_earlier_source)
  }
}

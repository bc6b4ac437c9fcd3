// What the server saves, and the rules that it follows. Rows are held in memory, and each change is
// synced to a log on disk before the reply is sent.
import server/members
import server/private_rows { Private }
import server/saved_state
import server/store
import ../share/contest { Challenge, Notice }
import ../share/machine { Machine }
import ./roles { Role }

// A form shows the message that follows each `where`.
pub type UserName = Text
  where not it.is_blank() and it.char_count() <= 100, "Enter a name of up to 100 characters."

pub data Contest { host_id: Text, challenge: Challenge, notice: Notice }

pub data Draft { contest: Int, machine: Machine, edited: Moment }

pub type State {
  // By user id. Show these to others, and not email addresses.
  pub names: store.Table<Text, UserName> = store.Table(),

  // Contests are numbered from 1.
  pub contests: store.Table<Int, Contest> = store.Table(),

  // By their owner's id, and then their own.
  pub drafts: store.Table<(Text, Text), Private<Draft>> = store.Table(),
}

pub State is store.Tables

pub const database = saved_state.Database<State>.new()

// Users sign in with an email address that they've shown is theirs. Their session is in a cookie.
pub const store_options: saved_state.Options = saved_state.Options {
  members: members.Options {
    token_transport: :cookie,
    names: :confirmed_emails,
    // So that an admin who leaves can be removed by another. Any admin can then demote or disable
    // the rest.
    top_role: Role.admin.rank(),
  },
}

pub State is saved_state.Stored {
  keeps_members = true
  keeps_jobs = true
  staff_role = Role.host.rank()  // The lowest rank for an export that takes `Staff`.

  // This runs after every change, whichever mutation, job or sign-up made it. If a rule is broken,
  // nothing is saved. Each `proved require` shows that no mutation ever breaks its rule.
  fn rules(before: State, after: State, edit tx: saved_state.Tx) {
    State { names, contests, drafts } = after

    only_own_name = names.all_changes(before.names, (member_id, _, _) => member_id == tx.user_id)
    tx.guard_rule(
      "only a host can set someone else's name",
      only_own_name or tx.role >= Role.host.rank(),
    )

    is_posted_by_host = contests.all_new_values(
      before.contests,
      contest => contest.host_id,
      id => id == tx.user_id and tx.role >= Role.host.rank(),
    )
    kept_hosts = tx.keeps_rule("only a host posts a contest, in their own name", is_posted_by_host)
    proved require kept_hosts

    has_same_challenge = contests.all_changes(before.contests, (_, was, now) => {
      was is none or now?.challenge == was?.challenge
    })

    kept_challenges = tx.keeps_rule("a contest's target and price never change", has_same_challenge)
    proved require kept_challenges

    only_own_drafts = drafts.all_changes(before.drafts, (key, _, draft) => {
      key.0 == tx.user_id and (draft is none or draft?.owner == tx.user_id)
    })

    kept_drafts = tx.keeps_rule("only its owner changes a draft", only_own_drafts)
    proved require kept_drafts
  }
}

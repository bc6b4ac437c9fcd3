// Who may do what. Queries and mutations get their rows from these functions, and don't test the
// user themselves.
import calls
import server/backend { Tx, User }
import server/private_rows { Private }
import ./roles { Role }
import ./state { Contest, Draft, Entry, State }

// ## Contests and entries
// Everyone who is signed in may see them all.

pub fn contest_numbers(db: State, _user: User) -> List<Int> { db.contests.all().keys() }

pub fn contest(db: State, _user: User, number: Int) -> Contest {
  db.contests.get(number) else fail calls.not_found("There's no such contest.")
}

pub fn may_manage(user_id: Str, role: Int, contest: Contest) -> Bool {
  role >= Role.admin.rank() or (role >= Role.host.rank() and contest.host_id == user_id)
}

pub fn contest_to_change(db: State, tx: Tx, number: Int) -> Contest {
  saved = db.contests.get(number) else fail calls.not_found("There's no such contest.")
  if not may_manage(tx.user_id, tx.role, saved) {
    fail calls.forbidden("Only this contest's host or an admin can change it.")
  }

  if not saved.is_open(tx.now) {
    fail calls.invalid("This contest has closed, so it can't be changed.")
  }

  saved
}

pub fn entry(db: State, _user: User, number: Int) -> Entry {
  db.entries.get(number) else fail calls.not_found("There's no such entry.")
}

// Each comes with its number, and the oldest is first.
pub fn entries_in(db: State, _user: User, contest: Int) -> List<(Int, Entry)> {
  db.entries.all_with_key(it => it.contest, contest).to_list()
}

// The numbers of the entries that were copied straight from this one.
pub fn copies_of(db: State, _user: User, number: Int) -> List<Int> {
  db.entries.all_with_key(it => it.source, number).keys()
}

pub fn own_entries(db: State, user: User) -> List<(Int, Entry)> {
  db.entries.all_with_key(it => it.designer, user.id).to_list()
}

// ## Drafts
// Only its owner may see one.

pub fn own_draft(db: State, user: User, id: Str) -> Draft {
  if db.drafts.get((user.id, id)) is some(stored) and open(user, stored) is some(draft) {
    return draft
  }

  fail calls.not_found("That draft has been published or deleted, or it isn't yours.")
}

// Each comes with its id.
pub fn own_drafts(db: State, user: User) -> List<(Text, Draft)> {
  db.drafts.all()
    .under(user.id)
    .to_list()
    .filter_map(((key, stored)) => (key.1, try open(user, stored)))
}

// Returns none if the draft is someone else's.
pub fn open(user: User, stored: Private<Draft>) -> Draft? {
  claim (result is not none) == (stored.owner == user.id)

  stored.read(private_rows.read_as(user.id))
}

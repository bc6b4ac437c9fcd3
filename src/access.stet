// Who may do what. Queries and mutations get their rows from these functions, and don't test the
// user themselves.
import server/backend { User }
import ./state { Contest, State }

// ## Contests
// Everyone who is signed in may see them all.

pub fn all_contests(db: State, _user: User) -> List<(Int, Contest)> { db.contests.all().to_list() }

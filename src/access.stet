// Who may see what. Queries and mutations get their rows from these functions, and don't test the
// user themselves.
import server/backend { User }
import ../share/schedule { Week }
import ./state { State }

// ## The schedule
// Everyone who is signed in may see all of it.

pub fn weeks(db: State, _user: User) -> List<Week> {
  db.weeks.all().map(row => Week { id: row.key(), name: row.value().name })
}

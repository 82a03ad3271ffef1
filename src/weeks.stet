// The pool's weeks.
import server/backend { User }
import ../share/schedule { Week }
import ./access
import ./state { State }

export query list(user: User, db: State) -> List<Week> { access.weeks(db, user) }

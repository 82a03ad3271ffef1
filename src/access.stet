// Who may see what. Queries and mutations get their rows from these functions, and don't test the
// user themselves.
import calls
import ../share/schedule { Game, Week }
import ./state { State }

// ## The schedule
// Everyone who is signed in may see all of it.

pub fn weeks(db: State) -> List<Week> {
  db.weeks.all().map(row => Week { id: row.key(), name: row.value().name })
}

pub fn week(db: State, id: Str) -> Week {
  saved =
    db.weeks.get(id) else fail calls.not_found("There's no such week. It may have been deleted.")
  Week { id, name: saved.name }
}

pub fn game(db: State, week_id: Str, id: Str, now: Moment) -> Game {
  saved = db.games.get((week_id, id)) else fail calls.not_found("That game has been removed.")
  saved.as_of(week_id, id, now)
}

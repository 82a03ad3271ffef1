// Who may see what. Queries and mutations get their rows from these functions, and don't test the
// user themselves.
import calls
import server/backend { User }
import server/private_rows
import ../share/schedule { Game, Week }
import ../share/sheet { Line }
import ./state { State }

// ## The schedule
// Everyone who is signed in may see all of it.

pub fn weeks(db: State) -> List<Week> {
  db.weeks.all().map(row => Week { id: row.key(), name: row.value().name })
}

pub fn week(db: State, id: Str) -> Week {
  saved =
    db.weeks.get(id) else fail calls.not_found("There's no such week. It may have been deleted.")
  Week { id, name: saved.name }
}

pub fn game(db: State, week_id: Str, id: Str, now: Moment) -> Game {
  saved = db.games.get((week_id, id)) else fail calls.not_found("That game has been removed.")
  saved.as_of(week_id, id, now)
}

// ## Sheets

// A player sees all of their own sheet. If they haven't begun one, it's blank.
pub fn own_lines(db: State, user: User, week_id: Str, games: [Game]) -> List<Line> {
  stored = db.sheets.get((week_id, user.id)) else return sheet.fitted([], games)
  sheet.fitted(stored.read(private_rows.read_as(user.id))?.lines else [], games)
}

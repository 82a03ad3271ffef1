// Who may see what. Queries and mutations get their rows from these functions, and don't test the
// user themselves.
import calls
import server/backend { User }
import server/private_rows
import ../share/schedule { Game, Week }
import ../share/scoring { Entry }
import ../share/sheet { Line }
import ./account
import ./state { SavedGame, State }

// ## The schedule
// Everyone who is signed in may see all of it.

// Each season's weeks go by their first kickoffs, and those with no games yet come last.
pub fn weeks(db: State) -> List<Week> {
  added = db.weeks.all().map(row => Week { id: row.key(), name: row.value().name })
  added.sorted_by(it => {
    begins = db.games.all().under(it.id).map(row => row.value().matchup.kickoff).min()
    (it.name.season, begins is none, begins else Moment.epoch())
  })
}

pub fn week(db: State, id: Str) -> Week {
  saved =
    db.weeks.get(id) else fail calls.not_found("There's no such week. It may have been deleted.")
  Week { id, name: saved.name }
}

pub fn game(db: State, week_id: Str, id: Str) -> SavedGame {
  db.games.get((week_id, id)) else fail calls.not_found("That game has been removed.")
}

// ## Sheets

// A player sees all of their own sheet. If they haven't begun one, it's blank.
pub fn own_lines(db: State, user: User, week_id: Str, games: [Game]) -> List<Line> {
  stored = db.sheets.get((week_id, user.id)) else return sheet.fitted([], games)
  sheet.fitted(stored.read(private_rows.read_as(user.id))?.lines else [], games)
}

// Everyone sees each sheet's lines for the games that have kicked off. No role sees more.
pub fn entries(db: State, week_id: Str, now: Moment) -> List<Entry> {
  games = db.schedule(week_id, now)
  db.sheets.all().under(week_id).values().map(stored => {
    saved = stored.read(private_rows.read_as(stored.owner))?.lines else []
    Entry {
      player_id: stored.owner,
      name: account.name_of(db, stored.owner),
      shown: sheet.revealed(sheet.fitted(saved, games), games),
    }
  })
}

// What everyone's sheets have come to. Everyone is shown the same figures.
import server/backend { Now, User }
import ../share/schedule { Game }
import ../share/scoring { Entry }
import ./access
import ./state { State }

// The page ranks these itself, so that it can also try out results that aren't in yet.
pub data WeekTable { games: List<Game>, entries: List<Entry>, viewer_id: Text }

export query week(user: User, db: State, now: Now, week_id: Text) -> WeekTable {
  _ = access.week(db, week_id)
  WeekTable {
    games: db.schedule(week_id, now),
    entries: access.entries(db, week_id, now),
    viewer_id: user.id,
  }
}

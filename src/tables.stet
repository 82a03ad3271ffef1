// What everyone's sheets have come to. Everyone is shown the same figures.
import server/backend { Now, User }
import ../share/schedule { Game, Week }
import ../share/scoring { Entry }
import ./access
import ./state { State }

// The page ranks these itself, so that it can also try out results that aren't in yet.
pub data WeekTable { games: List<Game>, entries: List<Entry>, viewer_id: Text }

export query week(user: User, db: State, now: Now, week_id: Text) -> WeekTable {
  claim succeeds == (db.weeks.row(week_id) is not none)
  claim if succeeds {
    result.entries == access.entries(db, week_id, now) and result.games == db.schedule(week_id, now)
  }

  _ = access.week(db, week_id)
  WeekTable {
    games: db.schedule(week_id, now),
    entries: access.entries(db, week_id, now),
    viewer_id: user.id,
  }
}

pub data WeekResult { week_id: Text, points: Int, is_win: Bool }

// `results` has only the weeks that the player has a sheet for.
pub data SeasonEntry { player_id: Text, name: Text, results: List<WeekResult> = [] }

pub data SeasonTable { weeks: List<Week>, entries: List<SeasonEntry>, viewer_id: Text }

// With no year, this gives the latest season.
export query season(user: User, db: State, now: Now, year: Int?) -> SeasonTable {
  all_weeks = access.weeks(db)
  chosen: Int? = if year is none { all_weeks.map(it => Int(it.name.season)).max() } else { year }
  weeks = all_weeks.filter(it => chosen == it.name.season)
  played = weeks.map(it => PlayedWeek {
    id: it.id,
    games: db.schedule(it.id, now),
    entries: access.entries(db, it.id, now),
  })

  SeasonTable { weeks, entries: results_by_player(played), viewer_id: user.id }
}

data PlayedWeek { id: Text, games: List<Game>, entries: List<Entry> }

fn results_by_player(weeks: [PlayedWeek]) -> List<SeasonEntry> {
  var players = Map<Text, SeasonEntry>()
  for played in weeks {
    for standing in scoring.standings(played.entries, played.games) {
      Entry { player_id, name, .. } = standing.entry
      edit player = players.get_or_insert(player_id, SeasonEntry { player_id, name })
      player.results.push(WeekResult {
        week_id: played.id,
        points: standing.score.earned,
        is_win: standing.outlook is :winner,
      })
    }
  }

  players.values()
}

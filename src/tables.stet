// What everyone's sheets have come to. Everyone is shown the same figures.
//
// Only these two queries may read other players' sheets (main.stet). Each reads the clock and the
// store for itself, so no caller can pass it a later time, or a copy in which a game is locked. The
// clock comes first, or a game that was postponed in between could seem to have kicked off.
import server/backend { Request, User }
import ../share/schedule { Game, Week }
import ../share/scoring { Entry }
import ../share/tiebreaker { Tiebreaker }
import ./access
import ./state { database, State }

// The page ranks these itself, so that it can also try out results that aren't in yet.
pub data WeekTable {
  games: List<Game>,
  tiebreaker: Tiebreaker?,
  entries: List<Entry>,
  viewer_id: Text,
}

export query week(user: User, request: Request, week_id: Text) -> WeekTable {
  claim before access.entries(_, _, time) { Clock.now returned time }
  claim if succeeds { week_as_of(week_id: week_id) returned result }

  now = Clock.now()
  database.read(request, db => week_as_of(user, db, now, week_id))
}

pub fn week_as_of(user: User, db: State, now: Moment, week_id: Str) -> WeekTable {
  claim succeeds == (db.weeks.row(week_id) is not none)
  claim if succeeds {
    result.entries == access.entries(db, week_id, now)
      and result.games == db.schedule(week_id, now)
      and result.tiebreaker == db.tiebreaker(week_id, now)
  }

  _ = access.week(db, week_id)
  WeekTable {
    games: db.schedule(week_id, now),
    tiebreaker: db.tiebreaker(week_id, now),
    entries: access.entries(db, week_id, now),
    viewer_id: user.id,
  }
}

pub data WeekResult { week_id: Text, points: Int, is_win: Bool }

// `results` has only the weeks that the player has a sheet for.
pub data SeasonEntry { player_id: Text, name: Text, results: List<WeekResult> = [] }

pub data SeasonTable { weeks: List<Week>, entries: List<SeasonEntry>, viewer_id: Text }

// With no year, this gives the latest season.
export query season(user: User, request: Request, year: Int?) -> SeasonTable {
  claim before access.entries(_, _, time) { Clock.now returned time }
  claim if succeeds { season_as_of(year: year) returned result }

  now = Clock.now()
  database.read(request, db => season_as_of(user, db, now, year))
}

pub fn season_as_of(user: User, db: State, now: Moment, year: Int?) -> SeasonTable {
  all_weeks = access.weeks(db)
  chosen: Int? = if year is none { all_weeks.map(it => Int(it.name.season)).max() } else { year }
  weeks = all_weeks.filter(it => chosen == it.name.season)
  played = weeks.map(it => PlayedWeek {
    id: it.id,
    games: db.schedule(it.id, now),
    tiebreaker: db.tiebreaker(it.id, now),
    entries: access.entries(db, it.id, now),
  })

  SeasonTable { weeks, entries: results_by_player(played), viewer_id: user.id }
}

data PlayedWeek { id: Text, games: List<Game>, tiebreaker: Tiebreaker?, entries: List<Entry> }

fn results_by_player(weeks: [PlayedWeek]) -> List<SeasonEntry> {
  var players = Map<Text, SeasonEntry>()
  for played in weeks {
    for standing in scoring.standings(played.entries, played.games, played.tiebreaker) {
      Entry { player_id, name, .. } = standing.entry
      edit player = players.get_or_insert(player_id, SeasonEntry { player_id, name })
      player.results.push(WeekResult {
        week_id: played.id,
        points: standing.score.earned,
        is_win: standing.outlook is :winner,
      })
    }
  }

  players.values()
}

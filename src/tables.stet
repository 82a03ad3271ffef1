// What everyone's sheets have come to. Everyone is shown the same figures.
//
// Only these two queries may show what's on other players' sheets (main.stet). Each reads the clock
// and the store for itself, so no caller can pass it a later time, or a copy in which a game is
// locked. The clock comes first, or a game that was postponed in between could seem to have kicked
// off.
import server/backend { Request, User }
import ../share/schedule { Game, Week }
import ../share/scoring { Entry, Standing }
import ../share/tiebreaker { Tiebreaker }
import ./access
import ./state { database, State }

// The page ranks these itself, so that it can also try out results that aren't in yet.
pub data WeekTable {
  games: List<Game>,
  tiebreaker: Tiebreaker?,
  entries: List<Entry>,
  viewer_id: Text,
}

export query week(user: User, request: Request, week_id: Text) -> WeekTable {
  claim before access.entries(_, _, time) { Clock.now returned time }
  claim if succeeds { week_as_of(week_id: week_id) returned result }

  now = Clock.now()
  database.read(request, db => week_as_of(user, db, now, week_id))
}

pub fn week_as_of(user: User, db: State, now: Moment, week_id: Str) -> WeekTable {
  claim succeeds == (db.weeks.row(week_id) is not none)
  claim if succeeds {
    result.entries == access.entries(db, week_id, now)
      and result.games == db.schedule(week_id, now)
      and result.tiebreaker == db.tiebreaker(week_id, now)
  }

  _ = access.week(db, week_id)
  gathered(user, db, now, week_id)
}

fn gathered(user: User, db: State, now: Moment, week_id: Str) -> WeekTable {
  WeekTable {
    games: db.schedule(week_id, now),
    tiebreaker: db.tiebreaker(week_id, now),
    entries: access.entries(db, week_id, now),
    viewer_id: user.id,
  }
}

pub data WeekResult { week_id: Text, points: Int, is_win: Bool }

// `results` has only the weeks that the player has a sheet for.
pub data SeasonEntry { player_id: Text, name: Text, results: List<WeekResult> = [] }

pub data SeasonTable { weeks: List<Week>, entries: List<SeasonEntry>, viewer_id: Text }

// With no year, this gives the latest season.
export query season(user: User, request: Request, year: Int?) -> SeasonTable {
  claim before access.entries(_, _, time) { Clock.now returned time }
  claim if succeeds { season_as_of(year: year) returned result }

  now = Clock.now()
  database.read(request, db => season_as_of(user, db, now, year))
}

pub fn season_as_of(user: User, db: State, now: Moment, year: Int?) -> SeasonTable {
  // It has just the points and the wins that are in each week's own table.
  claim every player in result.entries {
    every own in player.results {
      is_result_in(sent_for(user, db, own.week_id, now), player.player_id, own)
    }
  }

  claim every listed in result.weeks {
    every row in table_of(sent_for(user, db, listed.id, now)) {
      any player in result.entries {
        player.player_id == row.entry.player_id and player.results.has(result_of(listed.id, row))
      }
    }
  }

  all_weeks = access.weeks(db)
  chosen: Int? = if year is none { all_weeks.map(it => Int(it.name.season)).max() } else { year }
  weeks = all_weeks.filter(it => chosen == it.name.season)
  played = weeks.map(it => (it.id, gathered(user, db, now, it.id)))
  SeasonTable { weeks, entries: results_by_player(played), viewer_id: user.id }
}

// Each week is given with its id.
fn results_by_player(weeks: [(Text, WeekTable)]) -> List<SeasonEntry> {
  claim every player in result { has_only_results_from(weeks, player) }
  claim every source in weeks {
    every row in table_of(source.1) {
      any player in result {
        player.player_id == row.entry.player_id and player.results.has(result_of(source.0, row))
      }
    }
  }

  var players = Map<Text, SeasonEntry>()
  for weeks_done, (week_id, played) in weeks {
    invariant every id, known in players {
      known.player_id == id and has_only_results_from(weeks, known)
    }

    invariant every i in 0..weeks_done { has_results_of(players, weeks[i].0, table_of(weeks[i].1)) }

    rows = scoring.standings(played.entries, played.games, played.tiebreaker)
    for rows_done, standing in rows {
      invariant every id, known in players {
        known.player_id == id and has_only_results_from(weeks, known)
      }

      invariant every i in 0..weeks_done {
        has_results_of(players, weeks[i].0, table_of(weeks[i].1))
      }

      invariant has_results_of(players, week_id, rows[..rows_done])

      Entry { player_id, name, .. } = standing.entry
      edit player = players.get_or_insert(player_id, SeasonEntry { player_id, name })
      player.results.push(WeekResult {
        week_id,
        points: standing.score.earned,
        is_win: standing.outlook is :winner,
      })
    }
  }

  players.values()
}

// ## For the claims

// A week as `week_as_of` sends it.
spec fn sent_for(user: User, db: State, week_id: Str, now: Moment) -> WeekTable {
  WeekTable {
    games: db.schedule(week_id, now),
    tiebreaker: db.tiebreaker(week_id, now),
    entries: access.entries(db, week_id, now),
    viewer_id: user.id,
  }
}

spec fn table_of(played: WeekTable) -> [Standing] {
  scoring.standings(played.entries, played.games, played.tiebreaker)
}

spec fn result_of(week_id: Str, row: Standing) -> WeekResult {
  WeekResult { week_id, points: row.score.earned, is_win: row.outlook is :winner }
}

spec fn is_result_in(played: WeekTable, player_id: Str, own: WeekResult) -> Bool {
  any row in table_of(played) {
    row.entry.player_id == player_id and own == result_of(own.week_id, row)
  }
}

spec fn has_only_results_from(weeks: [(Text, WeekTable)], player: SeasonEntry) -> Bool {
  every own in player.results {
    any source in weeks {
      source.0 == own.week_id and is_result_in(source.1, player.player_id, own)
    }
  }
}

spec fn has_results_of(players: Map<Text, SeasonEntry>, week_id: Str, rows: [Standing]) -> Bool {
  every row in rows {
    players.get(row.entry.player_id) is some(player) and player.results.has(result_of(week_id, row))
  }
}

// How everyone is doing this week.
import ../../share/scoring
import ../../src/tables { WeekTable }
import ./week_table { StandingsTable }

pub view TableTab(week_id: Text) {
  live loaded = Server.tables.week(week_id)

  if @loaded is some(pool) {
    <Pool pool={pool}/>
  } else if @loaded.failure is some(problem) {
    <p class="alert danger">{problem.message}</p>
  } else {
    <div class="skeleton" style.height="16rem"></div>
  }
}

view Pool(pool: WeekTable) {
  live sealed = pool.games.count(game => game.is_open())

  <StandingsTable
    standings={scoring.standings(pool.entries, pool.games)}
    games={pool.games}
    viewer_id={pool.viewer_id}
  />
  if @sealed > 0 {
    <p class="muted">"Picks for {@sealed.with_noun("game", "games")} are sealed until kickoff."</p>
  }
}

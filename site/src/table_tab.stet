// How everyone is doing this week.
import ../../share/schedule { Game, Side }
import ../../share/scoring
import ../../share/tiebreaker { Tiebreaker, read_points }
import ../../src/tables { WeekTable }
import ./game_card { GameCard }
import ./total_line { TotalLine, TrialField }
import ./week_table { StandingsTable }

pub view TableTab(week_id: Text) {
  live loaded = Server.tables.week(week_id)

  if @loaded is some(pool) {
    <Pool pool={pool}/>
  } else if @loaded.failure is some(problem) {
    <p class="alert danger">{problem.message}</p>
  } else {
    <div class="skeleton" style.height="16rem"></div>
  }
}

view Pool(pool: WeekTable) {
  var supposed = Map<Text, Side>()  // the winners that the reader is trying out, by game
  var trial_total = ""
  live tried = pool.tiebreaker.map(it => supposing_total(it, @trial_total))
  live games = pool.games.map(game => supposing(game, @supposed.get(game.id)))
  live locked = pool.games.filter(game => not game.is_open()).reversed()
  live sealed = pool.games.size - @locked.size
  live standings = scoring.standings(pool.entries, @games, @tried)

  fn toggle(game_id: Text, side: Side) {
    if @supposed.swap_remove(game_id) != side { @supposed[game_id] = side }
  }

  if @tried is some(tiebreaker) and not tiebreaker.is_open {
    <TotalLine tiebreaker={tiebreaker} standings={@standings} games={@games}>
      if pool.tiebreaker?.total is none { <TrialField text={edit @trial_total}/> }
    </TotalLine>
  }
  <StandingsTable
    standings={@standings}
    games={@games}
    shows_guesses={pool.tiebreaker?.is_open == false}
    viewer_id={pool.viewer_id}
  />
  if @games != pool.games or @tried != pool.tiebreaker {
    <div class="alert warning row what-if" role="status">
      "This is just a what-if."
      <button class="small end" on.click={(@supposed, @trial_total) = (Map(), "")}>
        "Show the real table"
      </button>
    </div>
  }
  <div class="row muted">
    if @sealed > 0 {
      <p>"Picks for {@sealed.with_noun("game", "games")} are sealed until kickoff."</p>
    }
    if @locked.size > 1 { <p class="end">"Earlier games are further along →"</p> }
  </div>
  if not @locked.is_empty() {
    <div class="stack">
      <hgroup>
        <h2>"How the pool picked"</h2>
        if @locked.any(game => game.status is :playing) {
          <p>"Press a team that's in play to see the table if they win."</p>
        }
      </hgroup>
      <ul class="tiles">
        for game in @locked {
          <GameCard
            game={game}
            entries={pool.entries}
            supposed={@supposed.get(game.id)}
            on.suppose={toggle(game.id, value)}
          />
        }
      </ul>
    </div>
  }
}

// A real result always takes the place of a supposed one.
fn supposing(game: Game, winner: Side?) -> Game {
  if game.status is :playing and winner is some(side) {
    Game { ..game, status: :final(:won(side)) }
  } else {
    game
  }
}

// So does a real total, or "No total".
fn supposing_total(tiebreaker: Tiebreaker, typed: Str) -> Tiebreaker {
  if not tiebreaker.is_open
      and tiebreaker.total is none
      and read_points(typed) is some(points) {
    Tiebreaker { ..tiebreaker, total: some(:scored(points)) }
  } else {
    tiebreaker
  }
}

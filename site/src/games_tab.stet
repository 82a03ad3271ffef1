// Where the organizer enters a week's games and their winners.
import calls
import ../../share/schedule { Game, Outcome, Side, Week }
import ../../share/tiebreaker { Tiebreaker }
import ../../src/games
import ./game_forms { NewGameForm }
import ./game_menu { GameMenu }
import ./kickoffs { kickoff_text }
import ./straggler_list { StragglerList }
import ./teams { TeamMark }
import ./total_form { TotalForm }
import ./week_forms { WeekSettings }

pub view GamesTab(week: Week, slate: List<Game>, tiebreaker: Tiebreaker?) {
  live has_begun = slate.any(game => not game.is_open())

  // Once the week has begun, the organizer is here to enter winners, so those come first. That's
  // settled as the tab opens, since moving the form would lose what's typed in it.
  var is_form_first = not @has_begun

  if @is_form_first { <NewGameForm week_id={week.id} has_begun={@has_begun}/> }
  if slate.any(game => game.is_open()) { <StragglerList week_id={week.id}/> }
  if slate.is_empty() {
    <p class="empty">"Add this week's games, and everyone can start picking."</p>
  } else {
    if tiebreaker is none {
      <p class="muted no-tiebreaker">
        "This week has no tiebreaker."
        if slate.any(game => game.is_open()) { " You can choose one from a game's menu." }
      </p>
    }
    <ul class="list games" aria-label="Schedule">
      for game in slate {
        <li tabindex="-1">
          <span class="marks">
            <TeamMark team={game.matchup.away}/><TeamMark team={game.matchup.home}/>
          </span>
          <div>
            <b>{game.matchup.title()}</b><small>{kickoff_text(game.matchup.kickoff)}</small>
          </div>
          if tiebreaker?.game_id == game.id { <span class="badge primary">"Tiebreaker"</span> }
          if game.is_open() {
            <GameMenu game={game} tiebreaker={tiebreaker} has_begun={@has_begun}/>
          } else {
            <ResultButtons game={game}/>
          }
        </li>
      }
    </ul>
  }
  if tiebreaker is some(week_tiebreaker) and not week_tiebreaker.is_open { <TotalForm tiebreaker={week_tiebreaker}/> }
  if not @is_form_first { <NewGameForm week_id={week.id} has_begun={@has_begun}/> }
  <WeekSettings week={week} may_delete={slate.is_empty()}/>
}

// Pressing the result that's already entered takes it back.
view ResultButtons(game: Game) {
  live decision = calls.deciding_on(game)
  live choices: List<(Text, Outcome)> = [
    (game.matchup.away, :won(:away)),
    (game.matchup.home, :won(:home)),
    ("No winner", :no_winner),
  ]

  if game.status is :playing { <span class="badge warning">"Who won?"</span> }
  <span class="segmented" role="group" aria-label="Result of {game.matchup.title()}">
    for i, (name, outcome) in @choices key i {
      is_entered = game.status == :final(outcome)
      <button
        aria-label={
          if outcome is :no_winner { "No winner in {game.matchup.title()}" } else { "{name} won" }
        }
        aria-pressed={is_entered}
        on.click={
          await Server.games.set_outcome(
            @decision.seen,
            if is_entered { none } else { some(outcome) },
          )
        }
      >
        <span class="team-name">{name}</span>
      </button>
    }
  </span>
}

// Where the organizer enters a week's games and their winners.
import calls
import icons { Icon }
import widgets/dialog
import widgets/menus
import ../../share/schedule { Game, Outcome, Side, Week }
import ../../share/tiebreaker { Tiebreaker }
import ../../src/games
import ../../src/tiebreakers
import ./game_forms { GameEditor, NewGameForm }
import ./kickoffs { kickoff_text }
import ./straggler_list { StragglerList }
import ./teams { TeamMark }
import ./total_form { TotalForm }
import ./week_forms { WeekSettings }

pub view GamesTab(week: Week, slate: List<Game>, tiebreaker: Tiebreaker?) {
  live has_begun = slate.any(game => not game.is_open())

  // Once the week has begun, the organizer is here to enter winners, so those come first. That's
  // settled as the tab opens, since moving the form would lose what's typed in it.
  var is_form_first = not @has_begun

  if @is_form_first { <NewGameForm week_id={week.id} has_begun={@has_begun}/> }
  if slate.any(game => game.is_open()) { <StragglerList week_id={week.id}/> }
  if slate.is_empty() {
    <p class="empty">"Add this week's games, and everyone can start picking."</p>
  } else {
    if tiebreaker is none {
      <p class="muted no-tiebreaker">
        "This week has no tiebreaker."
        if slate.any(game => game.is_open()) { " You can choose one from a game's menu." }
      </p>
    }
    <ul class="list games" aria-label="Schedule">
      for game in slate {
        <li tabindex="-1">
          <span class="marks">
            <TeamMark team={game.matchup.away}/><TeamMark team={game.matchup.home}/>
          </span>
          <div>
            <b>{game.matchup.title()}</b><small>{kickoff_text(game.matchup.kickoff)}</small>
          </div>
          if tiebreaker?.game_id == game.id { <span class="badge primary">"Tiebreaker"</span> }
          if game.is_open() {
            <GameMenu game={game} tiebreaker={tiebreaker} has_begun={@has_begun}/>
          } else {
            <ResultButtons game={game}/>
          }
        </li>
      }
    </ul>
  }
  if tiebreaker is some(decider) and not decider.is_open { <TotalForm decider={decider}/> }
  if not @is_form_first { <NewGameForm week_id={week.id} has_begun={@has_begun}/> }
  <WeekSettings week={week} may_delete={slate.is_empty()}/>
}

view GameMenu(game: Game, tiebreaker: Tiebreaker?, has_begun: Bool) {
  live title = game.matchup.title()
  live is_tiebreaker = tiebreaker?.game_id == game.id
  live decision = calls.deciding_on(game)
  var is_editing = false

  action lock() {
    skip if running

    shown = if @is_tiebreaker { "picks and guesses" } else { "picks" }
    detail = "Everyone's {shown} for it will be shown, and it can't be reopened."
    if await dialog.confirm(
      "Lock {@title} now?",
      detail: detail,
      accept: "Lock it",
      is_destructive: true,
    ) {
      await Server.games.lock_now(@decision.seen)
    }
  }

  action remove() {
    skip if running

    // The game may become the tiebreaker while the question is open.
    was_warned = @is_tiebreaker
    var detail = "Its picks go too, and the numbers above it move down by one."
    if was_warned {
      detail.add(" So do any guesses, and the week will have no tiebreaker.")
    }

    if await dialog.confirm(
      "Remove {@title}?",
      detail: detail,
      accept: "Remove it",
      is_destructive: true,
    ) {
      await Server.games.remove(@decision.seen, was_warned: was_warned)
    }
  }

  // The warnings are the same whether or not anyone has guessed, which the organizer mustn't learn.
  action make_tiebreaker() {
    skip if running

    replacing = tiebreaker?.game_id
    is_final = tiebreaker is none and has_begun
    warning: Text? = match tiebreaker {
      some(current) => "Any guesses for {current.matchup.title()} will stop counting, and players must guess again."
      none if is_final => "This week has begun, so it can't be moved or cleared afterwards."
      none => none
    }

    if warning is some(detail) {
      question = "Make {@title} the tiebreaker?"
      if not await dialog.confirm(question, detail: detail, accept: "Choose it") { return }
    }

    await Server.tiebreakers.choose(@decision.seen, replacing, agreed_final: is_final)
  }

  action clear_tiebreaker(shown: Tiebreaker) {
    skip if running

    if await dialog.confirm(
      "Clear the tiebreaker?",
      detail: "Any guesses for {@title} will stop counting.",
      accept: "Clear it",
      is_destructive: true,
    ) {
      // allow(unchecked-edit): This is the tiebreaker as it was when the question was asked.
      await Server.tiebreakers.clear(calls.Seen.of(shown))
    }
  }

  <menus.Menu class="ghost icon" aria-label="Change {@title}">
    view label() { <Icon name={icons.ellipsis}/> }
    <menus.MenuItem on.click={@is_editing = true}>"Edit"</menus.MenuItem>
    <menus.MenuItem on.click={lock()}>"Lock now"</menus.MenuItem>
    if @is_tiebreaker and tiebreaker is some(shown) {
      if not has_begun {
        <menus.MenuItem on.click={clear_tiebreaker(shown)}>"Clear tiebreaker"</menus.MenuItem>
      }
    } else if tiebreaker is none or not has_begun {
      <menus.MenuItem on.click={make_tiebreaker()}>"Make tiebreaker"</menus.MenuItem>
    }
    if not has_begun {
      <menus.MenuItem on.click={remove()}>"Remove"</menus.MenuItem>
    }
  </menus.Menu>
  if @is_editing {
    <GameEditor game={game} is_tiebreaker={@is_tiebreaker} on.close={@is_editing = false}/>
  }
}

// Pressing the result that's already entered takes it back.
view ResultButtons(game: Game) {
  live decision = calls.deciding_on(game)
  live choices: List<(Text, Outcome)> = [
    (game.matchup.away, :won(:away)),
    (game.matchup.home, :won(:home)),
    ("No winner", :no_winner),
  ]

  if game.status is :playing { <span class="badge warning">"Who won?"</span> }
  <span class="segmented" role="group" aria-label="Result of {game.matchup.title()}">
    for i, (name, outcome) in @choices key i {
      is_entered = game.status == :final(outcome)
      <button
        aria-label={
          if outcome is :no_winner { "No winner in {game.matchup.title()}" } else { "{name} won" }
        }
        aria-pressed={is_entered}
        on.click={
          await Server.games.set_outcome(
            @decision.seen,
            if is_entered { none } else { some(outcome) },
          )
        }
      >
        <span class="team-name">{name}</span>
      </button>
    }
  </span>
}

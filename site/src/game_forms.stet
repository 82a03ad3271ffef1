// The organizer's forms for adding a game and correcting one.
import editing { Draft }
import widgets/combobox
import widgets/dialog
import widgets/toasts
import ../../share/clubs
import ../../share/schedule { Game, Matchup }
import ../../src/games
import ./layout { Field }
import ./teams { TeamMark }

// The kickoff stays after each game is added, since the next one often shares it.
pub view NewGameForm(week_id: Text, has_begun: Bool) {
  var away = ""
  var home = ""

  action add(matchup: Matchup) {
    skip if running

    _ = await Server.games.add(week_id, matchup)
    toasts.show("Added {matchup.title()}", kind: :success)
    (@away, @home) = ("", "")
    Window.focus("away-team")
  }

  <form class="card fields-in-a-row" on.submit={add(form)}>
    <TeamField label="Away team" name="away" text={edit @away}/>
    <TeamField label="Home team" name="home" text={edit @home}/>
    <Field label="Kickoff, your time" name="kickoff" type="datetime-local" required/>
    <button class="primary">"Add game"</button>
    if has_begun {
      <p class="muted">"This week has begun, so a game that you add can't be removed."</p>
    }
  </form>
}

view TeamField(label: Str, name: HtmlName, edit text: Text) {
  <div>
    <label>
      {label}
      <combobox.Combobox
        id="{name}-team"
        name={name}
        aria-label={label}
        required
        text={@text}
        options={teams.suggestions(@text)}
        no_options=""
        on.input={@text = value}
        on.pick={@text = value}
      >
        view row(team) { <TeamMark team={team}/> {team} }
      </combobox.Combobox>
    </label>
  </div>
}

pub view GameEditor(game: Game, is_tiebreaker: Bool, on.close) {
  var draft = Draft.of(game.matchup)

  // This goes by the names alone, since the organizer mustn't learn whether anyone picked a team.
  live typed = [@draft.away.text(), @draft.home.text()].map(name => clubs.team_named(name))
  live dropped =
    [game.matchup.away, game.matchup.home].filter(name => not @typed.has(clubs.team_named(name)))
  live drops_guesses =
    is_tiebreaker and not game.matchup.is_between(@draft.away.text(), @draft.home.text())

  <dialog.Dialog aria-label="Edit game" on.close={on.close()}>
    <form
      edits={edit @draft}
      key={game.id}
      on.submit={
        await Server.games.change(game.week_id, game.id, form, was_warned: @drops_guesses)
        on.close()
      }
    >
      <h2>"Edit game"</h2>
      <p class="muted">"Picks stay with their teams, even if you switch home and away."</p>
      <Field label="Away" value={edit @draft.away} required/>
      <Field label="Home" value={edit @draft.home} required/>
      <Field label="Kickoff" type="datetime-local" value={edit @draft.kickoff} required/>
      if not @dropped.is_empty() {
        <p class="alert warning" role="alert">
          "Saving takes {@dropped.join(" and ")} out of this game. Anyone who picked them must pick again."
        </p>
        <p class="muted">
          "Tell all of your players. “Still to pick” won't name those who picked them, since that would give their picks away."
        </p>
      }
      if @drops_guesses {
        <p class="alert warning" role="alert">
          "This game is the tiebreaker. Any guesses will stop counting, and players must guess again."
        </p>
      }
      <footer>
        <button class="primary">"Save"</button>
        <button type="button" on.click={on.close()}>"Cancel"</button>
      </footer>
    </form>
  </dialog.Dialog>
}

// One week of the pool.
import ../../src/account
import ../../src/sheets
import ./games_tab { GamesTab }
import ./layout { Shell }

view WeekScreen(id: Text) at "/weeks/{id}" in Shell {
  live own = await Server.sheets.mine(id)
  live is_organizer = await Server.account.is_organizer()

  // A kickoff saves nothing, so the server doesn't announce it. The wait is measured on the
  // server's clock, since the device's may be wrong.
  task refresh_at_kickoff {
    restart on @own.as_of

    next_kickoff = @own.games.first_where(game => game.is_open())?.matchup.kickoff else return
    await sleep(next_kickoff - @own.as_of)
    Server.refresh()
  }

  <title>{@own.week.name.title}</title>
  <header>
    <hgroup>
      <h1>{@own.week.name.title}</h1>
      <p>"{@own.week.name.season} season · {@own.games.size.with_noun("game", "games")}"</p>
    </hgroup>
  </header>
  if @is_organizer { <GamesTab week={@own.week} slate={@own.games}/> }
}

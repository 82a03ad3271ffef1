// One week of the pool.
import widgets/tabs
import ../../src/account
import ../../src/sheets
import ./games_tab { GamesTab }
import ./layout { Shell }
import ./sheet_tab { SheetTab }
import ./table_tab { TableTab }

table Tab   | label: Str {
  sheet     | "My sheet"
  standings | "Table"
  games     | "Games and winners"
}

view WeekScreen(id: Text, edit tab: Tab = :sheet) at "/weeks/{id}" in Shell {
  live own = await Server.sheets.mine(id)
  live is_organizer = await Server.account.is_organizer()
  live offered = Tab.all.filter(it => it is not :games or @is_organizer)
  live selected: Tab = if @offered.has(@tab) { @tab } else { :sheet }

  // A kickoff saves nothing, so the server doesn't announce it. The wait is measured on the
  // server's clock, since the device's may be wrong.
  task refresh_at_kickoff {
    restart on @own.as_of

    next_kickoff = @own.games.first_where(game => game.is_open())?.matchup.kickoff else return
    await sleep(next_kickoff - @own.as_of)
    Server.refresh()
  }

  <title>{@own.week.name.title}</title>
  <header>
    <hgroup>
      <h1>{@own.week.name.title}</h1>
      <p>"{@own.week.name.season} season · {@own.games.size.with_noun("game", "games")}"</p>
    </hgroup>
  </header>
  <tabs.Tabs
    id="week"
    aria-label="This week"
    items={@offered}
    selected={@selected}
    on.select={@tab = value}
  >
    view label(item) { {item.label} }
  </tabs.Tabs>
  <tabs.Panel id="week" class="stack week-panel">
    match @selected {
      :games => <GamesTab week={@own.week} slate={@own.games}/>
      _ if @own.games.is_empty() => <p class="empty">
        "This week's games haven't been entered yet."
      </p>
      :sheet => <SheetTab own={@own}/>
      :standings => <TableTab week_id={id}/>
    }
  </tabs.Panel>
}

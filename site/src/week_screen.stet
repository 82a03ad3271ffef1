// One week of the pool.
import icons { Icon }
import widgets/tabs
import ../../share/schedule { Week }
import ../../src/account
import ../../src/sheets
import ../../src/weeks
import ./games_tab { GamesTab }
import ./kickoffs { kickoff_text }
import ./layout { Shell }
import ./sheet_tab { SheetTab }
import ./table_tab { TableTab }

table Tab   | label: Str {
  sheet     | "My sheet"
  standings | "Table"
  games     | "Games and winners"
}

view WeekScreen(id: Text, edit tab: Tab = :sheet) at "/weeks/{id}" in Shell {
  live own = await Server.sheets.mine(id)
  live all_weeks = await Server.weeks.list()
  live is_organizer = await Server.account.is_organizer()
  live next_kickoff = @own.games.first_where(game => game.is_open())?.matchup.kickoff
  live offered = Tab.all.filter(it => it is not :games or @is_organizer)
  live selected: Tab = if @offered.has(@tab) { @tab } else { :sheet }

  // A kickoff saves nothing, so the server doesn't announce it. The wait is measured on the
  // server's clock, since the device's may be wrong.
  task refresh_at_kickoff {
    restart on @own.as_of

    kickoff = @next_kickoff else return
    await sleep(kickoff - @own.as_of)
    Server.refresh()
  }

  <title>{@own.week.name.title}</title>
  <header class="turf">
    <hgroup>
      <h1>{@own.week.name.title}</h1>
      <p>
        if @next_kickoff is some(kickoff) {
          "Next lock: {kickoff_text(kickoff)}"
        } else {
          "{@own.week.name.season} season"
        }
      </p>
    </hgroup>
    <Neighbors all_weeks={@all_weeks} id={id} tab={@selected}/>
  </header>
  <tabs.Tabs
    id="week"
    aria-label="This week"
    items={@offered}
    selected={@selected}
    on.select={@tab = value}
  >
    view label(item) { {item.label} }
  </tabs.Tabs>
  <tabs.Panel id="week" class="stack week-panel">
    match @selected {
      :games => <GamesTab week={@own.week} slate={@own.games} tiebreaker={@own.tiebreaker}/>
      _ if @own.games.is_empty() => <p class="empty">
        "This week's games haven't been entered yet."
      </p>
      :sheet => <SheetTab own={@own}/>
      :standings => <TableTab week_id={id}/>
    }
  </tabs.Panel>
}

// Links to the same tab of the weeks before and after this one.
view Neighbors(all_weeks: List<Week>, id: Text, tab: Tab) {
  place = all_weeks.find_where(week => week.id == id) else return

  <nav class="row" aria-label="Other weeks">
    if all_weeks.get(place - 1) is some(week) {
      <a class="button icon" href="/weeks/{week.id}?tab={tab.name}" aria-label="Previous week">
        <Icon name={icons.chevron_left}/>
      </a>
    }
    if all_weeks.get(place + 1) is some(week) {
      <a class="button icon" href="/weeks/{week.id}?tab={tab.name}" aria-label="Next week">
        <Icon name={icons.chevron_right}/>
      </a>
    }
  </nav>
}

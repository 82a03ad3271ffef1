// A game that hasn't kicked off, with a button for each team and a menu of numbers to swap for.
import icons { Icon }
import widgets/menus
import ../../share/schedule { Side }
import ../../share/sheet { Swap }
import ../../src/sheets
import ./kickoffs { kickoff_text }
import ./sheet_rows { SheetRow }
import ./teams { TeamMark }

pub view OpenPick(row: SheetRow, open_rows: List<SheetRow>) {
  <div class="open-pick">
    <NumberMenu row={row} open_rows={open_rows}/>
    <TeamButton row={row} side={:away}/>
    <small class="muted">"at"</small>
    <TeamButton row={row} side={:home}/>
    <small class="kickoff muted">{kickoff_text(row.game.matchup.kickoff)}</small>
  </div>
}

view TeamButton(row: SheetRow, side: Side) {
  live team = row.game.matchup.team(side)

  <button
    class="team"
    aria-label="Pick {@team}"
    aria-pressed={row.side == side}
    on.click={Server.sheets.pick(row.game.week_id, row.id, @team)}
  >
    <TeamMark team={@team}/>
    <span class="team-name">{@team}</span>
    if row.side == side { <Icon name={icons.check} class="end wide-only"/> }
  </button>
}

view NumberMenu(row: SheetRow, open_rows: List<SheetRow>) {
  fn swap_with(other: SheetRow) {
    if other.id == row.id { return }
    Server.sheets.swap(row.game.week_id, [Swap { first: row.slot(), second: other.slot() }])
  }

  <menus.Select
    class="confidence"
    aria-label="Number for {row.game.matchup.title()}"
    popup_label="Swap numbers with"
  >
    view label() { "{row.number}" }
    for other in open_rows {
      <menus.Option
        selected={other.id == row.id}
        aria-label="Take {other.number} from {other.game.matchup.title()}"
        on.click={swap_with(other)}
      >
        <b class="option-number">"{other.number}"</b>
        <span class="team-name">{other.picked_team() else other.game.matchup.title()}</span>
      </menus.Option>
    }
  </menus.Select>
}

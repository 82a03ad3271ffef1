// A pick whose game has kicked off, and what it has come to.
import ../../share/scoring
import ./sheet_rows { SheetRow }
import ./teams { TeamMark }

pub view LockedPick(row: SheetRow) {
  live verdict = scoring.verdict(row.side, row.game.status)

  <li class="locked-pick is-{@verdict.name}">
    <span class="confidence">"{row.number}"</span>
    if row.picked_team() is some(team) { <TeamMark team={team}/> }
    <div>
      <b>{row.picked_team() else "No pick"}</b>
      <small class="muted">{row.game.matchup.title()}</small>
    </div>
    <span class="payoff">
      match @verdict {
        :right => "+{row.number}"
        :undecided => "In play"
        :wrong if row.side is none => "Missed"
        :wrong if row.game.status is :final(:no_winner) => "No winner"
        :wrong => "Lost"
      }
    </span>
  </li>
}

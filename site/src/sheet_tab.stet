// A player's own sheet: the games that they can still pick and rank, and those that have locked.
import extra/sortable { Sortable }
import ../../share/scoring
import ../../share/sheet { Line }
import ../../src/sheets { OwnSheet }
import ./guess_card { GuessCard }
import ./locked_pick { LockedPick }
import ./open_pick { OpenPick }
import ./sheet_rows

pub view SheetTab(own: OwnSheet) {
  // A change shows at once, and goes back by itself if the server refuses it. One that doesn't
  // apply to `own` is either in it already or about to be refused.
  live lines: List<Line> = {
    var hoped = copy own.lines
    for call in Server.sheets.pick.pending {
      hoped = sheet.with_pick(hoped, own.games, call.args.game_id, call.args.team) catch _ {
        continue
      }
    }

    for call in Server.sheets.swap.pending {
      hoped = sheet.with_swaps(hoped, own.games, call.args.swaps) catch _ { continue }
    }

    hoped
  }

  live rows = sheet_rows.rows_of(@lines, own.games)
  live open_rows = @rows.filter(row => row.game.is_open())
  live locked_rows = @rows.filter(row => not row.game.is_open())
  live score = scoring.score(sheet.revealed(@lines, own.games), own.games)

  <dl class="stats">
    <div>
      <dt>"Picks made"</dt><dd>"{@rows.count(row => row.side is not none)} of {@rows.size}"</dd>
    </div>
    <div><dt>"Points"</dt><dd>"{@score.earned}"</dd></div>
    <div><dt>"Can reach"</dt><dd>"{@score.reachable}"</dd></div>
  </dl>
  if own.tiebreaker is some(tiebreaker) { <GuessCard tiebreaker={tiebreaker} guess={own.guess}/> }
  <div class="sheet">
    if not @open_rows.is_empty() { <OpenPicks week_id={own.week.id} rows={@open_rows}/> }
    if not @locked_rows.is_empty() {
      <div class="locked stack">
        <hgroup><h2>"Locked"</h2><p>"These have kicked off, and everyone can see them."</p></hgroup>
        <ul aria-label="Locked picks">
          for row in @locked_rows { <LockedPick row={row}/> }
        </ul>
      </div>
    }
  </div>
}

view OpenPicks(week_id: Text, rows: List<sheet_rows.SheetRow>) {
  live unpicked = rows.count(row => row.side is none)
  live is_saving =
    not (Server.sheets.pick.pending.is_empty() and Server.sheets.swap.pending.is_empty())

  <div class="open stack">
    <hgroup>
      <div class="row">
        <h2>"Still to play"</h2>
        <p class="end" role="status">
          if @unpicked > 0 {
            <span class="badge warning">"{@unpicked} left to pick"</span>
          } else if @is_saving {
            <span class="badge">"Saving…"</span>
          } else {
            <span class="badge success">"All picked and saved"</span>
          }
        </p>
      </div>
      <p>"Pick each winner. Drag your surest to the top, or press a number to swap it."</p>
    </hgroup>
    <Sortable
      class="open-picks"
      items={rows}
      id={row => row.id}
      name={row => row.game.matchup.title()}
      label="Picks, surest first"
      by_handle_only
      on.move={Server.sheets.swap(
        week_id,
        sheet_rows.swaps_for_move(rows, value.from.index, value.to.index),
      )}
    >
      view row(pick) { <OpenPick row={pick} open_rows={rows}/> }
    </Sortable>
  </div>
}

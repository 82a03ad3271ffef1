// What the week's table says about the tiebreaker, once its game has kicked off.
import ../../share/schedule { Game }
import ../../share/scoring { Standing }
import ../../share/tiebreaker { Tiebreaker, mistake_in }

pub view TotalLine(
  tiebreaker: Tiebreaker,
  standings: List<Standing>,
  games: List<Game>,
  children: view(),
) {
  live progress = scoring.progress(standings.map(row => row.score), games, tiebreaker)

  <div class="row total-line">
    <p>
      "Tiebreaker: {tiebreaker.matchup.title()} · "
      <b>
        match tiebreaker.total {
          some(:scored(points)) => "Total {points}"
          some(:no_total) => "No total"
          none => "Total to come"
        }
      </b>
    </p>
    if @progress is :waiting_for_total {
      <p class="badge warning">"Level at the top, and waiting for the total"</p>
    } else if scoring.is_won_on_guesses(standings) {
      <p class="badge success">"The tiebreaker decided the week"</p>
    }
    children()
  </div>
}

pub view TrialField(edit text: Text) {
  live mistake = mistake_in(@text)

  <label class="trial end">
    "Try a total"
    <input
      inputmode="numeric"
      placeholder="0–200"
      data-never-store=""
      aria-invalid={@mistake is not none}
      value={edit @text}
    />
  </label>
  if @mistake is some(message) {
    <small class="field-error trial-error" role="alert">{message}</small>
  }
}

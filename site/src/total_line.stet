// What the week's table says about the tiebreaker, once its game has kicked off.
import ../../share/scoring { Tiebreak }
import ../../share/tiebreaker { Tiebreaker }

pub view TotalLine(decider: Tiebreaker, tiebreak: Tiebreak, children: view()) {
  <div class="row total-line">
    <p>
      "Tiebreaker: {decider.matchup.title()} · "
      <b>
        match decider.total {
          some(:scored(points)) => "Total {points}"
          some(:no_total) => "No total"
          none => "Total to come"
        }
      </b>
    </p>
    match tiebreak {
      :waiting_for_total => <p class="badge warning">
        "Level at the top, and waiting for the total"
      </p>
      :decided_the_week => <p class="badge success">"The tiebreaker decided the week"</p>
      :not_needed => {}
    }
    children()
  </div>
}

pub view TrialField(edit text: Text) {
  live is_invalid = not @text.is_blank() and tiebreaker.read_points(@text) is none

  <label class="trial end">
    "Try a total"
    <input
      inputmode="numeric"
      placeholder="0–200"
      data-never-store=""
      aria-invalid={@is_invalid}
      value={edit @text}
    />
  </label>
  if @is_invalid {
    <small class="field-error trial-error" role="alert">
      "Enter a whole number from 0 to 200."
    </small>
  }
}

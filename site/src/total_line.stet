// What the week's table says about the tiebreaker, once its game has kicked off.
import ../../share/scoring { Tiebreak }
import ../../share/tiebreaker { Tiebreaker }

pub view TotalLine(decider: Tiebreaker, tiebreak: Tiebreak) {
  <div class="row total-line">
    <p>
      "Tiebreaker: {decider.matchup.title()} · "
      <b>
        match decider.total {
          some(:scored(points)) => "Total {points}"
          some(:no_total) => "No total"
          none => "Total to come"
        }
      </b>
    </p>
    match tiebreak {
      :waiting_for_total => <p class="badge warning">"Level at the top, and waiting for the total"</p>
      :decided_the_week => <p class="badge success">"The tiebreaker decided the week"</p>
      :not_needed => {}
    }
  </div>
}

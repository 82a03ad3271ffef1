// Where the organizer enters the tiebreaker's total, once its game has kicked off.
import calls
import ../../share/tiebreaker { GamePoints, Tiebreaker, Total }
import ../../src/tiebreakers
import ./layout { Field }

pub view TotalForm(tiebreaker: Tiebreaker) {
  live decision = calls.deciding_on(tiebreaker)
  live entered: Text = if tiebreaker.total is some(:scored(points)) { "{points}" } else { "" }

  fn save(total: Total?) { await Server.tiebreakers.set_total(@decision.seen, total) }
  fn save_points(points: GamePoints) { await save(some(:scored(points))) }

  // allow(unchecked-edit): The decision refuses a save over a total that wasn't seen.
  <form
    class="card fields-in-a-row total-form"
    key={tiebreaker.game_id}
    on.submit={
      await save_points(form)
      form.reset()
    }
  >
    <Field
      label="Total points in {tiebreaker.matchup.title()}"
      name="points"
      value={@entered}
      inputmode="numeric"
      required
    />
    <button>"Save total"</button>
    <p class="row">
      <span role="status">
        match tiebreaker.total {
          none => <span class="badge warning">"What's the total?"</span>
          some(:scored(points)) => <span class="badge success">"Saved: {points}"</span>
          some(:no_total) => <span class="badge success">"Saved: no total"</span>
        }
      </span>
      if tiebreaker.total is not none {
        <button
          type="button"
          class="small"
          on.click={
            await save(none)
            form.reset()
          }
        >
          "Take back"
        </button>
      }
      if tiebreaker.total is not some(:no_total) {
        <button
          type="button"
          class="small"
          on.click={
            await save(some(:no_total))
            form.reset()
          }
        >
          "No total"
        </button>
      }
      <small class="muted">
        "“No total” is for a game that was called off. A tie has a total."
      </small>
    </p>
  </form>
}

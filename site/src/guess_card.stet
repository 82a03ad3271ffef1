// A player's own guess at the tiebreaker's total.
import ../../share/tiebreaker { GamePoints, Tiebreaker, mistake_in, read_points }
import ../../src/sheets
import ./kickoffs { kickoff_text }

pub view GuessCard(tiebreaker: Tiebreaker, guess: GamePoints?) {
  live title = tiebreaker.matchup.title()

  <div class="card row guess-card">
    <hgroup>
      <h2>"Tiebreaker: {@title}"</h2>
      <p>
        if tiebreaker.is_open {
          "Guess both teams' points added together, by {kickoff_text(tiebreaker.matchup.kickoff)}."
        } else if guess is some(points) {
          "You guessed {points}."
        } else {
          "You made no guess."
        }
      </p>
    </hgroup>
    // What's half typed for one game is never sent for another.
    if tiebreaker.is_open {
      <GuessField key={(tiebreaker.game_id, @title)} tiebreaker={tiebreaker} saved={guess}/>
    }
  </div>
}

// This doesn't save at each key, which would make 20 of 201.
view GuessField(tiebreaker: Tiebreaker, saved: GamePoints?) {
  var typed: Text? = none  // until it's sent
  live mistake = mistake_in(@typed else "")
  live sending =
    Server.sheets.guess.pending.last_where(call => call.args.game_id == tiebreaker.game_id)
  live hoped: GamePoints? = if @sending is some(call) { call.args.points } else { saved }

  // A guess can't be withdrawn, so a blank goes back to it.
  fn save() {
    text = @typed else return
    if @mistake is not none { return }
    @typed = none
    points = read_points(text) else return
    Server.sheets.guess(tiebreaker.week_id, tiebreaker.game_id, tiebreaker.matchup, points)
  }

  <div class="row guess-field">
    <input
      aria-label="Your guess"
      aria-invalid={@mistake is not none}
      inputmode="numeric"
      placeholder="0–200"
      data-never-store=""
      value={@typed else @hoped.map(points => "{points}") else ""}
      on.input={@typed = value}
      on.keydown.enter={save()}
      on.blur={save()}
    />
    <span role="status">
      if @typed is not none {
        <span class="badge warning">"Not saved yet"</span>
      } else if @sending is not none {
        <span class="badge">"Saving…"</span>
      } else if saved is none {
        <span class="badge warning">"No guess yet"</span>
      } else {
        <span class="badge success">"Guess saved"</span>
      }
    </span>
  </div>
  if @mistake is some(message) {
    <small class="field-error" role="alert">{message}</small>
  }
}

// Whom the organizer has to chase before the week's next lock.
import ../../src/still_to_pick
import ./kickoffs { kickoff_text }

pub view StragglerList(week_id: Text) {
  live loaded = Server.still_to_pick.list(week_id)

  if @loaded is some(answer) {
    due = answer else return
    <section class="card stack still-to-pick" aria-label="Still to pick">
      <hgroup>
        <h2>"Still to pick"</h2>
        <p>"For the lock on {kickoff_text(due.kickoff)}"</p>
      </hgroup>
      <b role="status">
        if due.players.is_empty() {
          "Everyone has picked"
        } else {
          {due.players.size.with_noun("player", "players")}
        }
      </b>
      if not due.players.is_empty() {
        <ul class="row stragglers">
          for player in due.players { <li class="badge">{player.name}</li> }
        </ul>
      }
    </section>
  } else if @loaded.failure is some(problem) {
    <p class="alert danger">{problem.message}</p>
  }
}

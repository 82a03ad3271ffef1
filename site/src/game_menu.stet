// What an organizer can do to a game that's still open.
import calls
import icons { Icon }
import widgets/menus
import ../../share/schedule { Game }
import ../../share/tiebreaker { Tiebreaker }
import ../../src/games
import ../../src/tiebreakers
import ./game_forms { GameEditor }
import ./game_questions { ask_to_choose, ask_to_clear, ask_to_lock, ask_to_remove }

pub view GameMenu(game: Game, tiebreaker: Tiebreaker?, has_begun: Bool) {
  live title = game.matchup.title()
  live is_tiebreaker = tiebreaker?.game_id == game.id
  live decision = calls.deciding_on(game)
  var is_editing = false

  action lock() {
    skip if running

    if await ask_to_lock(@title, @is_tiebreaker) { await Server.games.lock_now(@decision.seen) }
  }

  action remove() {
    skip if running

    agreed = await ask_to_remove(@title, @is_tiebreaker) else return
    await Server.games.remove(@decision.seen, was_warned: agreed.was_warned)
  }

  action make_tiebreaker() {
    skip if running

    agreed = await ask_to_choose(@title, tiebreaker, has_begun) else return
    await Server.tiebreakers.choose(@decision.seen, agreed.replacing, agreed_final: agreed.is_final)
  }

  action clear_tiebreaker() {
    skip if running

    // allow(unchecked-edit): This is the tiebreaker as it was when the question was asked.
    seen = calls.Seen.of(tiebreaker else return)
    if await ask_to_clear(@title) { await Server.tiebreakers.clear(seen) }
  }

  <menus.Menu class="ghost icon" aria-label="Change {@title}">
    view label() { <Icon name={icons.ellipsis}/> }
    <menus.MenuItem on.click={@is_editing = true}>"Edit"</menus.MenuItem>
    <menus.MenuItem on.click={lock()}>"Lock now"</menus.MenuItem>
    if @is_tiebreaker {
      if not has_begun {
        <menus.MenuItem on.click={clear_tiebreaker()}>"Clear tiebreaker"</menus.MenuItem>
      }
    } else if tiebreaker is none or not has_begun {
      <menus.MenuItem on.click={make_tiebreaker()}>"Make tiebreaker"</menus.MenuItem>
    }
    if not has_begun {
      <menus.MenuItem on.click={remove()}>"Remove"</menus.MenuItem>
    }
  </menus.Menu>
  if @is_editing {
    <GameEditor game={game} is_tiebreaker={@is_tiebreaker} on.close={@is_editing = false}/>
  }
}

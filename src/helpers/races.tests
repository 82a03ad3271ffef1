// A player and the organizer acting at the same time.
import tasks
import server/scenarios { Call, Reply }

// Sends both calls at once, with each of them going first. The organizer's has to be accepted, and
// this returns the reply to the player's.
pub fn race(players_call: Call, organizers_call: Call) -> Reply {
  player_is = each(0, 1)
  replies = simulate(only: [], () => tasks.map_index(2, i => {
    if i == player_is { players_call.send() } else { organizers_call.send() }
  }))

  expect replies[1 - player_is].status() == 200
  replies[player_is]
}

// What a player does, as their page would send it.
import calls
import server/scenarios { TestClient }
import ../../share/sheet { Slot, Swap }
import ../../share/tiebreaker { GamePoints }
import ../sheets
import ./organizing { game_of, tiebreaker_of }

pub fn picking(player: TestClient, week: Str, team: Str) -> calls.ExportCall<()> {
  Server.sheets.pick(week, game_of(player, week, team).id, team)
}

// The swap that the player's page would send now, for the games that these teams play in.
pub fn swap_of(player: TestClient, week: Str, first: Str, second: Str) -> Swap {
  Swap { first: slot_of(player, week, first), second: slot_of(player, week, second) }
}

pub fn slot_of(player: TestClient, week: Str, team: Str) -> Slot {
  game_id = game_of(player, week, team).id
  place = player.send(Server.sheets.mine(week)).lines.find_where(line => line.game_id == game_id)
  Slot { game_id, number: (place else panic("each game has a line")) + 1 }
}

// The guess that the player's page would send now.
pub fn guessing(player: TestClient, week: Str, points: GamePoints) -> calls.ExportCall<()> {
  shown = tiebreaker_of(player, week)
  Server.sheets.guess(week, shown.game_id, shown.matchup, points)
}

// Picks these teams, and numbers them from one up.
pub fn fill_in(player: TestClient, week: Str, teams: [Str]) {
  for place, team in teams {
    player.send(picking(player, week, team))
    holder = copy player.send(Server.sheets.mine(week)).lines[place].game_id
    wanted = Slot { game_id: holder, number: place + 1 }
    player.send(Server.sheets.swap(week, [
      Swap { first: slot_of(player, week, team), second: wanted },
    ]))
  }
}

// The team that has each number, from one up. A game with no pick is its away team and a "?".
pub fn saved_picks(player: TestClient, week: Str) -> List<Text> {
  own = player.send(Server.sheets.mine(week))
  own.lines.map(line => {
    matchup = (own.games.first_where(game => game.id == line.game_id) else panic("it fits")).matchup
    if line.side is some(side) { matchup.team(side) } else { "{matchup.away}?" }
  })
}

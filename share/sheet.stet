// A player's sheet for one week, and the two things that they can do to it. The server decides with
// these functions, and the page uses them to show a change before the answer comes.
//
// A sheet is a list with a line for each game, and a line's number is its place in the list,
// counting from one. So there's no way to write down a sheet that uses a number twice.
import ./schedule { Game, Matchup, Side }

// `side` is none until the player has picked a winner.
pub data Line { game_id: Text, side: Side? = none }

// A game, and the number that the player saw on it.
pub data Slot { game_id: Text, number: Int }
pub data Swap { first: Slot, second: Slot }

pub type Refusal = kicked_off(Matchup) | out_of_date

// Whether each game has exactly one line, and there are no others.
pub fn fits(lines: [Line], games: [Game]) -> Bool {
  games.all(game => lines.count(line => line.game_id == game.id) == 1)
    and lines.all(line => games.any(game => game.id == line.game_id))
}

// Whether each game that has kicked off has the same pick and the same number in both.
pub fn keeps_locked_lines(before: [Line], after: [Line], games: [Game]) -> Bool {
  for place, line in before {
    if not is_open(games, line.game_id) and after.get(place) != line { return false }
  }

  true
}

pub fn is_open(games: [Game], game_id: Str) -> Bool {
  games.any(game => game.id == game_id and game.is_open())
}

// Brings a saved sheet up to date with the week's games. A removed game loses its line, and each
// new one takes the next number. So a blank sheet is numbered in the order of `games`.
pub fn fitted(saved: [Line], games: [Game]) -> List<Line> {
  var lines = List<Line>()
  for line in saved {
    if games.any(game => game.id == line.game_id) { add_once(edit lines, line) }
  }

  for game in games { add_once(edit lines, Line { game_id: game.id }) }
  lines
}

fn add_once(edit lines: List<Line>, new: Line) {
  if lines.count(line => line.game_id == new.game_id) == 0 { lines.push(new) }
}

// The sheet as others may see it. They can't tell which open game has which number, or its pick.
pub fn revealed(lines: [Line], games: [Game]) -> List<Line?> {
  lines.map(line => if is_open(games, line.game_id) { none } else { some(copy line) })
}

// The team is given by name, so a screen from before the game was edited can't pick another one.
pub fn with_pick(lines: [Line], games: [Game], game_id: Str, team: Str) -> List<Line> {
  matchup = open_game(games, game_id).matchup
  side = Side.all.first_where(it => matchup.team(it) == team) else fail Refusal.out_of_date
  lines.map(line => if line.game_id == game_id { Line { game_id, side } } else { line })
}

// Makes all of the swaps in turn, or none of them. A drag past several games is a run of swaps.
pub fn with_swaps(lines: [Line], games: [Game], swaps: [Swap]) -> List<Line> {
  var swapped: List<Line> = lines
  for swap in swaps {
    _ = open_game(games, swap.first.game_id)
    _ = open_game(games, swap.second.game_id)
    (first, second) = (place_of(swap.first, swapped), place_of(swap.second, swapped))
    swapped.swap(first, second)
  }

  swapped
}

fn open_game(games: [Game], game_id: Str) -> Game {
  game = games.first_where(it => it.id == game_id) else fail Refusal.out_of_date
  if not game.is_open() { fail Refusal.kicked_off(game.matchup) }
  game
}

fn place_of(slot: Slot, lines: [Line]) -> Int {
  if 1 <= slot.number <= lines.size and lines[slot.number - 1].game_id == slot.game_id {
    return slot.number - 1
  }

  fail Refusal.out_of_date
}

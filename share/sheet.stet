// A player's sheet for one week, and the two things that they can do to it. The server decides with
// these functions, and the page uses them to show a change before the answer comes.
//
// A sheet is a list with a line for each game, and a line's number is its place in the list,
// counting from one. So there's no way to write down a sheet that uses a number twice.
part sheet_proofs

import ./schedule { Game, Matchup, Side }

// `side` is where the player's team plays. It's none if they haven't picked one that's in the game.
pub data Line { game_id: Text, side: Side? = none }

// A game, and the number that the player saw on it.
pub data Slot { game_id: Text, number: Int }
pub data Swap { first: Slot, second: Slot }

pub type Refusal = kicked_off(Matchup) | out_of_date

// Whether each game has exactly one line, and there are no others.
pub fn fits(lines: [Line], games: [Game]) -> Bool {
  // This is spelled out, since `fitted` uses the same two helpers.
  claim result
    == ((every game in games { lines.count(line => line.game_id == game.id) == 1 })
      and every line in lines {
        any game in games { game.id == line.game_id }
      })

  games.all(game => count_for(lines, game.id) == 1)
    and lines.all(line => has_game(games, line.game_id))
}

fn count_for(lines: [Line], game_id: Str) -> Int { lines.count(line => line.game_id == game_id) }
fn has_game(games: [Game], game_id: Str) -> Bool { games.any(game => game.id == game_id) }

// Whether each game that has kicked off has the same pick and the same number in both.
pub fn keeps_locked_lines(before: [Line], after: [Line], games: [Game]) -> Bool {
  claim result
    == every place, line in before { is_open(games, line.game_id) or after.get(place) == line }

  for place, line in before {
    if not is_open(games, line.game_id) and after.get(place) != line { return false }
  }

  true
}

pub fn is_open(games: [Game], game_id: Str) -> Bool {
  claim result == any game in games { game.id == game_id and game.status is :open }

  games.any(game => game.id == game_id and game.is_open())
}

// A sheet with no picks, which numbers these games from one up.
pub fn blank(game_ids: [Text]) -> List<Line> {
  claim result.size == game_ids.size
  claim every place, game_id in game_ids { result[place] == Line { game_id } }

  game_ids.map(game_id => Line { game_id })
}

// Brings lines that were numbered earlier up to date with the week's games. A removed game loses
// its line, and each new one takes the next number.
pub fn fitted(prior: [Line], games: [Game]) -> List<Line> {
  claim fits(result, games)

  // Lines that already fit are left alone, and nobody is given a pick that they didn't make.
  claim if fits(prior, games) { result == prior }
  claim every line in result { line.side is none or prior.has(line) }

  // Each line keeps its pick, and their order owes nothing to the kickoffs.
  claim has_prior_picks(result, prior)
  claim is_in_order(result, prior)

  var lines = List<Line>()
  for done, line in prior {
    invariant has_no_strays(lines, games)
    invariant if fits(prior, games) { lines == prior[..done] }
    invariant has_prior_picks(lines, prior) and is_in_order(lines, prior)
    invariant every kept in lines { place_in(prior, kept.game_id) < done }
    invariant every game in games {
      place_in(prior, game.id) >= done or count_for(lines, game.id) == 1
    }

    prove count_for(prior[..done], line.game_id) < count_for(prior, line.game_id)

    if has_game(games, line.game_id) { add_once(edit lines, line) }
  }

  // Ids sort in the order that their games were added, which no change to a kickoff can alter.
  var added = games.filter(game => lines.all(line => line.game_id != game.id)).map(game => game.id)
  added.sort()
  prove every game_id in added { place_in(prior, game_id) == prior.size }

  for done, game_id in added {
    invariant has_no_strays(lines, games)
    invariant every game in games { count_for(lines, game.id) == 1 or added[done..].has(game.id) }
    invariant if fits(prior, games) { lines == prior }
    invariant has_prior_picks(lines, prior)
    invariant is_in_order(lines, prior) and every line in lines {
      place_in(prior, line.game_id) < prior.size or (done > 0 and line.game_id <= added[done - 1])
    }

    add_once(edit lines, Line { game_id })
  }

  lines
}

pub spec fn has_distinct_ids(games: [Game]) -> Bool {
  every high in 0..games.size {
    every low in 0..high { games[low].id != games[high].id }
  }
}

spec fn has_prior_picks(lines: [Line], prior: [Line]) -> Bool {
  opaque
  every line in lines { line.side == prior.get(place_in(prior, line.game_id))?.side }
}

// The prior lines come first, in the order that they had, and the rest go by their ids.
spec fn is_in_order(lines: [Line], prior: [Line]) -> Bool {
  opaque
  every high in 0..lines.size {
    every low in 0..high { goes_below(prior, lines[low].game_id, lines[high].game_id) }
  }
}

spec fn goes_below(prior: [Line], low_id: Str, high_id: Str) -> Bool {
  (low, high) = (place_in(prior, low_id), place_in(prior, high_id))
  low < high or (low == high and low_id < high_id)
}

// Where a game's line is, or else the end.
spec fn place_in(prior: [Line], game_id: Str) -> Int {
  prior.find_where(line => line.game_id == game_id) else prior.size
}

// Every line is for one of the games, and no two are for the same one.
spec fn has_no_strays(lines: [Line], games: [Game]) -> Bool {
  (every game in games { count_for(lines, game.id) <= 1 })
    and every line in lines { has_game(games, line.game_id) }
}

fn add_once(edit lines: List<Line>, new: Line) {
  if count_for(lines, new.game_id) == 0 { lines.push(new) }
}

// The sheet as others may see it. They can't tell which open game has which number, or its pick.
pub fn revealed(lines: [Line], games: [Game]) -> List<Line?> {
  claim result.size == lines.size
  claim every place, line in lines {
    if is_open(games, line.game_id) { result[place] is none } else { result[place] == line }
  }

  lines.map(line => if is_open(games, line.game_id) { none } else { some(copy line) })
}

// The team is given by name, so a screen from before the game was edited can't pick another one.
pub fn with_pick(lines: [Line], games: [Game], game_id: Str, team: Str) -> List<Line> {
  claim if not is_open(games, game_id) { fails }
  claim if succeeds { keeps_locked_lines(lines, result, games) }
  claim if succeeds and fits(lines, games) { fits(result, games) }

  // The others can't tell that anything has changed.
  claim if succeeds { revealed(result, games) == revealed(lines, games) }

  // No number moves, and no other game's pick changes.
  claim if succeeds {
    every place, line in lines {
      result[place].game_id == line.game_id and (line.game_id == game_id or result[place] == line)
    }
  }

  // A fair pick is accepted, and what's saved is the side of the team that was named.
  claim if is_open(games, game_id) and every game in games {
    game.id != game_id or team == game.matchup.away or team == game.matchup.home
  } {
    succeeds
  }

  claim if succeeds {
    result.size == lines.size and any game in games {
      game.id == game_id and every line in result {
        line.game_id != game_id or is_pick_of(line, game.matchup, team)
      }
    }
  }

  matchup = open_game(games, game_id).matchup
  side = Side.all.first_where(it => matchup.team(it) == team) else fail Refusal.out_of_date
  lines.map(line => if line.game_id == game_id { Line { game_id, side } } else { line })
}

pub spec fn is_pick_of(line: Line, matchup: Matchup, team: Str) -> Bool {
  (line.side is some(:away) and team == matchup.away)
    or (line.side is some(:home) and team == matchup.home)
}

// Makes all of the swaps in turn, or none of them. A drag past several games is a run of swaps.
pub fn with_swaps(lines: [Line], games: [Game], swaps: [Swap]) -> List<Line> {
  claim every swap in swaps {
    if not (is_open(games, swap.first.game_id) and is_open(games, swap.second.game_id)) { fails }
  }

  claim if succeeds { keeps_locked_lines(lines, result, games) }
  claim if succeeds and fits(lines, games) { fits(result, games) }

  // No pick is lost, doubled or changed on the way.
  claim if succeeds { is_permutation(result, lines) }

  // The others can't tell that anything has changed.
  claim if succeeds { revealed(result, games) == revealed(lines, games) }

  // Refusing everything would satisfy all of those, so this says that a fair run is made. One swap
  // from numbers that have since moved refuses it all.
  claim if after_fair_run(lines, games, swaps) is some(expected) {
    succeeds and result == expected
  } else {
    fails
  }

  var swapped: List<Line> = lines
  for done, swap in swaps {
    invariant after_fair_run(swapped, games, swaps[done..]) == after_fair_run(lines, games, swaps)
    invariant swapped.size == lines.size
    invariant every place, line in lines {
      if is_open(games, line.game_id) {
        is_open(games, swapped[place].game_id)
      } else {
        swapped[place] == line
      }
    }

    _ = open_game(games, swap.first.game_id)
    _ = open_game(games, swap.second.game_id)
    (first, second) = (place_of(swap.first, swapped), place_of(swap.second, swapped))
    swapped.swap(first, second)
  }

  swapped
}

// A run is fair if each swap finds both of its games open, and on the numbers that it names.
pub spec fn after_fair_run(lines: [Line], games: [Game], swaps: [Swap]) -> [Line]? {
  swap = swaps.first() else return some(lines)
  if not (is_movable(swap.first, lines, games) and is_movable(swap.second, lines, games)) {
    return none
  }

  (first, second) = (swap.first.number - 1, swap.second.number - 1)
  traded = lines.with_item_at(first, lines[second]).with_item_at(second, lines[first])
  after_fair_run(traded, games, swaps[1..])
}

spec fn is_movable(slot: Slot, lines: [Line], games: [Game]) -> Bool {
  is_open(games, slot.game_id)
    and 1 <= slot.number <= lines.size
    and lines[slot.number - 1].game_id == slot.game_id
}

fn open_game(games: [Game], game_id: Str) -> Game {
  if games.first_where(it => it.id == game_id and it.is_open()) is some(game) { return game }
  locked = games.first_where(it => it.id == game_id) else fail Refusal.out_of_date
  fail Refusal.kicked_off(locked.matchup)
}

fn place_of(slot: Slot, lines: [Line]) -> Int {
  if 1 <= slot.number <= lines.size and lines[slot.number - 1].game_id == slot.game_id {
    return slot.number - 1
  }

  fail Refusal.out_of_date
}

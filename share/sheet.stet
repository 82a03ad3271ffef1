// A player's sheet for one week, and the two things that they can do to it. The server decides with
// these functions, and the page uses them to show a change before the answer comes.
//
// A sheet is a list with a line for each game, and a line's number is its place in the list,
// counting from one. So there's no way to write down a sheet that uses a number twice.
part sheet_proofs

import ./schedule { Game, Matchup, Side }

// `side` is where the player's team plays. It's none if they haven't picked one that's in the game.
pub data Line { game_id: Text, side: Side? = none }

// A game, and the number that the player saw on it.
pub data Slot { game_id: Text, number: Int }
pub data Swap { first: Slot, second: Slot }

pub type Refusal = kicked_off(Matchup) | out_of_date

// Whether each game has exactly one line, and there are no others.
pub fn fits(lines: [Line], games: [Game]) -> Bool {
  // This is spelled out, since `fitted` uses the same two helpers.
  claim result
    == ((every game in games { lines.count(line => line.game_id == game.id) == 1 })
      and every line in lines {
        any game in games { game.id == line.game_id }
      })

  games.all(game => count_for(lines, game.id) == 1)
    and lines.all(line => has_game(games, line.game_id))
}

fn count_for(lines: [Line], game_id: Str) -> Int { lines.count(line => line.game_id == game_id) }
fn has_game(games: [Game], game_id: Str) -> Bool { games.any(game => game.id == game_id) }

// Whether each game that has kicked off has the same pick and the same number in both.
pub fn keeps_locked_lines(before: [Line], after: [Line], games: [Game]) -> Bool {
  claim result
    == every place, line in before { is_open(games, line.game_id) or after.get(place) == line }

  for place, line in before {
    if not is_open(games, line.game_id) and after.get(place) != line { return false }
  }

  true
}

pub fn is_open(games: [Game], game_id: Str) -> Bool {
  claim result == any game in games { game.id == game_id and game.status is :open }

  games.any(game => game.id == game_id and game.is_open())
}

// Brings a saved sheet up to date with the week's games. A removed game loses its line, and each
// new one takes the next number. With no saved lines, it's numbered in the order of `games`.
pub fn fitted(saved: [Line], games: [Game]) -> List<Line> {
  claim fits(result, games)

  // A sheet reads back as it was saved, and nobody is given a pick that they didn't make.
  claim if fits(saved, games) { result == saved }
  claim every line in result { line.side is none or saved.has(line) }

  // A saved sheet keeps its picks, and its order owes nothing to the kickoffs.
  claim has_saved_picks(result, saved)
  claim if not saved.is_empty() { is_in_order(result, saved) }
  claim if saved.is_empty() and has_distinct_ids(games) { is_blank_for(result, games) }

  var lines = List<Line>()
  for done, line in saved {
    invariant has_no_strays(lines, games)
    invariant if fits(saved, games) { lines == saved[..done] }
    invariant has_saved_picks(lines, saved) and is_in_order(lines, saved)
    invariant every kept in lines { saved_place(saved, kept.game_id) < done }
    invariant every game in games {
      saved_place(saved, game.id) >= done or count_for(lines, game.id) == 1
    }

    prove count_for(saved[..done], line.game_id) < count_for(saved, line.game_id)

    if has_game(games, line.game_id) { add_once(edit lines, line) }
  }

  // Ids sort in the order that their games were added, which no change to a kickoff can alter.
  var added = games.filter(game => lines.all(line => line.game_id != game.id)).map(game => game.id)
  if not saved.is_empty() { added.sort() }
  prove every game_id in added { saved_place(saved, game_id) == saved.size }

  for done, game_id in added {
    invariant has_no_strays(lines, games)
    invariant every game in games { count_for(lines, game.id) == 1 or added[done..].has(game.id) }
    invariant if fits(saved, games) { lines == saved }
    invariant has_saved_picks(lines, saved)
    invariant if saved.is_empty() and has_distinct_ids(games) { is_blank_for(lines, games[..done]) }
    invariant if not saved.is_empty() {
      is_in_order(lines, saved) and every line in lines {
        saved_place(saved, line.game_id) < saved.size
          or (done > 0 and line.game_id <= added[done - 1])
      }
    }

    add_once(edit lines, Line { game_id })
  }

  lines
}

pub spec fn has_distinct_ids(games: [Game]) -> Bool {
  every high in 0..games.size {
    every low in 0..high { games[low].id != games[high].id }
  }
}

spec fn is_blank_for(lines: [Line], games: [Game]) -> Bool {
  lines.size == games.size and every place, game in games { lines[place].game_id == game.id }
}

spec fn has_saved_picks(lines: [Line], saved: [Line]) -> Bool {
  opaque
  every line in lines {
    line.side == saved.get(saved_place(saved, line.game_id))?.side
  }
}

// The saved lines come first, in the order that they were saved, and the rest go by their ids.
spec fn is_in_order(lines: [Line], saved: [Line]) -> Bool {
  opaque
  every high in 0..lines.size {
    every low in 0..high { goes_below(saved, lines[low].game_id, lines[high].game_id) }
  }
}

spec fn goes_below(saved: [Line], low_id: Str, high_id: Str) -> Bool {
  (low, high) = (saved_place(saved, low_id), saved_place(saved, high_id))
  low < high or (low == high and low_id < high_id)
}

// Where a game's line is, or else the end.
spec fn saved_place(saved: [Line], game_id: Str) -> Int {
  saved.find_where(line => line.game_id == game_id) else saved.size
}

// Every line is for one of the games, and no two are for the same one.
spec fn has_no_strays(lines: [Line], games: [Game]) -> Bool {
  (every game in games { count_for(lines, game.id) <= 1 })
    and every line in lines { has_game(games, line.game_id) }
}

fn add_once(edit lines: List<Line>, new: Line) {
  if count_for(lines, new.game_id) == 0 { lines.push(new) }
}

// The sheet as others may see it. They can't tell which open game has which number, or its pick.
pub fn revealed(lines: [Line], games: [Game]) -> List<Line?> {
  claim result.size == lines.size
  claim every place, line in lines {
    if is_open(games, line.game_id) { result[place] is none } else { result[place] == line }
  }

  lines.map(line => if is_open(games, line.game_id) { none } else { some(copy line) })
}

// The team is given by name, so a screen from before the game was edited can't pick another one.
pub fn with_pick(lines: [Line], games: [Game], game_id: Str, team: Str) -> List<Line> {
  claim if not is_open(games, game_id) { fails }
  claim if succeeds { keeps_locked_lines(lines, result, games) }
  claim if succeeds and fits(lines, games) { fits(result, games) }

  // The others can't tell that anything has changed.
  claim if succeeds { revealed(result, games) == revealed(lines, games) }

  // No number moves, and no other game's pick changes.
  claim if succeeds {
    every place, line in lines {
      result[place].game_id == line.game_id and (line.game_id == game_id or result[place] == line)
    }
  }

  // A fair pick is accepted, and what's saved is the side of the team that was named.
  claim if is_open(games, game_id) and every game in games {
    game.id != game_id or team == game.matchup.away or team == game.matchup.home
  } {
    succeeds
  }

  claim if succeeds {
    result.size == lines.size and any game in games {
      game.id == game_id and every line in result {
        line.game_id != game_id or is_pick_of(line, game.matchup, team)
      }
    }
  }

  matchup = open_game(games, game_id).matchup
  side = Side.all.first_where(it => matchup.team(it) == team) else fail Refusal.out_of_date
  lines.map(line => if line.game_id == game_id { Line { game_id, side } } else { line })
}

pub spec fn is_pick_of(line: Line, matchup: Matchup, team: Str) -> Bool {
  (line.side is some(:away) and team == matchup.away)
    or (line.side is some(:home) and team == matchup.home)
}

// Makes all of the swaps in turn, or none of them. A drag past several games is a run of swaps.
pub fn with_swaps(lines: [Line], games: [Game], swaps: [Swap]) -> List<Line> {
  claim every swap in swaps {
    if not (is_open(games, swap.first.game_id) and is_open(games, swap.second.game_id)) { fails }
  }

  claim if succeeds { keeps_locked_lines(lines, result, games) }
  claim if succeeds and fits(lines, games) { fits(result, games) }

  // No pick is lost, doubled or changed on the way.
  claim if succeeds { is_permutation(result, lines) }

  // The others can't tell that anything has changed.
  claim if succeeds { revealed(result, games) == revealed(lines, games) }

  // Refusing everything would satisfy all of those, so this says that a fair swap is made.
  claim if swaps is [only]
      and is_movable(only.first, lines, games)
      and is_movable(only.second, lines, games) {
    succeeds
      and result[only.first.number - 1] == lines[only.second.number - 1]
      and result[only.second.number - 1] == lines[only.first.number - 1]
  }

  // So is a fair run of any length. One swap from numbers that have since moved refuses it all.
  claim if after_fair_run(lines, games, swaps) is some(expected) {
    succeeds and result == expected
  } else {
    fails
  }

  var swapped: List<Line> = lines
  for done, swap in swaps {
    invariant after_fair_run(swapped, games, swaps[done..]) == after_fair_run(lines, games, swaps)
    invariant swapped.size == lines.size
    invariant every place, line in lines {
      if is_open(games, line.game_id) {
        is_open(games, swapped[place].game_id)
      } else {
        swapped[place] == line
      }
    }

    _ = open_game(games, swap.first.game_id)
    _ = open_game(games, swap.second.game_id)
    (first, second) = (place_of(swap.first, swapped), place_of(swap.second, swapped))
    swapped.swap(first, second)
  }

  swapped
}

// A run is fair if each swap finds both of its games open, and on the numbers that it names.
pub spec fn after_fair_run(lines: [Line], games: [Game], swaps: [Swap]) -> [Line]? {
  swap = swaps.first() else return some(lines)
  if not (is_movable(swap.first, lines, games) and is_movable(swap.second, lines, games)) {
    return none
  }

  (first, second) = (swap.first.number - 1, swap.second.number - 1)
  traded = lines.with_item_at(first, lines[second]).with_item_at(second, lines[first])
  after_fair_run(traded, games, swaps[1..])
}

spec fn is_movable(slot: Slot, lines: [Line], games: [Game]) -> Bool {
  is_open(games, slot.game_id)
    and 1 <= slot.number <= lines.size
    and lines[slot.number - 1].game_id == slot.game_id
}

fn open_game(games: [Game], game_id: Str) -> Game {
  if games.first_where(it => it.id == game_id and it.is_open()) is some(game) { return game }
  locked = games.first_where(it => it.id == game_id) else fail Refusal.out_of_date
  fail Refusal.kicked_off(locked.matchup)
}

fn place_of(slot: Slot, lines: [Line]) -> Int {
  if 1 <= slot.number <= lines.size and lines[slot.number - 1].game_id == slot.game_id {
    return slot.number - 1
  }

  fail Refusal.out_of_date
}

import ./sheet { game }

// A line of a sheet, and how its game stands. Its number is its place in a list of these.
type Bet { side: Side?, status: Status }

fn games_of(bets: [Bet]) -> List<Game> {
  List.filled_by(bets.size, i => game("{i}", status: bets[i].status))
}

fn shown_of(bets: [Bet]) -> List<Line?> {
  sheet.revealed(
    List.filled_by(bets.size, i => Line { game_id: "{i}", side: bets[i].side }),
    games_of(bets),
  )
}

// Plays out every way that the week could end, with every pick that the player could still make,
// and gives the totals that they might finish on. It doesn't know that any pick is sealed.
fn possible_totals(bets: [Bet]) -> List<Int> {
  var totals = Set.of([0])
  anything: List<Side?> = [some(:away), some(:home), none]
  for place, bet in bets {
    picks: List<Side?> = if bet.status is :open { anything } else { [bet.side] }
    winners: List<Side?> = match bet.status {
      :final(:won(side)) => [some(side)]
      :final(:no_winner) => [none]
      else => anything
    }

    var next = Set<Int>()
    for total in totals {
      for pick in picks {
        for winner in winners {
          next.add(if pick is not none and pick == winner { total + place + 1 } else { total })
        }
      }
    }

    totals = next
  }

  var found = List<Int>()
  for total in totals { found.push(total) }
  found
}

test "points are the least that a player could finish on, and reachable is the most" (
  bets: List<Bet>,
) {
  week = bets[..min(bets.size, 16)]
  (found, totals) = (score(shown_of(week), games_of(week)), possible_totals(week))
  expect totals.min() == found.earned and totals.max() == found.reachable
}

// The home team has won the first two of three games.
fn table_when(last: Status) -> List<Text> {
  games = [
    game("a", status: :final(:won(:home))),
    game("b", status: :final(:won(:home))),
    game("c", status: last),
  ]
  entries = [
    entry("di", [("a", :away), ("c", :home), ("b", :away)]),
    entry("bo", [("a", :home), ("b", :home), ("c", :away)]),
    entry("ann", [("c", :away), ("a", :away), ("b", :home)]),
    entry("cy", [("a", :away), ("b", :away), ("c", :home)]),
  ]

  standings(entries, games, none).map(row => {
    "{row.rank}. {row.entry.name} {row.score.earned}/{row.score.reachable} {row.outlook.name}"
  })
}

fn entry(name: Str, picks: [(Str, Side)]) -> Entry {
  Entry {
    player_id: name,
    name,
    shown: picks.map(((game_id, side)) => some(Line { game_id, side })),
    guess: none,
  }
}

test "level players share a rank, and one who could still draw level isn't out" {
  expect table_when(:playing)
    == ["1. bo 3/6 alive", "1. ann 3/4 alive", "3. cy 0/3 alive", "3. di 0/2 out"]
}

test "everyone who finishes level at the top wins the week" {
  expect table_when(:final(:won(:home)))
    == ["1. ann 3/3 winner", "1. bo 3/3 winner", "1. cy 3/3 winner", "4. di 2/2 out"]
}

test "nobody wins a week in which nobody scored" {
  called_off = [game("a", status: :final(:no_winner))]
  expect standings([entry("ann", [("a", :home)])], called_off, none)[0].outlook is :alive
  expect standings([], called_off, none).is_empty()
}

// These are few, so that players are often level and equally near.
type Near = Int where 42 <= it <= 46
data Player { wins_first: Bool, wins_second: Bool, guess: Near? }
type Ending = no_tiebreaker | not_entered | called_off | total(Near)

fn Player.points(self) -> Int {
  (if @wins_first { 1 } else { 0 }) + (if @wins_second { 2 } else { 0 })
}

// Hands out the places as an organizer would on paper: from the most points down, and among those
// from an exact guess outwards, with no guess last.
fn ranks_by_hand(players: [Player], ending: Ending) -> List<Int> {
  var ranks = List.filled(players.size, 0), placed = 0
  for points in reverse 0..=3 {
    for miss in 0..=5 {
      rank = placed + 1
      for i, player in players {
        is_next = match (ending, player.guess) {
          (:total(total), some(guess)) => guess == total + miss or guess == total - miss
          else => miss == 5
        }

        if player.points() == points and is_next {
          ranks[i] = rank
          placed += 1
        }
      }
    }
  }

  ranks
}

test "ranks and winners are those that an organizer would work out by hand" (
  players: List<Player>,
  ending: Ending,
  is_over: Bool,
) {
  games = [
    game("a", status: :final(:won(:home))),
    game("b", status: :final(:won(:home))),
    game("c", status: if is_over { :final(:no_winner) } else { :playing }),
  ]
  entries = List.filled_by(players.size, i => Entry {
    ..entry("{i}", [
      ("a", if players[i].wins_first { :home } else { :away }),
      ("b", if players[i].wins_second { :home } else { :away }),
      ("c", :home),
    ]),
    guess: players[i].guess.map(it => GamePoints(it)),
  })

  unentered = Tiebreaker {
    week_id: "week",
    game_id: "b",
    matchup: games[1].matchup,
    is_open: false,
    total: none,
  }

  tiebreaker: Tiebreaker? = match ending {
    :no_tiebreaker => none
    :not_entered => unentered
    :called_off => Tiebreaker { ..unentered, total: some(:no_total) }
    :total(points) => Tiebreaker { ..unentered, total: some(:scored(points)) }
  }

  rows = standings(entries, games, tiebreaker)
  (ranks, best) = (ranks_by_hand(players, ending), players.map(it => it.points()).max() else 0)
  leaders = players.count(it => it.points() == best)
  is_waiting = is_over and best > 0 and leaders > 1 and ending is :not_entered
  is_won = is_over and best > 0 and not is_waiting
  for row in rows {
    i = row.entry.name.to_int() else never
    expect row.rank == ranks[i] and row.score.earned == players[i].points()
    expect (row.outlook is :winner) == (is_won and ranks[i] == 1)
    expect (row.outlook is :out) == (is_over and players[i].points() < best)
  }

  found = progress(rows.map(row => row.score), games, tiebreaker)
  expect (found is :waiting_for_total) == is_waiting and (found is :won) == is_won
  expect is_won_on_guesses(rows) == (is_won and ranks.count(it => it == 1) < leaders)
}

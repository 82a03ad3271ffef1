// Points, and the order of a week's table. All of it is worked out from what everyone may see, so
// no total can give a sealed pick away.
part scoring_proofs

import ./schedule { Game, Side, Status }
import ./sheet { Line }
import ./tiebreaker { GamePoints, Tiebreaker, Total }

pub type Verdict = right | wrong | undecided

// A game that kicked off with no pick is lost at once, whoever goes on to win it.
pub fn verdict(side: Side?, status: Status) -> Verdict {
  claim (result is :right) == (side is some(picked) and status == :final(:won(picked)))

  // Nobody is written off on a game that they could still win, or kept hoping on one they can't.
  claim (result is :undecided) == (status is :open or (status is :playing and side is not none))

  match status {
    :open => :undecided
    :playing if side is not none => :undecided
    :final(:won(winner)) if side == winner => :right
    else => :wrong
  }
}

// A line that's none is still sealed.
fn verdict_on(shown: Line?, games: [Game]) -> Verdict {
  claim if shown is none { result is :undecided }

  // A pick is judged by its own game, and earns nothing if there's no such game.
  claim if shown is some(own) {
    if any game in games { game.id == own.game_id } {
      any game in games {
        game.id == own.game_id and result == verdict(own.side, game.status)
      }
    } else {
      result is :wrong
    }
  }

  line = shown else return :undecided
  game = games.first_where(it => it.id == line.game_id) else return :wrong
  verdict(line.side, game.status)
}

pub data Score { earned: Int = 0, reachable: Int = 0 }

pub fn score(shown: [Line?], games: [Game]) -> Score {
  claim result.earned == numbers_that_are(:right, shown, games, shown.size)
  claim result.reachable == result.earned + numbers_that_are(:undecided, shown, games, shown.size)

  // Nobody is told that they can reach less than they have, or more than a perfect week.
  claim 0 <= result.earned <= result.reachable
    and 2 * result.reachable <= shown.size * (shown.size + 1)

  // Once every game has its result, there's nothing left to reach for.
  claim if are_all_final(games) and not shown.has(none) { result.reachable == result.earned }

  var total = Score {}
  for place, line in shown {
    (number, found) = (place + 1, verdict_on(line, games))
    if found is not :wrong { total.reachable += number }
    if found is :right { total.earned += number }
  }

  total
}

// The sum of the numbers from one to `last` whose picks have this verdict.
spec fn numbers_that_are(wanted: Verdict, shown: [Line?], games: [Game], last: Int) -> Int {
  range_list(0, last)
    .sum(place => if verdict_on(shown[place], games) == wanted { place + 1 } else { 0 })
}

spec fn are_all_final(games: [Game]) -> Bool {
  every game in games { game.status is :final(_) }
}

// However the rest of the week is picked and played, nobody loses points, or gets past what they
// were told they could reach. A corrected result or an added game can do either.
pub proof fn reach_is_never_passed(shown: [Line?], games: [Game], later: [Line?], played: [Game]) {
  require later.size == shown.size
  require every place, line in shown { line is none or later[place] == line }

  // They're the same games, in any order, since a reschedule or an early lock changes that.
  require every game in games {
    any twin in played { twin.id == game.id }
  }

  require every twin in played {
    any game in games { game.id == twin.id }
  }

  require every game in games {
    every twin in played {
      twin.id != game.id or match game.status {
        :open => true
        :playing => twin.status is not :open
        :final(_) => twin.status == game.status
      }
    }
  }

  claim score(shown, games).earned <= score(later, played).earned <= score(shown, games).reachable

  prove every place, line in shown {
    verdict_on(line, games) is :undecided
      or verdict_on(later[place], played) == verdict_on(line, games)
  }

  prove every n in 0..=shown.size {
    numbers_that_are(:right, shown, games, n)
      <= numbers_that_are(:right, later, played, n)
      <= numbers_that_are(:right, shown, games, n) + numbers_that_are(:undecided, shown, games, n)
  }
}

// A player's sheet as everyone sees it, from `sheet.revealed`. Their guess is none while it's
// sealed.
pub data Entry { player_id: Text, name: Text, shown: List<Line?>, guess: GamePoints? }

// A player is `out` if they can't reach what the leader has already earned.
pub type Outlook = winner | alive | out

pub data Standing { entry: Entry, score: Score, off_by: Int?, rank: Int, outlook: Outlook }

// Gives the leader first. Among those who share a rank, whoever can reach more comes first.
pub fn standings(entries: [Entry], games: [Game], tiebreaker: Tiebreaker?) -> List<Standing> {
  claim is_permutation(result.map(row => row.entry), entries)
  claim every row in result { row.score == score(row.entry.shown, games) }
  claim every row in result { row.off_by == off_by(row.entry.guess, tiebreaker?.total) }
  claim every row in result { row.rank == 1 + result.count(other => is_ahead(other, row)) }

  // No guess ranks a player above, or even level with, someone who has more points.
  claim every row in result {
    every other in result {
      other.score.earned <= row.score.earned or other.rank < row.rank
    }
  }

  claim every i in 1..result.size { result[i - 1].rank <= result[i].rank }
  claim every row in result {
    (row.outlook is :out) == any other in result { other.score.earned > row.score.reachable }
  }

  // Nobody wins a week before it's over, or while a total could still part its leaders.
  claim every row in result {
    (row.outlook is :winner)
      == (row.rank == 1
        and are_all_final(games)
        and row.score.earned > 0
        and (tiebreaker is none
          or tiebreaker?.total is not none
          or result.count(other => other.score.earned == row.score.earned) == 1))
  }

  scores = entries.map(entry => score(entry.shown, games))
  merits = List.filled_by(entries.size, i => Merit {
    points: scores[i].earned,
    off_by: off_by(entries[i].guess, tiebreaker?.total),
  })

  best = best_of(scores)
  is_won = progress(scores, games, tiebreaker) is :won
  var rows = List.filled_by(entries.size, i => {
    rank = merits.count(other => other.beats(merits[i])) + 1
    Standing {
      entry: entries[i],
      score: scores[i],
      off_by: merits[i].off_by,
      rank,
      outlook: outlook(scores[i], rank, best, is_won),
    }
  })

  prove merits == rows.map(row => Merit { points: row.score.earned, off_by: row.off_by })
  spec unsorted = rows
  rows.sort_by(row => (row.rank, -row.score.reachable, row.entry.name[..]))
  proof holds_in_any_order(unsorted, rows, scores, is_won)
  rows
}

// More points come first, and then the nearer guess. Any guess beats none.
spec fn is_ahead(one: Standing, other: Standing) -> Bool {
  if one.score.earned != other.score.earned { return one.score.earned > other.score.earned }
  match (one.off_by, other.off_by) {
    (some(near), some(far)) => near < far
    (some(_), none) => true
    (none, _) => false
  }
}

fn off_by(guess: GamePoints?, total: Total?) -> Int? {
  claim if guess is some(guessed) and total is some(:scored(points)) {
    result == max(guessed, points) - min(guessed, points)
  } else {
    result is none
  }

  :scored(points) = try total else return none
  ((try guess) - points).abs()
}

// What a player is ranked by.
data Merit { points: Int, off_by: Int? }

fn Merit.beats(self, other: Merit) -> Bool {
  if @points != other.points { return @points > other.points }
  own = @off_by else return false
  theirs = other.off_by else return true
  own < theirs
}

// Players who are level share a rank, and the next is skipped, as in 1, 1, 3.
pub fn rank_among(all_points: [Int], points: Int) -> Int { all_points.count(it => it > points) + 1 }

fn outlook(own: Score, rank: Int, best: Int, is_won: Bool) -> Outlook {
  if own.reachable < best { :out } else if is_won and rank == 1 { :winner } else { :alive }
}

fn best_of(scores: [Score]) -> Int { scores.map(it => it.earned).max() else 0 }

// A week is `not_won` while it lacks a result, and for good if nobody scored.
pub type Progress = not_won | waiting_for_total | won

pub fn progress(scores: [Score], games: [Game], tiebreaker: Tiebreaker?) -> Progress {
  best = best_of(scores)
  if not (games.all(game => game.status is :final(_)) and best > 0) { return :not_won }
  needs_total = tiebreaker is not none and tiebreaker?.total is none
  if needs_total and scores.count(it => it.earned == best) > 1 { :waiting_for_total } else { :won }
}

// Whether the week is won, and the guesses left out any of those who have the most points.
pub fn is_won_on_guesses(rows: [Standing]) -> Bool {
  winner = rows.first_where(row => row.outlook is :winner) else return false
  rows.any(row => row.score.earned == winner.score.earned and row.outlook is not :winner)
}

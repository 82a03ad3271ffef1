// Points, and the order of a week's table. All of it is worked out from what everyone may see, so
// no total can give a sealed pick away.
import ./schedule { Game, Side, Status }
import ./sheet { Line }

pub type Verdict = right | wrong | undecided

// A game that kicked off with no pick is lost at once, whoever goes on to win it.
pub fn verdict(side: Side?, status: Status) -> Verdict {
  claim (result is :right) == (side is some(picked) and status == :final(:won(picked)))

  // Nobody is written off on a game that they could still win.
  claim if status is :open or (status is :playing and side is not none) { result is not :wrong }

  match status {
    :open => :undecided
    :playing if side is not none => :undecided
    :final(:won(winner)) if side == winner => :right
    else => :wrong
  }
}

// A line that's none is still sealed.
fn verdict_on(shown: Line?, games: [Game]) -> Verdict {
  line = shown else return :undecided
  game = games.first_where(it => it.id == line.game_id) else return :wrong
  verdict(line.side, game.status)
}

pub data Score { earned: Int = 0, reachable: Int = 0 }

pub fn score(shown: [Line?], games: [Game]) -> Score {
  claim result.earned == numbers_that_are(:right, shown, games, shown.size)
  claim result.reachable == result.earned + numbers_that_are(:undecided, shown, games, shown.size)

  // Nobody is told that they can reach less than they have, or more than a perfect week.
  claim 0 <= result.earned <= result.reachable
    and 2 * result.reachable <= shown.size * (shown.size + 1)

  var total = Score {}
  for place, line in shown {
    (number, found) = (place + 1, verdict_on(line, games))
    if found is not :wrong { total.reachable += number }
    if found is :right { total.earned += number }
  }

  total
}

// The sum of the numbers from one to `last` whose picks have this verdict.
spec fn numbers_that_are(wanted: Verdict, shown: [Line?], games: [Game], last: Int) -> Int {
  range_list(0, last)
    .sum(place => if verdict_on(shown[place], games) == wanted { place + 1 } else { 0 })
}

// A player's sheet as everyone sees it, from `sheet.revealed`.
pub data Entry { player_id: Text, name: Text, shown: List<Line?> }

// A player is `out` if they can't reach what the leader has already earned.
pub type Outlook = winner | alive | out

pub data Standing { entry: Entry, score: Score, rank: Int, outlook: Outlook }

// Gives the leader first. Among those who are level, whoever can reach more comes first.
pub fn standings(entries: [Entry], games: [Game]) -> List<Standing> {
  scores = entries.map(entry => score(entry.shown, games))
  all_points = scores.map(it => it.earned)
  is_over = games.all(game => game.status is :final(_))
  var rows = List.filled_by(entries.size, i => Standing {
    entry: entries[i],
    score: scores[i],
    rank: rank_among(all_points, scores[i].earned),
    outlook: outlook(scores[i], best: all_points.max() else 0, is_over),
  })

  rows.sort_by(row => (row.rank, -row.score.reachable, row.entry.name[..]))
  rows
}

// Players who are level share a rank, and the next is skipped, as in 1, 1, 3.
pub fn rank_among(all_points: [Int], points: Int) -> Int { all_points.count(it => it > points) + 1 }

fn outlook(own: Score, best: Int, is_over: Bool) -> Outlook {
  if own.reachable < best { :out } else if is_over and best > 0 { :winner } else { :alive }
}

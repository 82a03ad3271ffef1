// A player's own sheet.
import calls { CallError }
import server/backend { Now, Tx, User }
import server/private_rows { Private }
import ../share/clubs
import ../share/schedule { Game, Matchup, Week }
import ../share/scoring
import ../share/sheet { Line, Refusal, Swap }
import ../share/tiebreaker { GamePoints, Tiebreaker }
import ./access
import ./state { SavedGuess, SavedSheet, State }

// `lines` fits `games`, whose statuses are those at `as_of` by the server's clock.
pub data OwnSheet {
  week: Week,
  games: List<Game>,
  lines: List<Line>,
  tiebreaker: Tiebreaker?,
  guess: GamePoints?,
  as_of: Moment,
}

export query mine(user: User, db: State, now: Now, week_id: Text) -> OwnSheet {
  claim succeeds == (db.weeks.row(week_id) is not none)
  claim if succeeds { result.lines == sheet_of(user, db, week_id, now) }
  claim if succeeds {
    result.games == db.schedule(week_id, now) and result.as_of == now
  }

  claim if succeeds {
    every line in result.lines { db.is_as_chosen(week_id, user.id, line) }
  }

  claim if succeeds {
    result.tiebreaker == db.tiebreaker(week_id, now)
      and result.guess == guess_of(user, db, week_id, now)
  }

  week = access.week(db, week_id)
  (games, tiebreaker) = (db.schedule(week_id, now), db.tiebreaker(week_id, now))
  saved = access.own_sheet(db, user, week_id)
  OwnSheet {
    week,
    lines: db.lines_shown(week_id, saved, games),
    games,
    guess: saved.guess_for(tiebreaker),
    tiebreaker,
    as_of: now,
  }
}

pub type Stage = no_games | to_pick(Int) | all_picked | playing | final
pub data WeekSummary { week: Week, begins: Moment?, stage: Stage, points: Int, needs_guess: Bool }

export query summaries(user: User, db: State, now: Now) -> List<WeekSummary> {
  access.weeks(db).map(week => {
    games = db.schedule(week.id, now)
    saved = access.own_sheet(db, user, week.id)
    lines = db.lines_shown(week.id, saved, games)
    tiebreaker = db.tiebreaker(week.id, now)
    WeekSummary {
      week,
      begins: games.first()?.matchup.kickoff,
      stage: stage_of(lines, games),
      points: scoring.score(sheet.revealed(lines, games), games).earned,
      needs_guess: tiebreaker?.is_open == true and saved.guess_for(tiebreaker) is none,
    }
  })
}

fn stage_of(lines: [Line], games: [Game]) -> Stage {
  if games.is_empty() { return :no_games }
  unpicked = lines.count(line => line.side is none and sheet.is_open(games, line.game_id))
  if unpicked > 0 { return :to_pick(unpicked) }
  if games.any(game => game.is_open()) { return :all_picked }
  if games.any(game => game.status is :playing) { :playing } else { :final }
}

export mutation pick(
  user: User,
  edit db: State,
  edit tx: Tx,
  week_id: Text,
  game_id: Text,
  team: Text,
) {
  // It's accepted exactly when that team plays in that game, and it hasn't kicked off.
  spec saved = old db.games.row((week_id, game_id))
  claim succeeds
    == (old db.weeks.row(week_id) is not none
      and saved is some(game)
      and not game.has_kicked_off(tx.now)
      and (team == game.matchup.away or team == game.matchup.home))

  // The player then reads it back as a pick of that team, and all else as it was.
  claim if succeeds and saved is some(game) {
    was = sheet_of(user, old db, week_id, tx.now)
    now = sheet_of(user, db, week_id, tx.now)
    now.size == was.size and every place, line in was {
      if line.game_id == game_id {
        now[place].game_id == game_id and sheet.is_pick_of(now[place], game.matchup, team)
      } else {
        now[place] == line
      }
    }
  }

  // That team is what they've chosen from then on. Their other choices stay, even those that don't
  // count just now.
  claim if succeeds {
    every game in (old db).schedule(week_id, tx.now) {
      db.team_chosen(week_id, user.id, game.id)
        == if game.id == game_id {
          some(clubs.team_named(team))
        } else {
          (old db).team_chosen(week_id, user.id, game.id)
        }
    }
  }

  claim access.own_sheet(db, user, week_id).guess == access.own_sheet(old db, user, week_id).guess

  _ = access.week(db, week_id)
  change_sheet(user, edit db, tx, week_id, :pick(game_id, team))
}

export mutation swap(user: User, edit db: State, edit tx: Tx, week_id: Text, swaps: List<Swap>) {
  // It's accepted exactly when the run is fair, and the player then reads back all of its swaps.
  spec expected = sheet.after_fair_run(
    sheet_of(user, old db, week_id, old tx.now),
    (old db).schedule(week_id, old tx.now),
    swaps,
  )
  claim succeeds == (old db.weeks.row(week_id) is not none and expected is not none)
  claim if succeeds {
    expected == some(sheet_of(user, db, week_id, tx.now))
  } else {
    identical(db, old db)
  }

  // It keeps each choice, even one that doesn't count just now.
  claim every game in (old db).schedule(week_id, tx.now) {
    db.team_chosen(week_id, user.id, game.id) == (old db).team_chosen(week_id, user.id, game.id)
  }

  claim access.own_sheet(db, user, week_id).guess == access.own_sheet(old db, user, week_id).guess

  _ = access.week(db, week_id)
  if swaps.is_empty() { return }
  change_sheet(user, edit db, tx, week_id, :swaps(swaps))
}

// `game_id` is the tiebreaker that was on the player's screen, and `shown` is its matchup there.
// Pages that are already open send these by name.
export mutation guess(
  user: User,
  edit db: State,
  edit tx: Tx,
  week_id: Text,
  game_id: Text,
  shown: Matchup,
  points: GamePoints,
) {
  // It's accepted exactly when that game is the tiebreaker, is between those teams, and hasn't
  // kicked off.
  claim succeeds
    == ((old db.weeks.row(week_id))?.tiebreaker_id == game_id
      and old db.games.row((week_id, game_id)) is some(game)
      and not game.has_kicked_off(tx.now)
      and game.matchup.is_between(shown.away, shown.home))

  // The player then reads it back, and their picks and numbers as they were.
  claim if succeeds {
    guess_of(user, db, week_id, tx.now) == points
      and sheet_of(user, db, week_id, tx.now) == sheet_of(user, old db, week_id, tx.now)
  }

  // It keeps each choice, even one that doesn't count just now.
  claim every game in (old db).schedule(week_id, tx.now) {
    db.team_chosen(week_id, user.id, game.id) == (old db).team_chosen(week_id, user.id, game.id)
  }

  _ = access.week(db, week_id)
  out_of_date = explained(:out_of_date, "that guess wasn't saved")
  tiebreaker = db.tiebreaker(week_id, tx.now) else fail out_of_date
  matchup = tiebreaker.matchup
  if tiebreaker.game_id != game_id or not matchup.is_between(shown.away, shown.home) {
    fail out_of_date
  }

  if not tiebreaker.is_open {
    fail explained(:kicked_off(matchup), "that guess wasn't saved")
  }

  made = SavedGuess { game_id, teams: (matchup.away, matchup.home), points }
  change_sheet(user, edit db, tx, week_id, :guess(made))
}

type Change = pick(game_id: Str, team: Str) | swaps([Swap]) | guess(SavedGuess)

// Makes the change to the sheet as it's now shown, and saves all of that sheet's numbers with it.
fn change_sheet(user: User, edit db: State, tx: Tx, week_id: Str, change: Change) {
  // Only a pick changes a choice, and then just its own. The rest stay, even those that don't count
  // just now.
  claim every game in (old db).schedule(week_id, tx.now) {
    (change is :pick(game_id, _) and game_id == game.id)
      or access.own_sheet(db, user, week_id).pick_in(game.id)
        == access.own_sheet(old db, user, week_id).pick_in(game.id)
  }

  games = db.schedule(week_id, tx.now)
  saved = access.own_sheet(db, user, week_id)
  shown = db.lines_shown(week_id, saved, games)
  lines = match change {
    :pick(game_id, team) => sheet.with_pick(shown, games, game_id, team) catch refusal {
      fail explained(refusal, "that pick wasn't saved")
    }
    :swaps(swaps) => sheet.with_swaps(shown, games, swaps) catch refusal {
      fail explained(refusal, "none of your numbers were changed")
    }
    :guess(_) => shown
  }

  prove every game in games {
    any line in lines { line.game_id == game.id }
  }

  numbered = saved.numbered_as(lines)
  prove every game in games {
    any line in numbered.lines { line.game_id == game.id }
  }

  changed = match change {
    :pick(game_id, team) => numbered.with_pick(game_id, team)
    :swaps(_) => numbered
    :guess(made) => SavedSheet { ..numbered, guess: made }
  }

  prove if db.lines_as_left(week_id, changed) returns reread { reread == lines }
  save(user, edit db, tx, week_id, changed)
}

fn save(user: User, edit db: State, tx: Tx, week_id: Str, saved: SavedSheet) {
  require user.id == tx.user_id  // That's always so, but the rules' proofs have to be told.
  claim access.own_sheet(db, user, week_id) == saved
  claim if (old db).lines_as_left(week_id, saved) returns lines
      and sheet.fits(lines, (old db).schedule(week_id, tx.now)) {
    sheet_of(user, db, week_id, tx.now) == lines
  }

  db.sheets.put((week_id, user.id), Private(user.id, saved))
  prove db.schedule(week_id, tx.now) == (old db).schedule(week_id, tx.now)
}

fn explained(refusal: Refusal, effect: Str) -> CallError {
  calls.invalid(match refusal {
    :kicked_off(matchup) => "{matchup.title()} has kicked off, so {effect}."
    :out_of_date => "Your sheet has changed since you saw it, so {effect}. Check it and try again."
  })
}

// ## For the claims

spec fn guess_of(user: User, db: State, week_id: Str, now: Moment) -> GamePoints? {
  access.own_sheet(db, user, week_id).guess_for(db.tiebreaker(week_id, now))
}

// A player's sheet as they'd be shown it.
spec fn sheet_of(user: User, db: State, week_id: Str, now: Moment) -> [Line] {
  db.lines_shown(week_id, access.own_sheet(db, user, week_id), db.schedule(week_id, now))
}

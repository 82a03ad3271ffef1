// What an organizer does to a week's games.
import calls { Edit, Seen }
import server/backend { Staff, Tx, User, Now }
import ../share/clubs
import ../share/schedule { Game, Matchup, Outcome }
import ./access
import ./state { SavedGame, State, keeps_guesses }

export mutation add(
  _: Staff,
  edit db: State,
  edit tx: Tx,
  week_id: Text,
  matchup: Matchup,
) -> Text {
  _ = access.week(db, week_id)
  check_matchup(matchup, others: db.schedule(week_id, tx.now), tx.now)
  id = tx.new_id()
  db.hold_numbers(week_id, tx.now)
  db.games.insert((week_id, id), SavedGame { matchup })
  id
}

// `was_warned` says that the organizer's screen told them that guesses would be dropped. Whether
// it's needed never depends on whether there are any, which they mustn't learn.
export mutation change(
  _: Staff,
  edit db: State,
  edit tx: Tx,
  week_id: Text,
  id: Text,
  edited: Edit<Matchup>,
  was_warned: Bool = false,
) -> Matchup {
  claim if succeeds and not was_warned { keeps_guesses(old db, db, tx.now) }

  game = access.game(db, week_id, id)
  if game.status(tx.now) is not :open {
    fail calls.invalid("{game.matchup.title()} has kicked off, so it can't be edited.")
  }

  matchup = edited.over(game.matchup)
  check_matchup(matchup, others: db.schedule(week_id, tx.now).filter(it => it.id != id), tx.now)
  if is_tiebreaker(db, week_id, id)
      and not game.matchup.is_between(matchup.away, matchup.home)
      and not was_warned {
    fail calls.invalid(
      "{game.matchup.title()} is now the tiebreaker, so changing its teams would drop any guesses. It wasn't changed."
    )
  }

  db.hold_numbers(week_id, tx.now)
  db.games.put((week_id, id), SavedGame { ..game, matchup })
  matchup
}

export mutation remove(
  _: Staff,
  edit db: State,
  edit tx: Tx,
  seen: Seen<Game>,
  was_warned: Bool = false,
) {
  claim if succeeds and not was_warned { keeps_guesses(old db, db, tx.now) }

  game = as_seen(db, seen, tx.now)
  if db.has_begun(game.week_id, tx.now) {
    fail calls.invalid(
      "This week has begun, so removing a game would change locked numbers. Lock the game and give it the result “No winner” instead."
    )
  }

  drops_guesses = is_tiebreaker(db, game.week_id, game.id)
  if drops_guesses and not was_warned {
    fail calls.invalid(
      "{game.matchup.title()} is now the tiebreaker, so removing it would drop any guesses. It wasn't removed."
    )
  }

  db.hold_numbers(game.week_id, tx.now)
  db.games.remove((game.week_id, game.id))
  if drops_guesses {
    _ = db.weeks.update(game.week_id, week => { week.tiebreaker_id = none })
  }
}

// For a game that has started before the time that was entered.
export mutation lock_now(_: Staff, edit db: State, edit tx: Tx, seen: Seen<Game>) {
  claim if succeeds {
    db.games.row((seen.value.week_id, seen.value.id)) is some(saved)
      and every time: Moment { saved.status(time) is not :open }
  }

  game = as_seen(db, seen, tx.now)
  db.hold_numbers(game.week_id, tx.now)
  _ = db.games.update((game.week_id, game.id), saved => {
    if game.is_open() { saved.matchup.kickoff = tx.now }
    saved.is_locked = true
  })
}

// Passing none takes back a result that was entered too soon.
export mutation set_outcome(
  _: Staff,
  edit db: State,
  edit tx: Tx,
  seen: Seen<Game>,
  outcome: Outcome?,
) {
  // The game then reads as the organizer entered it, whatever the clock says.
  claim if succeeds {
    db.games.row((seen.value.week_id, seen.value.id)) is some(saved) and every time: Moment {
      saved.status(time) == if outcome is some(entered) { :final(entered) } else { :playing }
    }
  }

  game = as_seen(db, seen, tx.now)
  if game.is_open() {
    fail calls.invalid("{game.matchup.title()} hasn't kicked off, so it can't have a result yet.")
  }

  _ = db.games.update((game.week_id, game.id), saved => {
    saved.outcome = outcome
    saved.is_locked = true
  })
}

// Returns the saved game, provided that it's still what the organizer was looking at.
pub fn as_seen(db: State, seen: Seen<Game>, now: Moment) -> Game {
  Game { week_id, id, .. } = seen.value
  game = access.game(db, week_id, id).as_of(week_id, id, now)
  seen.check_unchanged(game)
  game
}

fn is_tiebreaker(db: State, week_id: Str, id: Str) -> Bool {
  db.weeks.get(week_id)?.tiebreaker_id == id
}

fn check_matchup(matchup: Matchup, others: [Game], now: Moment) {
  if clubs.team_named(matchup.away) == clubs.team_named(matchup.home) {
    fail calls.invalid("A team can't play itself.", field: "home")
  }

  // A slip in the date would otherwise lock the game for good, and show everyone's picks.
  if matchup.kickoff <= now {
    fail calls.invalid(
      "That time has passed. Choose a kickoff that's still to come.",
      field: "kickoff",
    )
  }

  if others.any(
    other => plays_in(matchup.away, other.matchup) and plays_in(matchup.home, other.matchup)
  ) {
    fail calls.invalid("Those two teams already play each other this week.")
  }
}

fn plays_in(team: Str, matchup: Matchup) -> Bool { matchup.side_of(team) is not none }

// What an organizer does to a week's tiebreaker.
import calls { Seen }
import server/backend { Staff, Tx }
import ../share/schedule { Game }
import ../share/tiebreaker { Tiebreaker, Total }
import ./games
import ./state { State }

const changed = "The tiebreaker has changed since you saw it. Check it and try again."

// `replacing` is the id of the game that the organizer saw as the tiebreaker, if any. So a screen
// that gave no warning can't drop anyone's guess. `agreed_final` says that they were told that the
// choice can't be undone.
export mutation choose(
  _: Staff,
  edit db: State,
  edit tx: Tx,
  seen: Seen<Game>,
  replacing: Text?,
  agreed_final: Bool = false,
) {
  claim if succeeds and (old db).has_begun(seen.value.week_id, tx.now) { agreed_final }
  claim if succeeds and replacing is none {
    (old db).tiebreaker(seen.value.week_id, tx.now) is none
  }

  claim if succeeds {
    db.weeks.row(seen.value.week_id)?.tiebreaker_id == seen.value.id
  }

  game = games.as_seen(db, seen, tx.now)
  if not game.is_open() {
    fail calls.invalid("{game.matchup.title()} has kicked off, so it can't be the tiebreaker.")
  }

  week = db.weeks.get(game.week_id) else panic("every game belongs to a week")
  if week.tiebreaker_id != replacing { fail calls.invalid(changed) }
  if replacing is not none { check_not_begun(db, game.week_id, tx.now) }
  if db.has_begun(game.week_id, tx.now) and not agreed_final {
    fail calls.invalid(
      "This week has begun, so choosing a tiebreaker is now final. None was chosen. Choose again if you're sure."
    )
  }

  _ = db.weeks.update(game.week_id, saved => { saved.tiebreaker_id = game.id })
}

export mutation clear(_: Staff, edit db: State, edit tx: Tx, seen: Seen<Tiebreaker>) {
  claim if succeeds { db.tiebreaker(seen.value.week_id, tx.now) is none }

  week_id = as_seen(db, seen, tx.now).week_id
  check_not_begun(db, week_id, tx.now)
  _ = db.weeks.update(week_id, saved => { saved.tiebreaker_id = none })
}

// Passing none takes the total back.
export mutation set_total(
  _: Staff,
  edit db: State,
  edit tx: Tx,
  seen: Seen<Tiebreaker>,
  total: Total?,
) {
  // It then reads as the organizer entered it, and its game is locked, whatever the clock says.
  claim if succeeds {
    every time: Moment {
      db.tiebreaker(seen.value.week_id, time) is some(saved)
        and saved.total == total
        and not saved.is_open
    }
  }

  // No game's result changes.
  claim every key: (Text, Text) {
    db.games.row(key)?.outcome == (old db.games.row(key))?.outcome
  }

  tiebreaker = as_seen(db, seen, tx.now)
  if tiebreaker.is_open {
    fail calls.invalid(
      "{tiebreaker.matchup.title()} hasn't kicked off, so it can't have a total yet."
    )
  }

  _ = db.games.update((tiebreaker.week_id, tiebreaker.game_id), saved => {
    saved.total = total
    saved.is_locked = true
  })
}

// Returns the saved tiebreaker, provided that it's still what the organizer was looking at.
fn as_seen(db: State, seen: Seen<Tiebreaker>, now: Moment) -> Tiebreaker {
  tiebreaker = db.tiebreaker(seen.value.week_id, now) else fail calls.invalid(changed)
  seen.check_unchanged(tiebreaker)
  tiebreaker
}

fn check_not_begun(db: State, week_id: Str, now: Moment) {
  if db.has_begun(week_id, now) {
    fail calls.invalid("This week has begun, so its tiebreaker can't be moved or cleared.")
  }
}

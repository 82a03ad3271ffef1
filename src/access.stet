// Who may see what. Sheets are private, so queries and mutations only get them from here. The
// schedule is open to everyone who is signed in, and is often read straight from the store.
part access_proofs

import calls
import server/backend { Staff, User }
import ../share/schedule { Game, Week }
import ../share/scoring { Entry }
import ../share/sheet
import ../share/tiebreaker { Tiebreaker }
import ./account
import ./state { SavedGame, SavedSheet, State }

// ## The schedule
// These put the weeks in order, and refuse a week or a game that's gone.

// Each season's weeks go by their first kickoffs, and those with no games yet come last.
pub fn weeks(db: State) -> List<Week> {
  added = db.weeks.all().map(row => Week { id: row.key(), name: row.value().name })
  added.sorted_by(it => {
    begins = db.games.all().under(it.id).map(row => row.value().matchup.kickoff).min()
    (it.name.season, begins is none, begins else Moment.epoch())
  })
}

pub fn week(db: State, id: Str) -> Week {
  saved =
    db.weeks.get(id) else fail calls.not_found("There's no such week. It may have been deleted.")
  Week { id, name: saved.name }
}

pub fn game(db: State, week_id: Str, id: Str) -> SavedGame {
  db.games.get((week_id, id)) else fail calls.not_found("That game has been removed.")
}

// ## Sheets

// A player sees all of their own sheet, through `State.lines_shown`.
pub fn own_sheet(db: State, user: User, week_id: Str) -> SavedSheet {
  state.unsealed(db.sheets.get((week_id, user.id)), user.id)
}

// An organizer sees whether a pick has been made, and nothing else about it. That includes a pick
// whose team is out of the game, or they could take a team out to see who had picked it.
pub fn has_picked(_: Staff, db: State, week_id: Str, player_id: Str, game_id: Str) -> Bool {
  state.unsealed(db.sheets.get((week_id, player_id)), player_id).pick_in(game_id) is not none
}

// Everyone sees each sheet's lines for the games that have kicked off, and its guess once the
// tiebreaker has. It's the same for every role.
pub fn entries(db: State, week_id: Str, now: Moment) -> List<Entry> {
  // A line is only ever shown once its saved game has kicked off.
  claim every entry in result {
    every shown in entry.shown {
      if shown is some(line) {
        db.games.row((week_id, line.game_id)) is some(game) and game.has_kicked_off(now)
      }
    }
  }

  // A guess is shown from the tiebreaker's kickoff, as its player sees it, and never before.
  claim every entry in result {
    if db.tiebreaker(week_id, now) is some(tiebreaker) and not tiebreaker.is_open {
      every player: User {
        player.id != entry.player_id
          or entry.guess == own_sheet(db, player, week_id).guess_for(tiebreaker)
      }
    } else {
      entry.guess is none
    }
  }

  // Nobody is shown as picking a team that they didn't choose.
  claim every entry in result {
    every shown in entry.shown {
      if shown is some(line) { db.is_as_chosen(week_id, entry.player_id, line) }
    }
  }

  // Nobody with a sheet is left out, and each entry is what's revealed of its player's own view.
  claim every player_id: Text {
    (db.sheets.row((week_id, player_id)) is not none)
      == any entry in result { entry.player_id == player_id }
  }

  claim every entry in result {
    every player: User {
      if player.id == entry.player_id
          and db.schedule(week_id, now) returns week
          and db.lines_shown(week_id, own_sheet(db, player, week_id), week) returns own {
        entry.shown == sheet.revealed(own, week)
      }
    }
  }

  // There's nothing else in an entry, and their order gives nothing away.
  claim db.schedule(week_id, now) returns _
  claim every entry in result {
    (week, tiebreaker) = (db.schedule(week_id, now), db.tiebreaker(week_id, now))
    entry_of(db, week_id, entry.player_id, week, tiebreaker) returns _
      and entry == entry_of(db, week_id, entry.player_id, week, tiebreaker)
  }

  claim every i in 1..result.size { result[i - 1].player_id < result[i].player_id }

  (games, tiebreaker) = (db.schedule(week_id, now), db.tiebreaker(week_id, now))
  db.sheets.keys_in(:under(week_id)).map(key => entry_of(db, week_id, key.1, games, tiebreaker))
}

fn entry_of(db: State, week_id: Str, player_id: Str, games: [Game], tiebreaker: Tiebreaker?) -> Entry {
  claim every shown in result.shown {
    if shown is some(line) and db.games.row((week_id, line.game_id)) is not none {
      db.is_as_chosen(week_id, player_id, line)
    }
  }

  saved = state.unsealed(db.sheets.get((week_id, player_id)), player_id)
  Entry {
    player_id,
    name: account.name_of(db, player_id),
    shown: sheet.revealed(db.lines_shown(week_id, saved, games), games),
    guess: if tiebreaker?.is_open == false { saved.guess_for(tiebreaker) } else { none },
  }
}

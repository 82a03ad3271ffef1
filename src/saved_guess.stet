// A guess is saved with its game and that game's teams. Whether it counts is worked out at each
// read, so a change to the tiebreaker never touches a sheet, or depends on one.
part of state

pub data SavedGuess { game_id: Text, teams: (Text, Text), points: GamePoints }

// The sheet's guess, if it counts for this tiebreaker.
pub fn SavedSheet.guess_for(self, tiebreaker: Tiebreaker?) -> GamePoints? {
  // It counts exactly when it's for that game, between those two teams.
  claim if @guess is some(made)
      and tiebreaker is some(game)
      and made.game_id == game.game_id
      and game.matchup.is_between(made.teams.0, made.teams.1) {
    result == made.points
  } else {
    result is none
  }

  (guess, matchup) = (try @guess, try tiebreaker?.matchup)
  (one, other) = guess.teams
  if tiebreaker?.game_id == guess.game_id and matchup.is_between(one, other) {
    guess.points
  } else {
    none
  }
}

// Once a tiebreaker has kicked off, nothing that `guess_for` goes by can change. So nobody's guess
// is altered, dropped or brought back, whether it's a sheet, a game or the week that's saved.
spec fn keeps_locked_guesses(before: State, after: State, now: Moment) -> Bool {
  every key: (Text, Text) {
    if before.weeks.row(key.0)?.tiebreaker_id is some(id)
        and before.games.row((key.0, id)) is some(was)
        and was.has_kicked_off(now) {
      after.weeks.row(key.0)?.tiebreaker_id == id
        and after.games.row((key.0, id))?.matchup == was.matchup
        and unsealed(after.sheets.row(key), key.1).guess
          == unsealed(before.sheets.row(key), key.1).guess
    }
  }
}

// Every guess, whoever made it, counts afterwards just as it did before.
pub spec fn keeps_guesses(before: State, after: State, now: Moment) -> Bool {
  every key: (Text, Text) {
    unsealed(after.sheets.row(key), key.1).guess_for(after.tiebreaker(key.0, now))
      == unsealed(before.sheets.row(key), key.1).guess_for(before.tiebreaker(key.0, now))
  }
}

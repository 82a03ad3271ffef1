// A guess is saved with its game and that game's teams. Whether it counts is worked out at each
// read, so a change to the tiebreaker never touches a sheet, or depends on one.
part of state

pub data SavedGuess { game_id: Text, teams: (Text, Text), points: GamePoints }

// The sheet's guess, if it counts for this tiebreaker.
pub fn SavedSheet.guess_for(self, current: Tiebreaker?) -> GamePoints? {
  (guess, decider) = (try @guess, try current)
  (one, other) = guess.teams
  if guess.game_id == decider.game_id and decider.matchup.is_between(one, other) {
    guess.points
  } else {
    none
  }
}

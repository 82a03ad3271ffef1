// A week's tiebreaker, as both the server and the page know it.
import ./schedule { Matchup }

// Both teams' points added together.
pub type GamePoints = Int where 0 <= it <= 200, "Enter a whole number from 0 to 200."

pub fn read_points(typed: Str) -> GamePoints? { GamePoints.of(try typed.trim().to_int()) }

// A game that's called off has no total, but one that's tied does.
pub type Total = scored(GamePoints) | no_total

// This leaves out the game's result, which is entered separately.
pub data Tiebreaker { week_id: Text, game_id: Text, matchup: Matchup, is_open: Bool, total: Total? }

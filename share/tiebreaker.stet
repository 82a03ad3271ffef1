// A week's tiebreaker, as both the server and the page know it.
import ./schedule { Matchup }

// This leaves out the game's result, which is entered separately.
pub data Tiebreaker { week_id: Text, game_id: Text, matchup: Matchup, is_open: Bool }

// A week's tiebreaker, as both the server and the page know it.
import json
import ./schedule { Matchup }

// Both teams' points added together.
pub type GamePoints = Int where 0 <= it <= 200, "Enter a whole number from 0 to 200."

pub fn read_points(typed: Str) -> GamePoints? { GamePoints.of(try typed.trim().to_int()) }

// What to say under a field for points. A blank one isn't a mistake.
pub fn mistake_in(typed: Str) -> Text? {
  if typed.is_blank() or read_points(typed) is not none { none } else { points_needed }
}

// A `where` can't name a constant, so the build gets the type's message by breaking its rule.
const points_needed: Text = refusal_of("-1")

fn refusal_of(encoded: Str) -> Text {
  _ = json.decode<GamePoints>(encoded) catch refusal { return refusal.reason }
  panic("those are valid points")
}

// A game that's called off has no total, but one that's tied does.
pub type Total = scored(GamePoints) | no_total

// This leaves out the game's result, which is entered separately.
pub data Tiebreaker { week_id: Text, game_id: Text, matchup: Matchup, is_open: Bool, total: Total? }

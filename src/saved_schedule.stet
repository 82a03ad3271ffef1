// Reads a week's games and its tiebreaker, as they stand at some moment.
part of state

// Whether it stays locked even if the clock is set back. An earlier release saved results without
// `is_locked`.
fn SavedGame.is_locked_for_good(self) -> Bool { @is_locked or @outcome is not none }

// Every lock and every reveal goes by this. The moment of kickoff is already too late.
pub fn SavedGame.has_kicked_off(self, now: Moment) -> Bool {
  @is_locked_for_good() or @matchup.kickoff <= now
}

pub fn SavedGame.status(self, now: Moment) -> Status {
  // This is spelled out, so that a slip in `has_kicked_off` can't change the claims along with it.
  claim (result is :open) == (now < @matchup.kickoff and not @is_locked and @outcome is none)
  claim every outcome: Outcome { (result == :final(outcome)) == (@outcome == outcome) }

  if not @has_kicked_off(now) { return :open }
  if @outcome is some(outcome) { :final(outcome) } else { :playing }
}

pub fn SavedGame.as_of(self, week_id: Str, id: Str, now: Moment) -> Game {
  Game { id, week_id, matchup: @matchup, status: @status(now) }
}

// A week's games, earliest first. Those that kick off together are in the order they were entered.
pub fn State.schedule(self, week_id: Str, now: Moment) -> List<Game> {
  // It has each of the week's games and no others, and one is open only until its kickoff.
  claim every game in result {
    @games.row((week_id, game.id)) is some(saved)
      and game.is_open() != saved.has_kicked_off(now)
      and game.matchup == saved.matchup
      and game.status == saved.status(now)
  }

  claim every id: Text {
    if @games.row((week_id, id)) is not none {
      any game in result { game.id == id }
    }
  }

  claim sheet.has_distinct_ids(result)
  claim @is_by_kickoff(week_id, result.map(game => game.id))

  rows = @games.all().under(week_id).to_list()
  var games = rows.map(((key, saved)) => saved.as_of(week_id, key.1, now))
  spec by_id = games
  games.sort_by(game => game.matchup.kickoff)
  prove every high in 0..by_id.size {
    every low in 0..high { by_id[low].id < by_id[high].id }
  }

  prove every game in games { @kickoff_of(week_id, game.id) == game.matchup.kickoff }
  proof permutation_distinct(games, by_id, game => game.id)
  prove every i in 1..games.size { @comes_before(week_id, games[i - 1].id, games[i].id) } by {
    tied_items_kept_order(games, by_id, i - 1, i, (a, b) => a.matchup.kickoff < b.matchup.kickoff)
  }

  games
}

pub fn State.has_begun(self, week_id: Str, now: Moment) -> Bool {
  claim result == any key: (Text, Text) {
    key.0 == week_id and @games.row(key) is some(saved) and saved.has_kicked_off(now)
  }

  @games.all().under(week_id).to_list().any(((_, game)) => game.has_kicked_off(now))
}

pub fn State.tiebreaker(self, week_id: Str, now: Moment) -> Tiebreaker? {
  // It's the game that was chosen, and it's open exactly as long as that game's picks are.
  claim if @weeks.row(week_id)?.tiebreaker_id is some(id)
      and @games.row((week_id, id)) is some(saved) {
    result == Tiebreaker {
      week_id,
      game_id: id,
      matchup: saved.matchup,
      is_open: saved.status(now) is :open,
      total: saved.total,
    }
  } else {
    result is none
  }

  game_id = try @weeks.get(week_id)?.tiebreaker_id
  game = try @games.get((week_id, game_id))
  Tiebreaker {
    week_id,
    game_id,
    matchup: game.matchup,
    is_open: not game.has_kicked_off(now),
    total: game.total,
  }
}

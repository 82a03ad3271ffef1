// A sheet's numbers are worked out from the week's games at each read, so a change to the games
// could move them with no sheet being saved. `State.rules` has every change prove that it doesn't.
part of state

// Once anyone has begun a sheet in a week, no change moves a number on any of its sheets, begun or
// not. Only a removal does, before the week's first kickoff. The sheet may be read again at any
// time, so nor does the passing of a kickoff.
spec fn moves_no_number(before: State, after: State, now: Moment) -> Bool {
  opaque
  every key: (Text, Text) {
    every later: Moment {
      if before.has_a_kickoff_by(key.0, now) or keeps_games(before, after, key.0) {
        lines_stay(before, after, key, now, later)
      }
    }
  }
}

// Each line has the same number with the new games as it has with the old. It has the same pick
// too, unless its game's teams were edited.
spec fn lines_stay(
  before: State,
  after: State,
  key: (Text, Text),
  now: Moment,
  later: Moment,
) -> Bool {
  if before.lines_in(after.sheets.row(key), key) returns saved
      and after.lines_in(after.sheets.row(key), key) returns reread
      and (not saved.is_empty() or before.has_a_sheet(key.0))
      and before.schedule(key.0, now) returns old_games
      and after.schedule(key.0, later) returns new_games
      and sheet.fitted(saved, old_games) returns was
      and sheet.fitted(reread, new_games) returns lines {
    every place, line in was {
      lines.get(place)?.game_id == line.game_id
        and if has_same_teams(before, after, key.0, line.game_id) { lines.get(place) == line }
    }
  }
}

spec fn has_same_teams(before: State, after: State, week_id: Str, id: Str) -> Bool {
  before.games.row((week_id, id)) is some(was)
    and after.games.row((week_id, id)) is some(game)
    and game.matchup.away == was.matchup.away
    and game.matchup.home == was.matchup.home
    and game.matchup_at_upgrade == was.matchup_at_upgrade
}

spec fn State.has_a_kickoff_by(self, week_id: Str, now: Moment) -> Bool {
  any id: Text {
    @games.row((week_id, id)) is some(game) and game.has_kicked_off(now)
  }
}

spec fn State.has_a_sheet(self, week_id: Str) -> Bool {
  any player_id: Text { @sheets.row((week_id, player_id)) is not none }
}

spec fn keeps_games(before: State, after: State, week_id: Str) -> Bool {
  every id: Text {
    before.games.row((week_id, id)) is none or after.games.row((week_id, id)) is not none
  }
}

// ## The proof

spec fn sorts_last(before: State, after: State, week_id: Str, id: Str) -> Bool {
  opaque
  every key: (Text, Text) {
    if key.0 == week_id {
      (before.games.row(key) is none or key.1 < id)
        and every line in sheet_in(after.sheets.row(key), key.1).lines { line.game_id < id }
    }
  }
}

spec fn added_ids_sort_last(before: State, after: State) -> Bool {
  opaque
  every key: (Text, Text) {
    if before.games.row(key) is none and after.games.row(key) is not none {
      sorts_last(before, after, key.0, key.1)
    }
  }
}

spec fn removes_in_time(before: State, after: State, now: Moment) -> Bool {
  every week_id: Text {
    keeps_games(before, after, week_id) or not before.has_a_kickoff_by(week_id, now)
  }
}

proof fn sheets_read_alike(before: State, after: State, now: Moment) {
  claim if added_ids_sort_last(before, after) and removes_in_time(before, after, now) {
    moves_no_number(before, after, now)
  }

  if not added_ids_sort_last(before, after) { return }
  prove every key: (Text, Text) {
    every later: Moment {
      if keeps_games(before, after, key.0) { lines_stay(before, after, key, now, later) }
    }
  } by {
    sheet_reads_alike(before, after, key, now, later)
  }
}

proof fn sheet_reads_alike(
  before: State,
  after: State,
  key: (Text, Text),
  now: Moment,
  later: Moment,
) {
  require added_ids_sort_last(before, after) and keeps_games(before, after, key.0)

  claim lines_stay(before, after, key, now, later)

  if before.lines_in(after.sheets.row(key), key) returns saved
      and after.lines_in(after.sheets.row(key), key) returns reread
      and not saved.is_empty()
      and before.schedule(key.0, now) returns old_games
      and after.schedule(key.0, later) returns new_games
      and sheet.fitted(saved, old_games) returns _
      and sheet.fitted(reread, new_games) returns _ {
    sheet.numbers_stay(saved, reread, old_games, new_games)
    stored = sheet_in(after.sheets.row(key), key.1)
    fitting_keeps_picks(before, key.0, stored, old_games)
    fitting_keeps_picks(after, key.0, stored, new_games)
  }
}

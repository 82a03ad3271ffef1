// A sheet's numbers are worked out from the week's games at each read, so a change to the games
// could move them with no sheet being saved. `State.rules` has every change prove that it doesn't.
part of state

// Call this before adding or removing a game, or changing its kickoff. If anyone has begun a sheet,
// those that aren't begun then stop following the kickoffs, just as the others have.
//
// Until the first such change, the kickoffs still give the same numbers. So a player's first pick
// needn't save them, and nor need an upgrade.
pub fn State.hold_numbers(edit self, week_id: Str, now: Moment) {
  if @sheets.count_under(week_id) == 0 { return }
  ids = @schedule(week_id, now).map(game => game.id)
  _ = @weeks.update(week_id, week => {
    if week.blank_order.is_empty() { week.blank_order = ids }
  })
}

// The order that `hold_numbers` saved, if it has.
fn State.held_order(self, week_id: Str) -> List<Text>? {
  week = try @weeks.get(week_id)
  if week.blank_order.is_empty() { none } else { week.blank_order }
}

// ## New ids
// `sheet.fitted` numbers a sheet's new games by their ids. So one whose id didn't sort last could
// take the number of a game that was added before it.

// This walks the games, since a proof learns nothing from a call in the closure of `all_changes`.
fn adds_only_newest_ids(before: State, after: State) -> Bool {
  claim if result { added_ids_sort_last(before, after) }

  for key in after.games.keys_in(:all) {
    if not (before.games.has(key) or is_newest_id(before, after, key.0, key.1)) { return false }
  }

  true
}

// A sheet, even a blank one, may still have a line for a game that has been removed.
fn is_newest_id(before: State, after: State, week_id: Str, id: Str) -> Bool {
  claim if result { sorts_last(before, after, week_id, id) }

  before.games.keys_in(:under(week_id)).all(key => key.1 < id)
    and (before.held_order(week_id) else []).all(held => held < id)
    and after.sheets.keys_in(:under(week_id)).all(key => {
      unsealed(after.sheets.get(key), key.1).lines.all(line => line.game_id < id)
    })
}

// ## The claim

// Once anyone has begun a sheet in a week, no change moves a number on any of its sheets, begun or
// not. Only a removal does, before the week's first kickoff. The sheet may be read again at any
// time, so nor does the passing of a kickoff.
spec fn moves_no_number(before: State, after: State, now: Moment) -> Bool {
  opaque
  every key: (Text, Text) {
    every later: Moment {
      if before.has_a_kickoff_by(key.0, now) or keeps_games(before, after, key.0) {
        lines_stay(before, after, key, now, later)
      }
    }
  }
}

// Each line has the same number with the new games as it has with the old. It has the same pick
// too, unless its game's teams were edited.
spec fn lines_stay(
  before: State,
  after: State,
  key: (Text, Text),
  now: Moment,
  later: Moment,
) -> Bool {
  if is_in_use(before, after, key.0)
      and unsealed(after.sheets.row(key), key.1) returns saved
      and before.schedule(key.0, now) returns old_games
      and after.schedule(key.0, later) returns new_games
      and before.lines_shown(key.0, saved, old_games) returns was
      and after.lines_shown(key.0, saved, new_games) returns lines {
    every place, line in was {
      lines.get(place)?.game_id == line.game_id
        and if has_same_teams(before, after, key.0, line.game_id) { lines.get(place) == line }
    }
  }
}

spec fn has_same_teams(before: State, after: State, week_id: Str, id: Str) -> Bool {
  before.games.row((week_id, id)) is some(was)
    and after.games.row((week_id, id)) is some(game)
    and game.matchup.away == was.matchup.away
    and game.matchup.home == was.matchup.home
    and game.matchup_at_upgrade == was.matchup_at_upgrade
}

spec fn State.has_a_kickoff_by(self, week_id: Str, now: Moment) -> Bool {
  any id: Text {
    @games.row((week_id, id)) is some(game) and game.has_kicked_off(now)
  }
}

// Whether anyone has begun a sheet. A week that's being added or deleted has no numbers to keep.
spec fn is_in_use(before: State, after: State, week_id: Str) -> Bool {
  before.weeks.row(week_id) is not none
    and after.weeks.row(week_id) is not none
    and any player_id: Text { after.sheets.row((week_id, player_id)) is not none }
}

spec fn keeps_games(before: State, after: State, week_id: Str) -> Bool {
  every id: Text {
    before.games.row((week_id, id)) is none or after.games.row((week_id, id)) is not none
  }
}

// ## The proof

spec fn sorts_last(before: State, after: State, week_id: Str, id: Str) -> Bool {
  opaque
  (every held in before.weeks.row(week_id)?.blank_order else [] { held < id })
    and every key: (Text, Text) {
      if key.0 == week_id {
        (before.games.row(key) is none or key.1 < id)
          and every line in unsealed(after.sheets.row(key), key.1).lines { line.game_id < id }
      }
    }
}

spec fn added_ids_sort_last(before: State, after: State) -> Bool {
  opaque
  every key: (Text, Text) {
    if before.games.row(key) is none and after.games.row(key) is not none {
      sorts_last(before, after, key.0, key.1)
    }
  }
}

spec fn removes_in_time(before: State, after: State, now: Moment) -> Bool {
  every week_id: Text {
    keeps_games(before, after, week_id) or not before.has_a_kickoff_by(week_id, now)
  }
}

// In each week that has a sheet, `hold_numbers` was called, or no game came, went or was moved.
spec fn holds_numbers(before: State, after: State) -> Bool {
  opaque
  every week_id: Text {
    if is_in_use(before, after, week_id)
        and before.weeks.row(week_id) is some(was)
        and after.weeks.row(week_id) is some(week) {
      if was.blank_order.is_empty() {
        before.is_by_kickoff(week_id, week.blank_order)
          or (week.blank_order.is_empty() and has_same_kickoffs(before, after, week_id))
      } else {
        week.blank_order == was.blank_order
      }
    }
  }
}

spec fn has_same_kickoffs(before: State, after: State, week_id: Str) -> Bool {
  every id: Text {
    after.kickoff_of(week_id, id) == before.kickoff_of(week_id, id)
  }
}

spec fn State.kickoff_of(self, week_id: Str, id: Str) -> Moment? {
  @games.row((week_id, id))?.matchup.kickoff
}

// Whether these are the ids of a week's games, earliest first.
spec fn State.is_by_kickoff(self, week_id: Str, ids: [Text]) -> Bool {
  opaque
  (every id: Text { ids.has(id) == (@kickoff_of(week_id, id) is not none) })
    and every i in 1..ids.size { @comes_before(week_id, ids[i - 1], ids[i]) }
}

spec fn State.comes_before(self, week_id: Str, one: Str, other: Str) -> Bool {
  (first, second) =
    (@kickoff_of(week_id, one) else Moment.epoch(), @kickoff_of(week_id, other) else Moment.epoch())
  first < second or (first == second and one < other)
}

proof fn one_order_by_kickoff(db: State, week_id: Str, one: [Text], other: [Text]) {
  require db.is_by_kickoff(week_id, one) and db.is_by_kickoff(week_id, other)

  claim one == other

  same_members_sorted(one, other, (a, b) => db.comes_before(week_id, a, b))
}

proof fn sheets_read_alike(before: State, after: State, now: Moment) {
  claim if added_ids_sort_last(before, after)
      and removes_in_time(before, after, now)
      and holds_numbers(before, after) {
    moves_no_number(before, after, now)
  }

  if not (added_ids_sort_last(before, after) and holds_numbers(before, after)) { return }
  prove every key: (Text, Text) {
    every later: Moment {
      if keeps_games(before, after, key.0) { lines_stay(before, after, key, now, later) }
    }
  } by {
    sheet_reads_alike(before, after, key, now, later)
  }
}

proof fn sheet_reads_alike(
  before: State,
  after: State,
  key: (Text, Text),
  now: Moment,
  later: Moment,
) {
  require added_ids_sort_last(before, after) and keeps_games(before, after, key.0)
  require holds_numbers(before, after)

  claim lines_stay(before, after, key, now, later)

  if is_in_use(before, after, key.0)
      and unsealed(after.sheets.row(key), key.1) returns saved
      and before.schedule(key.0, now) returns old_games
      and after.schedule(key.0, later) returns new_games
      and before.lines_shown(key.0, saved, old_games) returns was
      and after.lines_shown(key.0, saved, new_games) returns lines {
    old_ids = old_games.map(game => game.id)
    if saved.is_begun() {
      (left, reread) = (before.lines_as_left(key.0, saved), after.lines_as_left(key.0, saved))
      sheet.numbers_stay(left, reread, old_games, new_games)
    } else if before.held_order(key.0) is some(held) {
      sheet.numbers_stay(sheet.blank(held), sheet.blank(held), old_games, new_games)
    } else if after.held_order(key.0) is some(held) {
      one_order_by_kickoff(before, key.0, old_ids, held)
      prove sheet.blank(held) == was
      sheet.held_numbers_stay(sheet.blank(held), old_games, new_games)
    } else if not old_games.is_empty() {
      prove has_same_kickoffs(before, after, key.0)
      one_order_by_kickoff(before, key.0, old_ids, new_games.map(game => game.id))
    }

    prove every place, line in was { lines.get(place)?.game_id == line.game_id }
  }
}

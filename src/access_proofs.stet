// The lemmas about `entries` that privacy.stet needs.
part of access

// If the same players have sheets in two stores, and each reveals the same, so do the entries.
pub proof fn entries_agree(one: State, other: State, week_id: Str, now: Moment) {
  require identical(one.names, other.names)
    and identical(one.weeks, other.weeks)
    and identical(one.games, other.games)
  require every key: (Text, Text) {
    (one.sheets.row(key) is none) == (other.sheets.row(key) is none)
  }

  require every player_id: Text { reveal_alike(one, other, week_id, player_id, now) }

  claim have_same_entries(one, other, week_id, now)

  if entries(one, week_id, now) returns first and entries(other, week_id, now) returns second {
    same_players(first, second)
    prove every i in 0..first.size { identical(first[i], second[i]) }
  }
}

pub spec fn have_same_entries(one: State, other: State, week_id: Str, now: Moment) -> Bool {
  if entries(one, week_id, now) returns first and entries(other, week_id, now) returns second {
    identical(first, second)
  }
}

pub spec fn reveal_alike(
  one: State,
  other: State,
  week_id: Str,
  player_id: Str,
  now: Moment,
) -> Bool {
  identical(one.sheets.row((week_id, player_id)), other.sheets.row((week_id, player_id)))
    or if one.schedule(week_id, now) returns games
        and entry_of(one, week_id, player_id, games, one.tiebreaker(week_id, now)) returns first
        and entry_of(
          other,
          week_id,
          player_id,
          games,
          one.tiebreaker(week_id, now),
        ) returns second {
          first.shown == second.shown and first.guess == second.guess
        }
}

proof fn same_players(one: [Entry], other: [Entry]) {
  require every i in 1..one.size { one[i - 1].player_id < one[i].player_id }
  require every i in 1..other.size { other[i - 1].player_id < other[i].player_id }
  require every entry in one {
    any twin in other { twin.player_id == entry.player_id }
  }

  require every entry in other {
    any twin in one { twin.player_id == entry.player_id }
  }

  claim one.size == other.size and every i, entry in one { other[i].player_id == entry.player_id }

  same_members_sorted(one.map(it => it.player_id), other.map(it => it.player_id), (a, b) => a < b)
}

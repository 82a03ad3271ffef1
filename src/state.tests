// These tests break each rule in `State.rules` on purpose. The mutations never do, so nothing else
// would notice if a rule were weakened or removed.

const week_one = SavedWeek { name: WeekName { title: "Week 1", season: 2026 } }

const noon = Moment.epoch() + 12h

fn game_at(kickoff: Moment, outcome: Outcome? = none) -> SavedGame {
  SavedGame { matchup: Matchup { away: "Away", home: "Home", kickoff }, outcome }
}

// A sheet that numbers these games from one up, and picks the same team in each.
fn sheet_of(owner: Str, game_ids: Str, team: Str = "Home") -> Private<SavedSheet> {
  Private(owner, SavedSheet {
    lines: game_ids.words().list().map(game_id => SavedLine { game_id, pick: some(:team(team)) }),
  })
}

fn week_with(tiebreaker_id: Str) -> SavedWeek { SavedWeek { ..week_one, tiebreaker_id } }

// It's noon, so the early game is kicking off at this very moment.
fn sample_state() -> State {
  var sample = State {}
  sample.names.insert("cy", "Cy")  // An earlier release let these two share a name.
  sample.names.insert("cyril", "Cy")
  sample.names.insert("eve", "Ève")
  sample.weeks.insert("w", week_one)
  sample.games.insert(("w", "early"), game_at(noon))
  sample.games.insert(("w", "late"), game_at(noon + 1ms))
  sample.games.insert(("w", "night"), game_at(noon + 8h))
  sample.weeks.insert("next", week_one)
  sample.games.insert(("next", "game"), game_at(noon + 168h))
  sample.weeks.insert("locked", week_one)  // The clock has been set back since this was locked.
  sample.games.insert(("locked", "game"), SavedGame { ..game_at(noon + 1h), is_locked: true })
  sample.sheets.insert(("w", "ann"), sheet_of("ann", "late early night"))
  for (id, tiebreaker_id) in [("soon", "late"), ("begun", "late"), ("sealed", "early")] {
    sample.weeks.insert(id, week_with(tiebreaker_id))
    sample.games.insert((id, "early"), game_at(if id == "soon" { noon + 1ms } else { noon }))
    sample.games.insert((id, "late"), game_at(noon + 1ms))
  }

  sample
}

// Returns the name of the rule that refuses this edit, if any does. Olga is the organizer.
fn refusal(user_id: Str, make_edit: fn(edit State)) -> Text? {
  before = sample_state()
  role: Role = if user_id == "olga" { :organizer } else { :player }
  var after = copy before, tx = saved_state.fake_tx(user_id, noon, role.rank())
  make_edit(edit after)
  saved_state.run_rules(before, after, edit tx)
  tx.broken_rule.map(rule => "{rule.text()}")
}

test "only an organizer can set someone else's name" {
  expect refusal(each("ann", "olga"), db => db.names.put("ann", "Ann")) is none
  expect refusal("bo", db => db.names.put("ann", "Ann"))
    == "only an organizer can set someone else's name"
}

test "nobody takes a name that someone else has, but those who share one may keep it" {
  rule = "nobody takes a name that someone else has"
  expect refusal("cy", db => db.names.put("cy", each("Cy", "CY ", "Cy B"))) is none
  expect refusal("cy", db => db.names.put("cy", " ève ")) == rule
  expect refusal("ann", db => db.names.put("ann", "Cy")) == rule
  expect refusal("olga", db => {
    for id in ["ann", "bo"] { db.names.put(id, "Ann") }
  }) == rule
}

test "only an organizer can change the schedule" {
  rule = "only an organizer can change the schedule"
  expect refusal("olga", db => db.weeks.put("new", week_one)) is none
  expect refusal("ann", db => db.weeks.put("new", week_one)) == rule
  expect refusal("ann", db => db.games.put(("w", "early"), game_at(noon, outcome: :won(:home))))
    == rule
}

test "a game that has kicked off is never reopened, edited or removed" {
  rule = "a game that has kicked off is never reopened, edited or removed"
  expect refusal("olga", db => db.games.put(("w", "late"), game_at(noon + 1h))) is none
  expect refusal("olga", db => db.games.put(("w", "early"), game_at(noon + 1h))) == rule
  expect refusal("olga", db => db.games.remove(("w", "early"))) == rule
  expect refusal("olga", db => db.games.put(("locked", "game"), game_at(noon + 1h))) == rule
}

test "a game that's saved as kicked off stays so, whatever the time" {
  locked = SavedGame { ..game_at(noon), is_locked: true }
  expect refusal("olga", db => db.games.put(("w", "night"), locked)) is none
  expect refusal("olga", db => db.games.put(("w", "night"), game_at(noon)))
    == "a game that's saved as kicked off stays so, whatever the time"
}

test "no game has a result before its kickoff" {
  expect refusal("olga", db => db.games.put(("w", "early"), game_at(noon, outcome: :no_winner)))
    is none
  expect refusal(
    "olga",
    db => db.games.put(("w", "late"), game_at(noon + 1ms, outcome: :no_winner)),
  ) == "no game has a result before its kickoff"
}

test "a total waits for its game's kickoff, and keeps it locked" {
  rule = "a total waits for its game's kickoff, and keeps it locked"
  totaled = SavedGame { ..game_at(noon), total: some(:scored(44)), is_locked: true }
  unlocked = SavedGame { ..totaled, outcome: some(:no_winner), is_locked: false }
  expect refusal("olga", db => db.games.put(("w", "early"), totaled)) is none
  expect refusal("olga", db => db.games.put(("w", "late"), totaled)) == rule
  expect refusal("olga", db => db.games.put(("w", "early"), unlocked)) == rule
}

test "a pick from an earlier release keeps its team" {
  key: (Text, Text) = ("w", "night")
  night = game_at(noon + 8h)
  switched = SavedGame { matchup: Matchup { ..night.matchup, away: "Home", home: "Away" } }
  expect refusal("olga", db => db.games.put(key, switched)) is none
  expect refusal("olga", db => db.games.put(key, SavedGame {
    ..night,
    matchup_at_upgrade: switched.matchup,
  })) == "a pick from an earlier release keeps its team"
}

test "no game is removed once its week has begun" {
  expect refusal("olga", db => db.games.remove(("next", "game"))) is none
  expect refusal("olga", db => db.games.remove(("w", "night")))
    == "no game is removed once its week has begun"
}

test "only an open game is made the tiebreaker" {
  expect refusal("olga", db => db.weeks.put("w", week_with("late"))) is none
  expect refusal("olga", db => db.weeks.put("w", week_with(each("early", "game"))))
    == "only an open game is made the tiebreaker"
}

test "no tiebreaker is moved or cleared once its week has begun" {
  rule = "no tiebreaker is moved or cleared once its week has begun"
  expect refusal("olga", db => db.weeks.put("soon", each(week_one, week_with("early")))) is none
  expect refusal("olga", db => db.weeks.put("begun", week_one)) == rule
  expect refusal("olga", db => db.weeks.put("sealed", week_with("late"))) == rule
}

test "a tiebreaker is one of its week's games" {
  expect refusal("olga", db => db.games.remove(("soon", "early"))) is none
  expect refusal("olga", db => db.games.remove(("soon", "late")))
    == "a tiebreaker is one of its week's games"
}

test "every game belongs to a week" {
  rule = "every game belongs to a week"
  expect refusal("olga", db => db.games.put(("none", "game"), game_at(noon + 1h))) == rule
  expect refusal("olga", db => db.weeks.remove("next")) == rule
}

test "only its player can change a sheet" {
  (rule, swapped) = ("only its player can change a sheet", "night early late")
  expect refusal("ann", db => db.sheets.put(("w", "ann"), sheet_of("ann", swapped))) is none
  expect refusal("ann", db => db.sheets.put(("w", "ann"), sheet_of("olga", swapped))) == rule
  expect refusal("olga", db => db.sheets.put(("w", "ann"), sheet_of(each("ann", "olga"), swapped)))
    == rule
  expect refusal(each("ann", "olga"), db => db.sheets.remove(("w", "ann"))) == rule
}

test "a sheet gives each game exactly one number" {
  misfit = sheet_of(
    "ann",
    each("late early", "late early late", "late early night night", "late early night game"),
  )
  expect refusal("ann", db => db.sheets.put(("w", "ann"), misfit))
    == "a sheet gives each game exactly one number"
}

test "a pick and its number never change after kickoff" {
  rule = "a pick and its number never change after kickoff"
  changed =
    each(sheet_of("ann", "late night early"), sheet_of("ann", "late early night", team: "Away"))
  expect refusal("ann", db => db.sheets.put(("w", "ann"), changed)) == rule
  expect refusal("bo", db => db.sheets.put(("w", "bo"), sheet_of("bo", "early late night"))) == rule
}

test "a guess only changes while the tiebreaker is open" {
  guess = SavedGuess { game_id: "late", teams: ("Away", "Home"), points: 41 }
  for (week_id, game_ids) in [("begun", "early late"), ("sealed", "early late"), ("next", "game")] {
    lines = game_ids.words().list().map(game_id => SavedLine { game_id, pick: none })
    found = refusal("bo", db => db.sheets.put((week_id, "bo"), Private("bo", SavedSheet {
      lines,
      guess,
    })))

    if week_id == "begun" {
      expect found is none
    } else {
      expect found == "a guess only changes while the tiebreaker is open"
    }
  }
}

test "a new game's id sorts after its week's games, and after any that a sheet still names" {
  rule = "a new game's id sorts after all that its week has used"
  expect refusal("olga", db => db.games.put(("w", "overtime"), game_at(noon + 1h))) is none
  expect refusal("olga", db => db.games.put(("next", "first"), game_at(noon + 1h))) == rule

  var sample = sample_state()
  sample.sheets.insert(("next", "ann"), sheet_of("ann", "removed game"))
  expect not is_newest_id(sample, sample, "next", "removed")
  expect is_newest_id(sample, sample, "next", "second")
  sample.weeks.put("next", SavedWeek { ..week_one, blank_order: ["second", "game"] })
  expect not is_newest_id(sample, sample, "next", "second")
}

test "every sheet belongs to a week" {
  expect refusal("ann", db => db.sheets.put(("none", "ann"), sheet_of("ann", "")))
    == "every sheet belongs to a week"
}

test "an old pick stays on its side, even in a game that has one club on both" {
  side = Side.all[each(0, 1)]
  matchup = Matchup { away: "Eagles", home: "Philadelphia Eagles", kickoff: noon }
  var db = State {}
  db.games.insert(("w", "game"), SavedGame { matchup, matchup_at_upgrade: matchup })
  expect db.side_picked("w", "game", some(:side_at_upgrade(side))) == side
}

// These tests break each rule in `State.rules` on purpose. The mutations never do, so nothing else
// would notice if a rule were weakened or removed.

const week_one = SavedWeek { name: WeekName { title: "Week 1", season: 2026 } }

fn sample_state() -> State {
  var sample = State {}
  sample.weeks.insert("w", week_one)
  sample
}

// Returns the name of the rule that refuses this edit, if any does. Olga is the organizer.
fn refusal(user_id: Str, make_edit: fn(edit State)) -> Text? {
  before = sample_state()
  role: Role = if user_id == "olga" { :organizer } else { :player }
  var after = copy before, tx = saved_state.fake_tx(user_id, Moment.epoch(), role.rank())
  make_edit(edit after)
  saved_state.run_rules(before, after, edit tx)
  tx.broken_rule.map(rule => "{rule.text()}")
}

test "only an organizer can set someone else's name" {
  expect refusal(each("ann", "olga"), db => db.names.put("ann", "Ann")) is none
  expect refusal("bo", db => db.names.put("ann", "Ann"))
    == "only an organizer can set someone else's name"
}

test "only an organizer can change the schedule" {
  rule = "only an organizer can change the schedule"
  expect refusal("olga", db => db.weeks.put("new", week_one)) is none
  expect refusal("ann", db => db.weeks.put("new", week_one)) == rule
}

// The pool's weeks. An export that takes `Staff` is only for organizers.
import calls { Edit, Seen }
import unicode
import server/backend { Now, Staff, Tx, User }
import ../share/schedule { Game, Week, WeekName }
import ./access
import ./state { SavedWeek, State }

export query list(_: User, db: State) -> List<Week> { access.weeks(db) }

// A week stays current for this long after a kickoff, so that people can see how it ended.
const time_to_linger = 12h

// The week with a game that has just been played, or else the next game, or else the latest week.
export query current(_: User, db: State, now: Now) -> Text? {
  kickoffs = db.games.all().map(row => (row.value().matchup.kickoff, row.key().0))
  next = kickoffs.filter(((kickoff, _)) => kickoff + time_to_linger > now).min()
  if next is some((_, week_id)) { return week_id }
  if kickoffs.max() is some((_, week_id)) { return week_id }
  access.weeks(db).last()?.id
}

export mutation add(_: Staff, edit db: State, edit tx: Tx, name: WeekName) -> Text {
  id = tx.new_id()
  check_name_is_free(db, id, name)
  db.weeks.insert(id, SavedWeek { name })
  id
}

export mutation rename(_: Staff, edit db: State, id: Text, change: Edit<WeekName>) -> WeekName {
  name = change.over(access.week(db, id).name)
  check_name_is_free(db, id, name)
  _ = db.weeks.update(id, saved => { saved.name = name })
  name
}

export mutation delete(_: Staff, edit db: State, seen: Seen<Week>) {
  id = seen.value.id
  seen.check_unchanged(access.week(db, id))
  if db.games.count_under(id) > 0 {
    fail calls.invalid("This week isn't empty. Remove its games first.")
  }

  _ = db.sheets.remove_range(:under(id))
  db.weeks.remove(id)
}

fn check_name_is_free(db: State, id: Str, name: WeekName) {
  for other in access.weeks(db) {
    is_same = other.name.season == name.season
      and unicode.name_key(other.name.title) == unicode.name_key(name.title)
    if is_same and other.id != id {
      fail calls.invalid(
        "The {name.season} season already has a week with that name.",
        field: "title",
      )
    }
  }
}

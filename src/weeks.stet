// The pool's weeks. An export that takes `Staff` is only for organizers.
import calls { Edit, Seen }
import unicode
import server/backend { Now, Staff, Tx, User }
import ../share/schedule { Game, Week, WeekName }
import ./access
import ./state { SavedWeek, State }

export query list(_: User, db: State) -> List<Week> { access.weeks(db) }

export mutation add(_: Staff, edit db: State, edit tx: Tx, name: WeekName) -> Text {
  id = tx.new_id()
  check_name_is_free(db, id, name)
  db.weeks.insert(id, SavedWeek { name })
  id
}

export mutation rename(_: Staff, edit db: State, id: Text, change: Edit<WeekName>) -> WeekName {
  name = change.over(access.week(db, id).name)
  check_name_is_free(db, id, name)
  db.weeks.put(id, SavedWeek { name })
  name
}

export mutation delete(_: Staff, edit db: State, seen: Seen<Week>) {
  id = seen.value.id
  seen.check_unchanged(access.week(db, id))
  if db.games.count_under(id) > 0 {
    fail calls.invalid("This week isn't empty. Remove its games first.")
  }

  for key in db.sheets.keys_in(:under(id)) { db.sheets.remove(key) }
  db.weeks.remove(id)
}

fn check_name_is_free(db: State, id: Str, name: WeekName) {
  for other in access.weeks(db) {
    is_same = other.name.season == name.season
      and unicode.name_key(other.name.title) == unicode.name_key(name.title)
    if is_same and other.id != id {
      fail calls.invalid(
        "The {name.season} season already has a week with that name.",
        field: "title",
      )
    }
  }
}

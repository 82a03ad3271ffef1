// A sheet's numbers are worked out at each read. This proves that they come out the same when the
// games have changed in between, so long as none was removed.
part of sheet

// The kickoffs, the statuses and the order of the games may all differ. So may their teams, which
// is why the saved lines may be `reread` with other sides.
pub proof fn numbers_stay(saved: [Line], reread: [Line], before: [Game], after: [Game]) {
  require not saved.is_empty()
  require reread.size == saved.size
    and every place, line in saved { reread[place].game_id == line.game_id }
  require fitted(saved, before) returns _ and fitted(reread, after) returns _
  require every game in before {
    any later in after { later.id == game.id }
  }

  require every game in after {
    (any earlier in before { earlier.id == game.id })
      or ((every earlier in before { earlier.id < game.id })
        and every line in saved { line.game_id < game.id })
  }

  claim every place, line in fitted(saved, before) {
    fitted(reread, after).get(place)?.game_id == line.game_id
  }

  (was, now) = (fitted(saved, before), fitted(reread, after))
  prove every id: Text { saved_place(reread, id) == saved_place(saved, id) }
  prove every line in was {
    any other in now { other.game_id == line.game_id }
  }

  prove every line in now {
    (any other in was { other.game_id == line.game_id })
      or every other in was { goes_below(saved, other.game_id, line.game_id) }
  }

  agree_up_to(saved, was, now, was.size)
}

// The same goes for lines that have been fitted, and are then saved in place of the old ones.
pub proof fn held_numbers_stay(held: [Line], before: [Game], after: [Game]) {
  require not held.is_empty() and fits(held, before) and fitted(held, after) returns _
  require every game in before {
    any later in after { later.id == game.id }
  }

  require every game in after {
    (any earlier in before { earlier.id == game.id })
      or every earlier in before { earlier.id < game.id }
  }

  claim every place, line in held { fitted(held, after).get(place)?.game_id == line.game_id }

  prove every place, line in held { saved_place(held, line.game_id) == place }

  agree_up_to(held, held, fitted(held, after), held.size)
}

// If two sheets are in order, and the second only has more lines at the top, they begin alike.
proof fn agree_up_to(saved: [Line], was: [Line], now: [Line], end: Int) {
  require 0 <= end <= was.size and is_in_order(was, saved) and is_in_order(now, saved)
  require every line in was {
    any other in now { other.game_id == line.game_id }
  }

  require every line in now {
    (any other in was { other.game_id == line.game_id })
      or every other in was { goes_below(saved, other.game_id, line.game_id) }
  }

  claim end <= now.size and every place in 0..end { now[place].game_id == was[place].game_id }

  if end == 0 { return }
  last = end - 1
  agree_up_to(saved, was, now, last)
  prove last <= saved_place(now, was[last].game_id) < now.size
  prove last <= saved_place(was, now[last].game_id)
  prove not goes_below(saved, was[last].game_id, now[last].game_id)
  prove now[last].game_id == was[last].game_id
}

pub proof fn sides_stay(saved: [Line], games: [Game]) {
  require fitted(saved, games) returns _

  claim every line in fitted(saved, games) {
    line.side == saved.first_where(it => it.game_id == line.game_id)?.side
  }
}

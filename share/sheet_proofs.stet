// A sheet's numbers are worked out at each read. This proves that they come out the same when the
// games have changed in between, so long as none was removed.
part of sheet

// The kickoffs, the statuses and the order of the games may all differ. So may their teams, which
// is why the prior lines may be `reread` with other sides.
pub proof fn numbers_stay(prior: [Line], reread: [Line], before: [Game], after: [Game]) {
  require reread.size == prior.size
    and every place, line in prior { reread[place].game_id == line.game_id }
  require fitted(prior, before) returns _ and fitted(reread, after) returns _
  require every game in before {
    any later in after { later.id == game.id }
  }

  require every game in after {
    (any earlier in before { earlier.id == game.id })
      or ((every earlier in before { earlier.id < game.id })
        and every line in prior { line.game_id < game.id })
  }

  claim every place, line in fitted(prior, before) {
    fitted(reread, after).get(place)?.game_id == line.game_id
  }

  (was, now) = (fitted(prior, before), fitted(reread, after))
  prove every id: Text { place_in(reread, id) == place_in(prior, id) }
  prove every line in was {
    any other in now { other.game_id == line.game_id }
  }

  prove every line in now {
    (any other in was { other.game_id == line.game_id })
      or every other in was { goes_below(prior, other.game_id, line.game_id) }
  }

  agree_up_to(prior, was, now, was.size)
}

// The same goes for lines that already fit the earlier games.
pub proof fn held_numbers_stay(held: [Line], before: [Game], after: [Game]) {
  require fits(held, before) and fitted(held, after) returns _
  require every game in before {
    any later in after { later.id == game.id }
  }

  require every game in after {
    (any earlier in before { earlier.id == game.id })
      or every earlier in before { earlier.id < game.id }
  }

  claim every place, line in held { fitted(held, after).get(place)?.game_id == line.game_id }

  prove every place, line in held { place_in(held, line.game_id) == place }

  agree_up_to(held, held, fitted(held, after), held.size)
}

// If two sheets are in order, and the second only has more lines at the top, they begin alike.
proof fn agree_up_to(prior: [Line], was: [Line], now: [Line], end: Int) {
  require 0 <= end <= was.size and is_in_order(was, prior) and is_in_order(now, prior)
  require every line in was {
    any other in now { other.game_id == line.game_id }
  }

  require every line in now {
    (any other in was { other.game_id == line.game_id })
      or every other in was { goes_below(prior, other.game_id, line.game_id) }
  }

  claim end <= now.size and every place in 0..end { now[place].game_id == was[place].game_id }

  if end == 0 { return }
  last = end - 1
  agree_up_to(prior, was, now, last)
  prove last <= place_in(now, was[last].game_id) < now.size
  prove last <= place_in(was, now[last].game_id)
  prove not goes_below(prior, was[last].game_id, now[last].game_id)
  prove now[last].game_id == was[last].game_id
}

pub proof fn sides_stay(prior: [Line], games: [Game]) {
  require fitted(prior, games) returns _

  claim every line in fitted(prior, games) {
    line.side == prior.first_where(it => it.game_id == line.game_id)?.side
  }
}

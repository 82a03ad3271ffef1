// These scenes call the server directly, as anyone could.
import calls { Edit, Seen }
import tasks
import server/scenarios { anonymous }
import ./account
import ./games
import ./helpers/organizing {
  add_game, game_of, lock, locking, monday, next_monday, rename, sunday, thursday,
}
import ./helpers/playing { guessing, picking }
import ./helpers/pools { Pool, with_stragglers }
import ./people { id_of }

with scenarios

// When the next lock is, and who is named.
fn Pool.listed(self) -> (Duration, Text)? {
  sent = try @admin.send(Server.still_to_pick.list(@week))
  (sent.kickoff - monday, sent.players.map(it => it.name).join(", "))
}

test "the list is for each lock in turn, and covers every game that kicks off then" {
  with_stragglers(pool => {
    expect pool.listed() == (thursday, "cy, Dee")
    lock(pool.admin, pool.week, "Eagles")
    expect pool.listed() == (sunday, "Bo, cy, Dee")
    lock(pool.admin, pool.week, "Saints")
    expect pool.listed() == (sunday, "cy, Dee")
    lock(pool.admin, pool.week, "Lions")
    expect pool.listed() == (next_monday, "Bo, Dee")
    lock(pool.admin, pool.week, "Bills")
    expect pool.listed() is none
    expect pool.admin.send(Server.still_to_pick.list("nowhere")) fails e and e.kind is :not_found
  })
}

test "a guess isn't a pick, and an organizer who hasn't picked is named too" {
  with_stragglers(pool => {
    for team in ["Eagles", "Saints", "Lions"] { lock(pool.admin, pool.week, team) }
    pool.dee.send(guessing(pool.dee, pool.week, 41))
    expect pool.listed() == (next_monday, "Bo, Dee")
    _ = add_game(pool.admin, pool.week, "Colts", "Texans", next_monday)
    expect pool.listed() == (next_monday, "Admin, Ann, Bo, cy, Dee")
  })
}

test "taking a team out of a game doesn't show who had picked it" {
  with_stragglers(pool => {
    for (away, home) in [("Giants", "Eagles"), ("Cowboys", "Browns"), ("Giants", "Browns")] {
      rename(pool.admin, game_of(pool.admin, pool.week, "Eagles"), away, home)
      expect pool.listed() == (thursday, "cy, Dee")
      rename(pool.admin, game_of(pool.admin, pool.week, away), "Cowboys", "Eagles")
    }
  })
}

test "a game that's removed and entered again has to be picked again" {
  with_stragglers(pool => {
    pool.admin.send(Server.games.remove(Seen.of(game_of(pool.admin, pool.week, "Eagles"))))
    _ = add_game(pool.admin, pool.week, "Cowboys", "Eagles", thursday)
    expect pool.listed() == (thursday, "Admin, Ann, Bo, cy, Dee")
  })
}

test "accents and outer spaces don't upset the order of the names" {
  with_stragglers(pool => {
    lock(pool.admin, pool.week, "Eagles")
    _ = pool.bo.send(Server.account.rename(Edit.of("Bo", " Zed")))
    _ = pool.cy.send(Server.account.rename(Edit.of("cy", "Émile")))
    expect pool.listed() == (sunday, "Dee, Émile,  Zed")
  })
}

test "the list is refused to a player, a visitor, and an organizer who has been demoted" {
  with_stragglers(pool => {
    (asking, bo_id) = (Server.still_to_pick.list(pool.week), id_of(pool.admin, "Bo"))
    expect pool.bo.send(asking) fails e and e.kind is :forbidden
    expect anonymous().send(asking) fails e and e.kind is :signed_out
    pool.admin.send(Server.people.set_role(bo_id, :organizer))
    expect pool.bo.send(asking) == pool.admin.send(asking)
    pool.admin.send(Server.people.set_role(bo_id, :player))
    expect pool.bo.send(asking) fails e and e.kind is :forbidden
  })
}

test "a list that's asked for as a pick is made and its game locks is true of some moment" {
  set_time_limit(3m)
  with_stragglers(pool => {
    pressing = picking(pool.cy, pool.week, "Cowboys")
    closing = locking(game_of(pool.admin, pool.week, "Cowboys"))
    seen = simulate(only: [], () => tasks.map_index(3, i => {
      if i == 0 { return pool.listed() }
      _ = if i == 1 { pool.cy.post_call(pressing) } else { pool.admin.post_call(closing) }
      none
    }))

    expect seen[0] == (thursday, "cy, Dee")
      or seen[0] == (thursday, "Dee")
      or seen[0] == (sunday, "Bo, cy, Dee")
    expect pool.listed() == (sunday, "Bo, cy, Dee")
  })
}

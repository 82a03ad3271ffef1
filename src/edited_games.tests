// What becomes of people's picks when the organizer edits a game's teams.
import server/scenarios { TestClient, wait }
import ./account { joined, signed_in }
import ./games { add_game, game_of, rename }
import ./main { play }
import ./sheets { picking, saved_picks, swap_of }
import ./weeks { add_week }

with scenarios

data Pool { admin: TestClient, ann: TestClient, bo: TestClient, week: Text }

// Bears at Lions has kicked off, with no picks, and Jets at Bills is an hour away. Ann has the Jets
// on 2, and Bo has the Bills on 2.
fn with_one_open_game(scene: fn(Pool)) {
  play(() => {
    (admin, ann, bo) = (signed_in("admin"), joined("ann"), joined("bo"))
    week = add_week(admin, "Week 1")
    _ = add_game(admin, week, "Bears", "Lions", 1h)
    _ = add_game(admin, week, "Jets", "Bills", 2h)
    wait(1h)
    ann.send(picking(ann, week, "Jets"))
    bo.send(picking(bo, week, "Bills"))
    scene(Pool { admin, ann, bo, week })
  })
}

test "a team's backers aren't given the one that takes its place" {
  with_one_open_game(pool => {
    Pool { admin, ann, bo, week } = pool
    rename(admin, game_of(admin, week, "Jets"), "Dolphins", "Bills")
    expect saved_picks(ann, week) == ["Bears?", "Dolphins?"]
    expect saved_picks(bo, week) == ["Bears?", "Bills"]
  })
}

test "home and away can be switched, and picks stay with their teams" {
  with_one_open_game(pool => {
    Pool { admin, ann, bo, week } = pool
    rename(admin, game_of(admin, week, "Jets"), "Bills", "Jets")
    expect saved_picks(ann, week) == ["Bears?", "Jets"]
    expect saved_picks(bo, week) == ["Bears?", "Bills"]
  })
}

test "a pick counts again when its team is put back, on the number that its game has by then" {
  with_one_open_game(pool => {
    Pool { admin, ann, week, .. } = pool
    _ = add_game(admin, week, "Rams", "Saints", 3h)
    rename(admin, game_of(admin, week, "Jets"), "Jest", "Bills")
    expect saved_picks(ann, week) == ["Bears?", "Jest?", "Rams?"]
    ann.send(Server.sheets.swap(week, [swap_of(ann, week, "Jest", "Rams")]))
    rename(admin, game_of(admin, week, "Jest"), "Jets", "Bills")
    expect saved_picks(ann, week) == ["Bears?", "Rams?", "Jets"]
  })
}

test "a pick doesn't come back once its player has picked again in that game" {
  with_one_open_game(pool => {
    Pool { admin, ann, bo, week } = pool
    rename(admin, game_of(admin, week, "Jets"), "Dolphins", "Bills")
    ann.send(picking(ann, week, "Dolphins"))
    expect saved_picks(bo, week) == ["Bears?", "Bills"]
    rename(admin, game_of(admin, week, "Dolphins"), "Jets", "Bills")
    expect saved_picks(ann, week) == ["Bears?", "Jets?"]
    expect saved_picks(bo, week) == ["Bears?", "Bills"]
  })
}

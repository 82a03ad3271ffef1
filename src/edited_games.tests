// What becomes of people's picks when the organizer edits a game's teams.
import calls
import test_tabs { css }
import server/scenarios { wait }
import ../share/schedule { Matchup }
import ./account { signed_in }
import ./games
import ./helpers/organizing { add_game, declare_winner, game_of, rename }
import ./helpers/pages { column, games_tab, table_tab, use_menu }
import ./helpers/playing { picking, saved_picks, swap_of }
import ./helpers/pools { Pool, two_game_week }
import ./helpers/races { race }
import ./main { play }
import ./sheets

with scenarios, test_tabs

// Bears at Lions has kicked off, with no picks, and Jets at Bills is an hour away. Ann has the Jets
// on 2, and Bo has the Bills on 2.
fn with_one_open_game(scene: fn(Pool)) {
  play(() => {
    admin = signed_in("admin")
    pool = Pool(admin, two_game_week(admin))
    wait(1h)
    pool.ann.send(picking(pool.ann, pool.week, "Jets"))
    pool.bo.send(picking(pool.bo, pool.week, "Bills"))
    scene(pool)
  })
}

test "a team's backers aren't given the one that takes its place" {
  with_one_open_game(pool => {
    Pool { admin, ann, bo, week, .. } = pool
    rename(admin, game_of(admin, week, "Jets"), "Dolphins", "Bills")
    expect saved_picks(ann, week) == ["Bears?", "Dolphins?"]
    expect saved_picks(bo, week) == ["Bears?", "Bills"]
  })
}

test "home and away can be switched, and picks stay with their teams" {
  with_one_open_game(pool => {
    Pool { admin, ann, bo, week, .. } = pool
    rename(admin, game_of(admin, week, "Jets"), "Bills", "Jets")
    expect saved_picks(ann, week) == ["Bears?", "Jets"]
    expect saved_picks(bo, week) == ["Bears?", "Bills"]
  })
}

test "a pick counts again when its team is put back, on the number that its game has by then" {
  with_one_open_game(pool => {
    Pool { admin, ann, week, .. } = pool
    _ = add_game(admin, week, "Rams", "Saints", 3h)
    rename(admin, game_of(admin, week, "Jets"), "Jest", "Bills")
    expect saved_picks(ann, week) == ["Bears?", "Jest?", "Rams?"]
    ann.send(Server.sheets.swap(week, [swap_of(ann, week, "Jest", "Rams")]))
    rename(admin, game_of(admin, week, "Jest"), "Jets", "Bills")
    expect saved_picks(ann, week) == ["Bears?", "Rams?", "Jets"]
  })
}

test "a pick doesn't come back once its player has picked again in that game" {
  with_one_open_game(pool => {
    Pool { admin, ann, bo, week, .. } = pool
    rename(admin, game_of(admin, week, "Jets"), "Dolphins", "Bills")
    ann.send(picking(ann, week, "Dolphins"))
    expect saved_picks(bo, week) == ["Bears?", "Bills"]
    rename(admin, game_of(admin, week, "Dolphins"), "Jets", "Bills")
    expect saved_picks(ann, week) == ["Bears?", "Jets?"]
    expect saved_picks(bo, week) == ["Bears?", "Bills"]
  })
}

// Edits Jets at Bills in the organizer's form, and returns what it warned of before it was saved.
fn edit_by_form(week: Str, away: Str, home: Str) -> List<Text> {
  tab = games_tab(week)
  use_menu(tab, "Jets at Bills", "Edit")
  expect tab.count(css("dialog .alert")) == 0
  tab.type("Away", away)
  tab.type("Home", home)
  warnings = tab.texts(css("dialog .alert"))
  tab.click("Save")
  expect tab.texts(css(".games b")) == ["Bears at Lions", "{away} at {home}"]
  warnings
}

fn warning_about(teams: Str) -> Text {
  "Saving takes {teams} out of this game. Anyone who picked them must pick again."
}

test "an edit that drops both teams warns of both, and their backers score nothing" {
  set_time_limit(2m)
  with_one_open_game(pool => {
    expect edit_by_form(pool.week, "Buffalo", "New York") == [warning_about("Jets and Bills")]
    for player in [pool.ann, pool.bo] {
      tab = player.open_tab("/weeks/{pool.week}")
      expect tab.texts(css(".open-pick .confidence")) == ["2"] and tab.is_visible("1 left to pick")
      expect tab.count(css(".team[aria-pressed=true]")) == 0
      expect tab.texts(css(".stats dd")) == ["0 of 2", "0", "2"]
    }

    wait(1h)
    declare_winner(pool.admin, pool.week, "Buffalo")
    expect column(table_tab(pool.bo, pool.week), ".points") == "0, 0"
  })
}

test "an edit that respells and switches the teams has no warning, and each pick still scores" {
  set_time_limit(2m)
  with_one_open_game(pool => {
    Pool { admin, ann, bo, week, .. } = pool
    expect edit_by_form(pool.week, "Buffalo Bills", "NY Jets").is_empty()
    expect saved_picks(ann, week) == ["Bears?", "NY Jets"]
    expect saved_picks(bo, week) == ["Bears?", "Buffalo Bills"]

    wait(1h)
    declare_winner(admin, week, "NY Jets")
    table = table_tab(pool.bo, pool.week)
    expect column(table, ".player-name") == "ann, bo" and column(table, ".points") == "2, 0"
  })
}

test "a dropped team can't be picked from an old screen, and is no pick in the table" {
  set_time_limit(2m)
  with_one_open_game(pool => {
    old_screen = pool.ann.open_tab("/weeks/{pool.week}")
    old_screen.set_network(:offline)
    expect edit_by_form(pool.week, "Dolphins", "Bills") == [warning_about("Jets")]
    old_screen.click("Pick Jets")
    old_screen.set_network(:ok)
    wait(15s)
    expect old_screen.has_text(css("body"), "so that pick wasn't saved")
    expect saved_picks(pool.ann, pool.week) == ["Bears?", "Dolphins?"]

    wait(1h)
    table = table_tab(pool.bo, pool.week)
    expect column(table, ".player-name") == "bo, ann" and column(table, ".reachable") == "2, 0"
    expect column(table, ".pick") == "BUF 2, None 1 lost, None 2 lost, None 1 lost"
  })
}

test "the warning is the same when nobody has picked the team" {
  with_one_open_game(pool => {
    pool.ann.send(picking(pool.ann, pool.week, "Bills"))
    expect edit_by_form(pool.week, "Dolphins", "Bills") == [warning_about("Jets")]
  })
}

test "a pick that races with an edit is never given to the new team" {
  with_one_open_game(pool => {
    Pool { admin, bo, week, .. } = pool
    game = game_of(admin, week, "Jets")
    pressing = picking(bo, week, "Jets")
    editing = Server.games.change(week, game.id, calls.Edit.of(game.matchup, Matchup {
      ..game.matchup,
      away: "Dolphins",
    }))

    reply = race(bo.new_call(pressing), admin.new_call(editing))
    expected = if reply.status() == 200 { "Dolphins?" } else { "Bills" }
    expect saved_picks(bo, week) == ["Bears?", expected]
  })
}

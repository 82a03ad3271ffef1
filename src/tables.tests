// Every figure here was worked out by hand, most of them from the sheets in `three_sheets`.
import calls { Edit, Seen }
import test_tabs { css }
import server/scenarios { TestClient, kill, start, wait }
import ../share/schedule { WeekName }
import ./account { joined, signed_in }
import ./games
import ./helpers/organizing { add_game, add_week, declare_winner, game_of }
import ./helpers/pages { column, table_tab }
import ./helpers/playing { fill_in, picking }
import ./helpers/pools { Pool, four_game_week, one_game_week }
import ./main { play }
import ./people { id_of }
import ./sheets
import ./weeks

with scenarios, test_tabs

// Each sheet is numbered from one up, and Cy leaves the Jets' game unpicked on 4. The scene is
// given the admin, Bo and the week.
fn three_sheets(scene: fn(TestClient, TestClient, Str)) {
  play(() => {
    (admin, bo) = (signed_in("admin"), joined("bo"))
    week = four_game_week(admin)
    fill_in(joined("ann"), week, ["Jets", "Texans", "Lions", "Rams"])
    fill_in(bo, week, ["Saints", "Bears", "Colts", "Bills"])
    fill_in(joined("cy"), week, ["Lions", "Rams", "Colts"])
    scene(admin, bo, week)
  })
}

test "before any kickoff, the table shows who's in and nothing more" {
  three_sheets((admin, _, week) => {
    tab = table_tab(admin, week)
    expect column(tab, ".player-name") == "ann, bo, cy"
      and column(tab, ".reachable") == "10, 10, 10"
    expect tab.is_visible("Picks for 4 games are sealed until kickoff.")
    expect admin.send(Server.tables.week(week)).entries
      .all(it => it.shown == [none, none, none, none])
  })
}

test "an open table shows each game's picks at its kickoff, and points as winners come in" {
  three_sheets((admin, bo, week) => {
    tab = table_tab(bo, week)
    wait(1h)
    expect column(tab, ".pick") == "DET 3, CHI 2, DET 1"

    declare_winner(admin, week, "Lions")
    wait(1h)
    expect tab.texts(css("thead th"))
      == ["Player", "Points", "Can reach", "NYJ at BUF", "CHI at DET"]
    expect column(tab, ".player-name") == "ann, cy, bo" and column(tab, ".rank") == "1, 2, 3"
    expect column(tab, ".points") == "3, 1, 0" and column(tab, ".reachable") == "10, 6, 8"
    expect column(tab, ".pick") == "NYJ 1, DET +3, None 4 lost, DET +1, BUF 4, CHI 2 lost"
    expect column(tab, ".is-viewer .player-name") == "bo"
    expect tab.attribute(test_tabs.in_row("cy", css(".banked")), "style") == "width: 10%;"
    expect tab.attribute(test_tabs.in_row("cy", css(".hoped")), "style") == "width: 60%;"
  })
}

test "the table tells apart two teams whose names begin alike" {
  play(() => {
    (admin, ann) = (signed_in("admin"), joined("ann"))
    week = add_week(admin, "Week 1")
    _ = add_game(admin, week, "Michigan", "Michigan State", 1h)
    fill_in(ann, week, ["Michigan"])
    fill_in(joined("bo"), week, ["Michigan State"])
    wait(1h)
    tab = table_tab(ann, week)
    expect column(tab, ".pick") == "Michigan 1, Michigan State 1"
    expect tab.texts(css("thead th")).last() == "Michigan at Michigan State"
  })
}

test "a finished week names its winner, even after a restart" {
  three_sheets((admin, bo, week) => {
    wait(4h)
    for team in ["Lions", "Bills", "Saints", "Colts"] { declare_winner(admin, week, team) }
    kill()
    start([])
    tab = table_tab(bo, week)
    expect column(tab, ".player-name") == "bo, cy, ann"
      and column(tab, ".outlook") == "Winner, Out, Out"
    expect column(tab, ".points") == "8, 4, 3" and column(tab, ".reachable") == "8, 4, 3"
  })
}

test "a table with no sheets says so" {
  play(() => {
    admin = signed_in("admin")
    tab = admin.open_tab("/weeks/{four_game_week(admin)}")
    tab.click("Table")
    expect tab.is_visible("Nobody has made a pick yet.")
  })
}

test "a what-if changes only the reader's table, and gives way to the real result" {
  three_sheets((admin, bo, week) => {
    wait(1h)
    tab = table_tab(bo, week)
    expect tab.texts(css(".stake")) == ["1 pick · 2 pts", "2 picks · 4 pts"]
    tab.click("What if Bears win?")
    expect column(tab, ".player-name") == "bo, cy, ann" and column(tab, ".reachable") == "10, 9, 7"
    expect column(table_tab(admin, week), ".points") == "0, 0, 0"
    tab.click(each("Show the real table", "What if Bears win?"))
    expect column(tab, ".points") == "0, 0, 0"

    tab.click("What if Bears win?")
    declare_winner(admin, week, "Lions")
    wait(5s)
    expect column(tab, ".points") == "3, 1, 0" and not tab.is_visible("Show the real table")
    expect tab.texts(css(".game-status")) == ["Lions won"]
  })
}

// Adds a week of two games in which only this player picks, and is right about their 2.
fn half_played_week(admin: TestClient, player: TestClient, year: Int, after: Duration) {
  week = add_week(admin, "Week 2", season: year)
  _ = add_game(admin, week, "Eagles", "Giants", after)
  _ = add_game(admin, week, "Browns", "Bengals", 99h)
  fill_in(player, week, ["Browns", "Giants"])
  wait(after)
  declare_winner(admin, week, "Giants")
}

test "a season adds up its own weeks, and counts only a finished one as a win" {
  three_sheets((admin, bo, week) => {
    half_played_week(admin, signed_in("ann"), 2026, 5h)
    half_played_week(admin, bo, 2025, 6h)
    for team in ["Lions", "Bills", "Saints", "Colts"] { declare_winner(admin, week, team) }

    tab = bo.open_tab("/season")
    expect tab.texts(css("thead th")) == ["Player", "Points", "Wins", "Week 2", "Week 1"]
    expect column(tab, ".player-name") == "bo, ann, cy" and column(tab, ".rank") == "1, 2, 3"
    expect column(tab, ".points") == "8, 5, 4" and column(tab, ".wins") == "1, 0, 0"
    expect column(tab, ".week-points") == "–, won with 8, 2, 3, –, 4"

    tab.click("2025")
    expect tab.texts(css("h1")) == ["2025 season"]
    expect column(tab, ".player-name") == "bo" and column(tab, ".points") == "2"
  })
}

test "a team that plays twice in a week is picked and scored in each game separately" {
  play(() => {
    (admin, ann, bo) = (signed_in("admin"), joined("ann"), joined("bo"))
    week = add_week(admin, "Week 1")
    first = add_game(admin, week, "Jets", "Bills", 1h)
    second = add_game(admin, week, "Jets", "Dolphins", 2h)
    ann.send(Server.sheets.pick(week, first, "Jets"))
    bo.send(Server.sheets.pick(week, first, "Bills"))
    bo.send(Server.sheets.pick(week, second, "Jets"))
    wait(2h)
    for game in admin.send(Server.sheets.mine(week)).games {
      admin.send(Server.games.set_outcome(Seen.of(game), some(:won(:away))))
    }

    tab = table_tab(ann, week)
    expect column(tab, ".player-name") == "bo, ann" and column(tab, ".points") == "2, 1"
    expect column(tab, ".outlook") == "Winner, Out"
  })
}

// Ann has won the only week of 2026, by 1 point to Bo's 0.
fn with_anns_win(scene: fn(Pool)) {
  play(() => {
    admin = signed_in("admin")
    pool = Pool(admin, one_game_week(admin))
    pool.ann.send(picking(pool.ann, pool.week, "Bills"))
    pool.bo.send(picking(pool.bo, pool.week, "Jets"))
    wait(1h)
    declare_winner(admin, pool.week, "Bills")
    scene(pool)
  })
}

test "a week that's moved to another season takes its points and its win along" {
  with_anns_win(pool => {
    name = pool.admin.send(Server.sheets.mine(pool.week)).week.name
    moved = Edit.of(name, WeekName { ..name, season: 2025 })
    _ = pool.admin.send(Server.weeks.rename(pool.week, moved))

    tab = pool.bo.open_tab("/season?year=2025")
    expect column(tab, ".player-name") == "ann, bo"
    expect column(tab, ".points") == "1, 0" and column(tab, ".wins") == "1, 0"

    tab.visit("/season?year=2026")
    expect tab.texts(css("h1")) == ["Season"] and tab.is_visible("Nobody has made a pick yet.")
  })
}

test "a winner who is renamed and disabled keeps the win, until the result is taken back" {
  with_anns_win(pool => {
    Pool { admin, ann, bo, week, .. } = pool
    _ = ann.send(Server.account.rename(Edit.of("ann", "Annie")))
    admin.send(Server.people.set_disabled(id_of(admin, "ann"), true))
    tab = bo.open_tab("/season")
    expect column(tab, ".player-name") == "Annie, bo"
    expect column(tab, ".points") == "1, 0" and column(tab, ".wins") == "1, 0"

    admin.send(Server.games.set_outcome(Seen.of(game_of(admin, week, "Bills")), none))
    wait(5s)
    expect column(tab, ".player-name") == "Annie, bo"
    expect column(tab, ".points") == "0, 0" and column(tab, ".wins") == "0, 0"
  })
}

test "a large pool's tables go on to a second page" {
  play(() => {
    admin = signed_in("admin")
    week = four_game_week(admin)
    for number in 1..=26 {
      fill_in(joined("p{number.zero_pad(2)}"), week, ["Lions"])
      wait(1m)
    }

    for address in ["/weeks/{week}?tab=standings", "/season"] {
      tab = admin.open_tab(address)
      tab.click("Next page")
      expect column(tab, ".player-name") == "p26"
    }
  })
}

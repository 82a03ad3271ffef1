// Every figure here was worked out by hand from the three sheets in `three_sheets`.
import test_tabs { css }
import server/scenarios { TestClient, kill, start, wait }
import ./account { joined, signed_in }
import ./helpers/organizing { add_game, add_week, declare_winner }
import ./helpers/pages { column, table_tab }
import ./helpers/playing { fill_in }
import ./helpers/pools { four_game_week }
import ./main { play }

with scenarios, test_tabs

// Each sheet is numbered from one up, and Cy leaves the Jets' game unpicked on 4. The scene is
// given the admin, Bo and the week.
fn three_sheets(scene: fn(TestClient, TestClient, Str)) {
  play(() => {
    (admin, bo) = (signed_in("admin"), joined("bo"))
    week = four_game_week(admin)
    fill_in(joined("ann"), week, ["Jets", "Texans", "Lions", "Rams"])
    fill_in(bo, week, ["Saints", "Bears", "Colts", "Bills"])
    fill_in(joined("cy"), week, ["Lions", "Rams", "Colts"])
    scene(admin, bo, week)
  })
}

test "before any kickoff, the table shows who's in and nothing more" {
  three_sheets((admin, _, week) => {
    tab = table_tab(admin, week)
    expect column(tab, ".player-name") == "ann, bo, cy"
      and column(tab, ".reachable") == "10, 10, 10"
    expect tab.is_visible("Picks for 4 games are sealed until kickoff.")
    expect admin.send(Server.tables.week(week)).entries
      .all(it => it.shown == [none, none, none, none])
  })
}

test "an open table shows each game's picks at its kickoff, and points as winners come in" {
  three_sheets((admin, bo, week) => {
    tab = table_tab(bo, week)
    wait(1h)
    expect column(tab, ".pick") == "DET 3, CHI 2, DET 1"

    declare_winner(admin, week, "Lions")
    wait(1h)
    expect tab.texts(css("thead th"))
      == ["Player", "Points", "Can reach", "NYJ at BUF", "CHI at DET"]
    expect column(tab, ".player-name") == "ann, cy, bo" and column(tab, ".rank") == "1, 2, 3"
    expect column(tab, ".points") == "3, 1, 0" and column(tab, ".reachable") == "10, 6, 8"
    expect column(tab, ".pick") == "NYJ 1, DET +3, None 4 lost, DET +1, BUF 4, CHI 2 lost"
    expect column(tab, ".is-viewer .player-name") == "bo"
    expect tab.attribute(test_tabs.in_row("cy", css(".banked")), "style") == "width: 10%;"
    expect tab.attribute(test_tabs.in_row("cy", css(".hoped")), "style") == "width: 60%;"
  })
}

test "the table tells apart two teams whose names begin alike" {
  play(() => {
    (admin, ann) = (signed_in("admin"), joined("ann"))
    week = add_week(admin, "Week 1")
    _ = add_game(admin, week, "Michigan", "Michigan State", 1h)
    fill_in(ann, week, ["Michigan"])
    fill_in(joined("bo"), week, ["Michigan State"])
    wait(1h)
    tab = table_tab(ann, week)
    expect column(tab, ".pick") == "Michigan 1, Michigan State 1"
    expect tab.texts(css("thead th")).last() == "Michigan at Michigan State"
  })
}

test "a finished week names its winner, even after a restart" {
  three_sheets((admin, bo, week) => {
    wait(4h)
    for team in ["Lions", "Bills", "Saints", "Colts"] { declare_winner(admin, week, team) }
    kill()
    start([])
    tab = table_tab(bo, week)
    expect column(tab, ".player-name") == "bo, cy, ann"
      and column(tab, ".outlook") == "Winner, Out, Out"
    expect column(tab, ".points") == "8, 4, 3" and column(tab, ".reachable") == "8, 4, 3"
  })
}

test "a table with no sheets says so" {
  play(() => {
    admin = signed_in("admin")
    tab = admin.open_tab("/weeks/{four_game_week(admin)}")
    tab.click("Table")
    expect tab.is_visible("Nobody has made a pick yet.")
  })
}

test "a what-if changes only the reader's table, and gives way to the real result" {
  three_sheets((admin, bo, week) => {
    wait(1h)
    tab = table_tab(bo, week)
    expect tab.texts(css(".stake")) == ["1 pick · 2 pts", "2 picks · 4 pts"]
    tab.click("What if Bears win?")
    expect column(tab, ".player-name") == "bo, cy, ann" and column(tab, ".reachable") == "10, 9, 7"
    expect column(table_tab(admin, week), ".points") == "0, 0, 0"
    tab.click(each("Show the real table", "What if Bears win?"))
    expect column(tab, ".points") == "0, 0, 0"

    tab.click("What if Bears win?")
    declare_winner(admin, week, "Lions")
    wait(5s)
    expect column(tab, ".points") == "3, 1, 0" and not tab.is_visible("Show the real table")
    expect tab.texts(css(".game-status")) == ["Lions won"]
  })
}

// Adds a week of two games in which only this player picks, and is right about their 2.
fn half_played_week(admin: TestClient, player: TestClient, year: Int, after: Duration) {
  week = add_week(admin, "Week 2", season: year)
  _ = add_game(admin, week, "Eagles", "Giants", after)
  _ = add_game(admin, week, "Browns", "Bengals", 99h)
  fill_in(player, week, ["Browns", "Giants"])
  wait(after)
  declare_winner(admin, week, "Giants")
}

test "a season adds up its own weeks, and counts only a finished one as a win" {
  three_sheets((admin, bo, week) => {
    half_played_week(admin, signed_in("ann"), 2026, 5h)
    half_played_week(admin, bo, 2025, 6h)
    for team in ["Lions", "Bills", "Saints", "Colts"] { declare_winner(admin, week, team) }

    tab = bo.open_tab("/season")
    expect tab.texts(css("thead th")) == ["Player", "Points", "Wins", "Week 2", "Week 1"]
    expect column(tab, ".player-name") == "bo, ann, cy" and column(tab, ".rank") == "1, 2, 3"
    expect column(tab, ".points") == "8, 5, 4" and column(tab, ".wins") == "1, 0, 0"
    expect column(tab, ".week-points") == "–, won with 8, 2, 3, –, 4"

    tab.click("2025")
    expect tab.texts(css("h1")) == ["2025 season"]
    expect column(tab, ".player-name") == "bo" and column(tab, ".points") == "2"
  })
}

test "a large pool's tables go on to a second page" {
  play(() => {
    admin = signed_in("admin")
    week = four_game_week(admin)
    for number in 1..=26 {
      fill_in(joined("p{number.zero_pad(2)}"), week, ["Lions"])
      wait(1m)
    }

    for address in ["/weeks/{week}?tab=standings", "/season"] {
      tab = admin.open_tab(address)
      tab.click("Next page")
      expect column(tab, ".player-name") == "p26"
    }
  })
}

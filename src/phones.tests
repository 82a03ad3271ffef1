// What can be read on a phone. These run in Chromium, since they need its layout.
import calls { Seen }
import test_tabs { BrowserTab, css }
import server/scenarios { TestClient }
import ./account { signed_in }
import ./games { add_game, game_of }
import ./games_page { games_tab }
import ./main { play }
import ./tiebreakers { make_tiebreaker }
import ./weeks { add_week }

with scenarios, test_tabs

// The first game is between these two teams, and the last is the tiebreaker.
fn week_opening_with(organizer: TestClient, away: Str, home: Str) -> Text {
  week = add_week(organizer, "Week 1")
  _ = add_game(organizer, week, away, home, 1h)
  _ = add_game(organizer, week, "Los Angeles Rams", "Los Angeles Chargers", 2h)
  _ = add_game(organizer, week, "Bengals", "Browns", 3h)
  make_tiebreaker(organizer, week, "Bengals")
  week
}

fn with_long_teams(scene: fn(TestClient, Str)) {
  play(() => {
    admin = signed_in("admin")
    scene(admin, week_opening_with(admin, "Washington Commanders", "Tampa Bay Buccaneers"))
  })
}

test "each pick button shows its team's whole name" {
  set_time_limit(2m)
  with_long_teams((admin, week) => {
    tab = admin.open_tab("/weeks/{week}")
    tab.resize(each(360, 390), 800)
    expect tab.texts(css(".team .name")) == [
      "Bengals",
      "Browns",
      "Los Angeles Rams",
      "Los Angeles Chargers",
      "Washington Commanders",
      "Tampa Bay Buccaneers",
    ]
    expect not tab.overflows_horizontally(css(".team .name"))
  })
}

test "the tiebreaker's menu button is beside its game" {
  set_time_limit(2m)
  with_long_teams((_, week) => {
    tab = games_tab(week)
    tab.resize(each(360, 390), 800)
    expect_menu_beside(tab, "Bengals at Browns")
  })
}

fn expect_menu_beside(tab: BrowserTab, title: Str) {
  (game, menu) =
    (tab.bounding_box(css(".games li > div", showing: title)), tab.bounding_box("Change {title}"))
  expect menu.x >= game.x + game.width
  expect game.y <= menu.y + menu.height / 2.0 <= game.y + game.height
}

test "a game's three result buttons can be read whole, without scrolling sideways" {
  set_time_limit(2m)
  with_long_teams((admin, week) => {
    admin.send(Server.games.lock_now(Seen.of(game_of(admin, week, "Washington Commanders"))))
    tab = games_tab(week)
    tab.resize(each(360, 390), 800)
    expect tab.texts(css(".segmented > button"))
      == ["Washington Commanders", "Tampa Bay Buccaneers", "No winner"]
    expect not tab.overflows_horizontally(css(".segmented > button"))
    expect not tab.overflows_horizontally(css("html"))
  })
}

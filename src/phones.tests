// What can be read on a phone. These run in Chromium, since they need its layout.
import calls { Edit }
import test_tabs { BoundingBox, BrowserTab, css }
import server/scenarios { TestClient, wait }
import ./account { joined, signed_in }
import ./helpers/organizing {
  add_game, add_week, declare_winner, enter_total, lock, make_tiebreaker,
}
import ./helpers/pages { column, games_tab }
import ./helpers/playing { guessing, picking }
import ./helpers/pools { one_game_week }
import ./main { play }

with scenarios, test_tabs

// The first game is between these two teams, and the last is the tiebreaker.
fn week_opening_with(organizer: TestClient, away: Str, home: Str) -> Text {
  week = add_week(organizer, "Week 1")
  _ = add_game(organizer, week, away, home, 1h)
  _ = add_game(organizer, week, "Los Angeles Rams", "Los Angeles Chargers", 2h)
  _ = add_game(organizer, week, "Bengals", "Browns", 3h)
  make_tiebreaker(organizer, week, "Bengals")
  week
}

fn with_long_teams(scene: fn(TestClient, Str)) {
  play(() => {
    admin = signed_in("admin")
    scene(admin, week_opening_with(admin, "Washington Commanders", "Tampa Bay Buccaneers"))
  })
}

test "each pick button shows its team's whole name" {
  set_time_limit(2m)
  with_long_teams((admin, week) => {
    tab = admin.open_tab("/weeks/{week}")
    tab.resize(each(360, 390), 800)
    expect tab.texts(css(".team .team-name")) == [
      "Bengals",
      "Browns",
      "Los Angeles Rams",
      "Los Angeles Chargers",
      "Washington Commanders",
      "Tampa Bay Buccaneers",
    ]
    expect not tab.overflows_horizontally(css(".team .team-name"))
  })
}

test "the tiebreaker's menu button is beside its game" {
  set_time_limit(2m)
  with_long_teams((_, week) => {
    tab = games_tab(week)
    tab.resize(each(360, 390), 800)
    expect_menu_beside(tab, "Bengals at Browns")
  })
}

fn expect_menu_beside(tab: BrowserTab, title: Str) {
  (game, menu) =
    (tab.bounding_box(css(".games li > div", showing: title)), tab.bounding_box("Change {title}"))
  expect menu.x >= game.x + game.width
  expect game.y <= menu.y + menu.height / 2.0 <= game.y + game.height
}

test "a game's three result buttons can be read whole, without scrolling sideways" {
  set_time_limit(2m)
  with_long_teams((admin, week) => {
    lock(admin, week, "Washington Commanders")
    tab = games_tab(week)
    tab.resize(each(360, 390), 800)
    expect tab.texts(css(".segmented > button"))
      == ["Washington Commanders", "Tampa Bay Buccaneers", "No winner"]
    expect not tab.overflows_horizontally(css(".segmented > button"))
    expect not tab.overflows_horizontally(css("html"))
  })
}

// The last of these are as long and as wide as a team's name can be.
table Teams  | away: Str                                  | home: Str {
  short      | "Jets"                                     | "Bills"
  in_full    | "Washington Commanders"                    | "Tampa Bay Buccaneers"
  many_words | "Northwestern Massachusetts State Bears A" | "Northwestern Massachusetts State Bears B"
  one_word   | "WWWWWWWWWWWWWWWWWWWWWWWWWWWWWWWWWWWWWWWA" | "WWWWWWWWWWWWWWWWWWWWWWWWWWWWWWWWWWWWWWWB"
}

test "every button on a week's tabs shows its whole label, on the screen and clear of the others" {
  set_time_limit(5m)
  play(() => {
    (admin, teams) = (signed_in("admin"), Teams.all[each(0..Teams.all.size)])
    week = week_opening_with(admin, teams.away, teams.home)
    if each(false, true) { make_tiebreaker(admin, week, teams.away) }
    tab = admin.open_tab("/weeks/{week}")
    tab.resize(360, 800)
    tab.click("Number for Bengals at Browns")
    expect not tab.overflows_horizontally(css("[role=listbox], [role=option]"))
    tab.press("escape")
    tab.click("Pick {teams.home}")
    expect_readable_buttons(tab)
    lock(admin, week, teams.away)
    expect_readable_buttons(tab)
    declare_winner(admin, week, teams.home)
    expect_readable_buttons(tab)
  })
}

// A table scrolls sideways by design, so its headings are left out.
const buttons = ".week-panel button:not(table *)"

fn expect_readable_buttons(tab: BrowserTab) {
  wait(3s)
  for screen in ["Table", "Games and winners", "My sheet"] {
    tab.click(screen)
    for width in [360, 390, 700, 1280] {
      tab.resize(width, 800)
      expect not tab.overflows_horizontally(css("html"))
      if tab.count(css(buttons)) == 0 { continue }
      expect not tab.overflows_horizontally(css("{buttons}, {buttons} :not(svg, svg *)"))
      boxes = tab.bounding_boxes(css(buttons))
      for i, box in boxes {
        expect box.x >= 0.0 and box.x + box.width <= F64(width)
        expect not boxes[..i].any(other => other.overlaps(box))
      }

      // A label that wraps mustn't spill over the top or the bottom.
      for label in tab.bounding_boxes(css("{buttons}, {buttons} > *")) {
        expect boxes.any(box => contains(box, label))
      }

      if screen == "Games and winners" {
        for title in tab.texts(css(".games li:has([aria-haspopup]) b")) {
          expect_menu_beside(tab, title)
        }
      }
    }
  }
}

fn contains(outer: BoundingBox, inner: BoundingBox) -> Bool {
  outer.x <= inner.x
    and inner.x + inner.width <= outer.x + outer.width
    and outer.y <= inner.y
    and inner.y + inner.height <= outer.y + outer.height
}

// The first of these players wins a week, and the rest are out.
fn with_players(names: [Str], has_tiebreaker: Bool, scene: fn(TestClient, Str)) {
  play(() => {
    admin = signed_in("admin")
    week = one_game_week(admin)
    if has_tiebreaker { make_tiebreaker(admin, week, "Jets") }
    for i, name in names {
      player = joined("player{i}")
      _ = player.send(Server.account.rename(Edit.of("player{i}", name)))
      player.send(picking(player, week, if i == 0 { "Bills" } else { "Jets" }))
      if has_tiebreaker { player.send(guessing(player, week, 200)) }
    }

    wait(1h)
    declare_winner(admin, week, "Bills")
    if has_tiebreaker { enter_total(admin, week, some(:scored(0))) }
    scene(admin, week)
  })
}

test "both tables tell Christopher A from Christopher B, and show their points" {
  set_time_limit(2m)
  names: [Str] = ["Christopher B", "Christopher A", "Michael Johnson", "Michael Jones"]
  with_players(names, has_tiebreaker: false, (admin, week) => {
    tab = admin.open_tab(each("/weeks/{week}?tab=standings", "/season"))
    expect column(tab, "tr:has(.outlook.warning, .is-win) .player-name") == "Christopher B"
    expect tab.texts(css(".player-name")).sorted() == names.map(it => Text(it)).sorted()
    expect column(tab, ".points") == "1, 0, 0, 0"
    for width in [360, 390] {
      tab.resize(width, 800)
      expect not tab.overflows_horizontally(css(".player-name"))
      for box in tab.bounding_boxes(css(".points")) { expect box.x + box.width <= F64(width) }
    }
  })
}

test "any name of up to 40 characters is whole in both tables, with its points and guess in view" {
  set_time_limit(5m)
  longest: Text = each("W".repeat(40), "語".repeat(40), "W ".repeat(19) + "WW")
  names: [Str] = [longest, "Maria-Guadalupe Featherstonehaugh-Wright", "Al"]
  with_players(names, has_tiebreaker: each(false, true), (admin, week) => {
    for address in ["/weeks/{week}?tab=standings", "/season"] {
      tab = admin.open_tab(address)
      expect tab.texts(css(".player-name")).sorted() == names.map(it => Text(it)).sorted()
      for width in [360, 390, 700, 1280] {
        tab.resize(width, 800)
        expect not tab.overflows_horizontally(css("html, .player, .player-name"))
        cells = tab.bounding_boxes(css("tbody tr > *"))
        for box in tab.bounding_boxes(css(".player-name, .outlook, .points, .guess")) {
          expect box.x >= 0.0 and box.x + box.width <= F64(width)
          expect cells.any(cell => contains(cell, box))
        }
      }

      tab.close()
    }
  })
}

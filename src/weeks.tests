import test_tabs { css, open_tab }
import server/scenarios { anonymous, wait }
import ./account { join_by_form, joined, signed_in }
import ./helpers/organizing { add_game, add_week, declare_winner }
import ./helpers/pools { one_game_week, with_anns_sheet }
import ./main { play }

with scenarios

test "a new pool has no weeks, and only a player may ask" with test_tabs {
  play(() => {
    tab = open_tab("/")
    join_by_form(tab, "ann")
    expect tab.is_visible("No weeks yet")
    expect anonymous().send(Server.weeks.list()) fails e and e.kind is :signed_out
  })
}

test "the form suggests the next week of the latest season" with test_tabs {
  play(() => {
    admin = signed_in("admin")
    _ = add_week(admin, "Week 1")
    _ = add_week(admin, "Week 1", season: 2025)
    tab = admin.open_tab("/weeks")
    expect tab.value("New week") == "Week 2" and tab.value("Season's year") == "2026"

    tab.type("New week", "week 1 ")
    tab.click("Add week")
    expect tab.is_visible("The 2026 season already has a week with that name.")
    tab.type("New week", "Wild Card")
    tab.click("Add week")
    expect tab.is_visible("Wild Card")
  })
}

test "a player can't add, rename or delete a week" with test_tabs {
  play(() => {
    (admin, ann) = (signed_in("admin"), joined("ann"))
    week = Week { id: add_week(admin, "Week 1"), name: WeekName { title: "Week 1", season: 2026 } }
    other_name = WeekName { title: "Openers", season: 2026 }
    renaming = Server.weeks.rename(week.id, Edit.of(week.name, other_name))
    expect not ann.open_tab("/weeks").is_visible("Add week")
    expect ann.send(Server.weeks.add(other_name)) fails e and e.kind is :forbidden
    expect ann.send(renaming) fails e and e.kind is :forbidden
    expect ann.send(Server.weeks.delete(Seen.of(week))) fails e and e.kind is :forbidden

    expect admin.send(renaming) == other_name
    expect admin.send(Server.weeks.delete(Seen.of(week))) fails e and e.code == "changed_elsewhere"
    admin.send(Server.weeks.delete(Seen.of(Week { ..week, name: other_name })))
    expect ann.send(Server.weeks.list()).is_empty()
  })
}

test "the first week leads the organizer to its games, and a waiting player to its sheet"
    with test_tabs {
  play(() => {
    (organizer, player) = (signed_in("admin").open_tab("/"), joined("ann").open_tab("/"))
    organizer.click("Add week")
    wait(5s)
    expect organizer.is_visible("Add game")
    expect player.is_visible("This week's games haven't been entered yet.")
  })
}

test "the first screen is the week that's being played" with test_tabs {
  with_anns_sheet((ann, _) => {
    admin = signed_in("admin")
    _ = add_week(admin, "Week 3")
    _ = add_game(admin, add_week(admin, "Week 2"), "Eagles", "Giants", 48h)
    for (time, title) in [(0h, "Week 1"), (15h, "Week 1"), (2h, "Week 2"), (99h, "Week 2")] {
      wait(time)
      tab = ann.open_tab("/")
      expect tab.texts(css("h1")) == [title]
      tab.close()
    }

    tab = ann.open_tab("/")
    tab.click("Previous week")
    expect tab.texts(css("h1")) == ["Week 1"] and not tab.is_visible("Previous week")
  })
}

test "the app stays on a week for 12 hours after its kickoff" with test_tabs {
  play(() => {
    admin = signed_in("admin")
    _ = one_game_week(admin)
    _ = add_game(admin, add_week(admin, "Week 2"), "Eagles", "Giants", 24h * 4)

    // That game is at 10:00 AM, and these waits end at 9:58 PM and 10:01 PM.
    for (time, title) in [(12h + 58m, "Week 1"), (3m, "Week 2")] {
      wait(time)
      tab = admin.open_tab("/")
      expect tab.texts(css("h1")) == [title]
      tab.close()
    }
  })
}

test "the list of weeks says what's left to do, and what was earned" with test_tabs {
  with_anns_sheet((ann, week) => {
    admin = signed_in("admin")
    _ = add_week(admin, "Week 3")
    second = add_week(admin, "Week 2")
    _ = add_game(admin, second, "Eagles", "Giants", 3h)
    _ = add_game(admin, second, "Browns", "Bengals", 48h)
    tab = ann.open_tab("/weeks")
    expect tab.texts(css(".week-card b")) == ["Week 3", "Week 2", "Week 1"]
    expect tab.texts(css(".week-card .badge")) == ["No games yet", "2 left to pick", "Picks are in"]

    wait(4h)
    for team in ["Lions", "Jets", "Saints"] { declare_winner(admin, week, team) }
    tab.reload()
    expect tab.texts(css(".week-card .badge")) == ["No games yet", "1 left to pick", "In play"]
    expect tab.texts(css(".earned")) == ["0 points", "0 points", "4 points"]
    declare_winner(admin, week, "Colts")
    tab.reload()
    expect tab.is_visible("Final")
  })
}

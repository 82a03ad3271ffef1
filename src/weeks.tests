import test_tabs { open_tab }
import server/scenarios { TestClient, anonymous }
import ./account { join_by_form, joined, signed_in }
import ./main { play }

with scenarios

pub fn add_week(organizer: TestClient, title: Str, season: Int = 2026) -> Text {
  organizer.send(Server.weeks.add(WeekName { title, season }))
}

test "a new pool has no weeks, and only a player may ask" with test_tabs {
  play(() => {
    tab = open_tab("/")
    join_by_form(tab, "ann")
    expect tab.is_visible("No weeks yet")
    expect anonymous().send(Server.weeks.list()) fails e and e.kind is :signed_out
  })
}

test "the form suggests the next week of the latest season" with test_tabs {
  play(() => {
    admin = signed_in("admin")
    _ = add_week(admin, "Week 1")
    _ = add_week(admin, "Week 1", season: 2025)
    tab = admin.open_tab("/")
    expect tab.value("New week") == "Week 2" and tab.value("Season") == "2026"

    tab.type("New week", "week 1 ")
    tab.click("Add week")
    expect tab.is_visible("The 2026 season already has a week with that name.")
    tab.type("New week", "Wild Card")
    tab.click("Add week")
    expect tab.is_visible("Wild Card")
  })
}

test "a player can't add, rename or delete a week" with test_tabs {
  play(() => {
    (admin, ann) = (signed_in("admin"), joined("ann"))
    week = Week { id: add_week(admin, "Week 1"), name: WeekName { title: "Week 1", season: 2026 } }
    other_name = WeekName { title: "Openers", season: 2026 }
    renaming = Server.weeks.rename(week.id, Edit.of(week.name, other_name))
    expect not ann.open_tab("/").is_visible("Add week")
    expect ann.send(Server.weeks.add(other_name)) fails e and e.kind is :forbidden
    expect ann.send(renaming) fails e and e.kind is :forbidden
    expect ann.send(Server.weeks.delete(Seen.of(week))) fails e and e.kind is :forbidden

    expect admin.send(renaming) == other_name
    expect admin.send(Server.weeks.delete(Seen.of(week))) fails e and e.code == "changed_elsewhere"
    admin.send(Server.weeks.delete(Seen.of(Week { ..week, name: other_name })))
    expect ann.send(Server.weeks.list()).is_empty()
  })
}

// "Still to pick", on an organizer's screen that stays open.
import calls { Edit }
import test_tabs { BrowserTab, css }
import server/scenarios { anonymous, wait }
import ./account { joined, signed_in }
import ./helpers/organizing { add_week, next_monday, thursday }
import ./helpers/pages { games_tab, use_menu }
import ./helpers/playing { picking, swap_of }
import ./helpers/pools { with_stragglers }
import ./people { id_of }
import ./sheets

with scenarios, test_tabs

// The list's time, its count and its names, once the page has had time to ask again.
fn shown(tab: BrowserTab) -> List<Text> {
  wait(3s)
  tab.texts(css(".still-to-pick :is(p, b, li)"))
}

const on_wednesday = "For the lock on Wed, Mar 3, 8:00 PM"
const on_thursday = "For the lock on Thu, Mar 4, 8:00 PM"
const on_sunday = "For the lock on Sun, Mar 7, 1:00 PM"
const on_monday = "For the lock on Mon, Mar 8, 8:00 PM"

test "names leave the list as their picks are made" {
  set_time_limit(2m)
  with_stragglers(pool => {
    tab = games_tab(pool.week)
    expect shown(tab) == [on_thursday, "2 players", "cy", "Dee"] and tab.is_visible("Still to pick")
    pool.cy.send(picking(pool.cy, pool.week, "Cowboys"))
    expect shown(tab) == [on_thursday, "1 player", "Dee"]
    pool.dee.send(picking(pool.dee, pool.week, "Eagles"))
    expect shown(tab) == [on_thursday, "Everyone has picked"]
  })
}

test "at a kickoff the list moves on, and then needs a pick in each of Sunday's games" {
  set_time_limit(2m)
  with_stragglers(pool => {
    wait(thursday - 1m)
    tab = games_tab(pool.week)
    expect shown(tab) == [on_thursday, "2 players", "cy", "Dee"]
    wait(1m)
    expect shown(tab) == [on_sunday, "3 players", "Bo", "cy", "Dee"]
    pool.bo.send(picking(pool.bo, pool.week, "Saints"))
    expect shown(tab) == [on_sunday, "2 players", "cy", "Dee"]
    pool.dee.send(picking(pool.dee, pool.week, "Bears"))
    expect shown(tab) == [on_sunday, "2 players", "cy", "Dee"]
  })
}

test "the list goes at the last kickoff, and a week with no games has none" {
  set_time_limit(2m)
  with_stragglers(pool => {
    _ = add_week(pool.admin, "Week 2")
    wait(next_monday - 1m)
    tab = games_tab(pool.week)
    expect shown(tab) == [on_monday, "2 players", "Bo", "Dee"]
    tab.click("Next week")
    expect shown(tab).is_empty() and tab.texts(css("h1")) == ["Week 2"]
    tab.click("Previous week")
    expect shown(tab) == [on_monday, "2 players", "Bo", "Dee"]
    wait(1m)
    expect shown(tab).is_empty() and not tab.is_visible("Still to pick")
  })
}

test "the list follows a game that's brought forward, and then locked" {
  set_time_limit(2m)
  with_stragglers(pool => {
    tab = games_tab(pool.week)
    use_menu(tab, "Jets at Bills", "Edit")
    tab.type("Kickoff", "2027-03-03T20:00")
    tab.click("Save")
    expect shown(tab) == [on_wednesday, "2 players", "Bo", "Dee"]
    use_menu(tab, "Jets at Bills", "Lock now")
    tab.click("Lock it")
    expect shown(tab) == [on_thursday, "2 players", "cy", "Dee"]
  })
}

test "an edit that drops a team says that the list won't name its backers" {
  set_time_limit(2m)
  with_stragglers(pool => {
    tab = games_tab(pool.week)
    use_menu(tab, "Cowboys at Eagles", "Edit")
    tab.type("Home", "Philadelphia Eagles")
    expect not tab.has_text(css("dialog"), "Still to pick")
    tab.type("Home", "Browns")
    expect tab.has_text(css("dialog"), "“Still to pick” won't name those who picked them")
    tab.click("Save")
    expect shown(tab) == [on_thursday, "2 players", "cy", "Dee"]
    expect tab.is_visible("Cowboys at Browns")
  })
}

test "a swap isn't a pick, and only those who have joined and aren't disabled count" {
  set_time_limit(2m)
  with_stragglers(pool => {
    (admin, dee, tab) = (copy pool.admin, copy pool.dee, games_tab(pool.week))
    dee.send(Server.sheets.swap(pool.week, [swap_of(dee, pool.week, "Eagles", "Bills")]))
    admin.send(Server.people.invite("Eli", "eli@example.com", :player))

    // Gil has asked for his code, but never enters it.
    _ = anonymous().post_call(Server.account.join("Gil", "gil@example.com", "a-password", none))
    expect shown(tab) == [on_thursday, "2 players", "cy", "Dee"]
    admin.send(Server.people.set_disabled(id_of(admin, "Dee"), true))
    expect shown(tab) == [on_thursday, "1 player", "cy"]
    admin.send(Server.people.set_disabled(id_of(admin, "Dee"), false))
    _ = joined("Fay")
    expect shown(tab) == [on_thursday, "3 players", "cy", "Dee", "Fay"]
  })
}

test "a player only sees the list while they're an organizer" {
  set_time_limit(2m)
  with_stragglers(pool => {
    (tab, bo_id) = (pool.bo.open_tab("/weeks/{pool.week}?tab=games"), id_of(pool.admin, "Bo"))
    expect shown(tab).is_empty() and not tab.received_text().contains("Dee")
    pool.admin.send(Server.people.set_role(bo_id, :organizer))
    expect shown(tab) == [on_thursday, "2 players", "cy", "Dee"]
    pool.admin.send(Server.people.set_role(bo_id, :player))
    expect shown(tab).is_empty() and not tab.is_visible("Games and winners")
  })
}

test "a phone shows all of 40 names without scrolling sideways, even the longest" {
  set_time_limit(3m)
  with_stragglers(pool => {
    var names = List.filled_by(38, i => "Player{i + 10}")
    for name in names { _ = joined(name) }
    longest: Text = "W".repeat(100)
    _ = signed_in("Player47").send(Server.account.rename(Edit.of("Player47", longest)))
    names[37] = longest

    tab = games_tab(pool.week)
    tab.resize(390, 800)
    heading: List<Text> = [on_thursday, "40 players", "cy", "Dee"]
    expect shown(tab) == heading + names
    expect not tab.overflows_horizontally(css("html"))
    for box in tab.bounding_boxes(css(".stragglers > li")) {
      expect box.x >= 0.0 and box.x + box.width <= 390.0
    }

    expect not tab.overflows_horizontally(css(".stragglers > li", text: longest))
    expect tab.bounding_box(css(".still-to-pick")).y < tab.bounding_box(css(".games")).y
  })
}

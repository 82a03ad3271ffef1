// The organizer's Games tab.
import calls { Seen }
import test_tabs { css }
import server/scenarios { wait }
import ./account { joined, sign_in_by_form, signed_in }
import ./games
import ./helpers/organizing {
  add_game, add_week, declare_winner, edit_game, game_of, locking, monday,
}
import ./helpers/pages { games_tab, use_menu }
import ./helpers/pools { four_game_week }
import ./main { play }

with scenarios, test_tabs

test "the organizer adds games in their own time zone, and a lost reply doesn't add one twice" {
  play(() => {
    admin = signed_in("admin")
    week = add_week(admin, "Week 1")
    tab = test_tabs.open_blank_tab()
    tab.set_time_zone("America/New_York")
    tab.visit("/weeks/{week}?tab=games")
    sign_in_by_form(tab, "admin", "a-password")
    tab.type("Away team", "green")
    tab.click(test_tabs.role(:option, name: "Packers"))
    tab.type("Home team", "Hamilton")
    tab.type("Kickoff, your time", "2027-03-01T03:00")
    tab.click("Add game")
    expect tab.is_visible("That time has passed. Choose a kickoff that's still to come.")

    tab.type("Kickoff, your time", "2027-03-01T13:00")
    tab.set_network(:lost_reply(1))
    tab.click("Add game")
    wait(30s)
    expect tab.texts(css(".games b")) == ["Packers at Hamilton"]
    expect tab.texts(css(".games small")) == ["Mon, Mar 1, 1:00 PM"]
    expect game_of(admin, week, "Packers").matchup.kickoff == monday + 9h
    expect tab.value("Away team") == "" and tab.value("Kickoff, your time") == "2027-03-01T13:00"
  })
}

test "the organizer edits a game, removes one, and locks one early" {
  play(() => {
    tab = games_tab(four_game_week(signed_in("admin")))
    use_menu(tab, "Bears at Lions", "Edit")
    tab.type("Kickoff", "2027-03-01T20:00")
    tab.click("Save")
    use_menu(tab, "Jets at Bills", "Remove")
    tab.click("Remove it")
    use_menu(tab, "Colts at Texans", "Lock now")
    tab.click("Lock it")

    expect tab.texts(css(".games b")) == ["Colts at Texans", "Rams at Saints", "Bears at Lions"]
    tab.click("Change Rams at Saints")
    expect tab.is_visible("Lock now") and not tab.is_visible("Remove")
  })
}

test "a game asks for its winner at kickoff, which can be corrected or taken back" {
  set_time_limit(2m)
  play(() => {
    admin = signed_in("admin")
    week = four_game_week(admin)
    tab = games_tab(week)
    expect not tab.is_visible("Who won?")
    wait(1h)
    tab.click("Bears won")
    expect game_of(admin, week, "Bears").status == :final(:won(:away))
    tab.click("Lions won")
    expect tab.texts(css(".games [aria-pressed=true]")) == ["Lions"]
    tab.click("Lions won")
    expect tab.is_visible("Who won?")
  })
}

test "the organizer renames an empty week and deletes it, and a player is offered neither" {
  play(() => {
    week = add_week(signed_in("admin"), "Week 1")
    expect not joined("ann").open_tab("/weeks/{week}?tab=games").is_visible("Rename")
    tab = games_tab(week)
    tab.type("Week's name", "Openers")
    tab.click("Rename")
    expect tab.texts(css("h1")) == ["Openers"]
    tab.click("Delete week")
    expect tab.is_visible("No weeks yet")
  })
}

test "a game that's being typed in as the week begins can still be added" {
  set_time_limit(2m)
  play(() => {
    tab = games_tab(four_game_week(signed_in("admin")))
    wait(59m)
    tab.type("Away team", "Hamilton")
    tab.type("Home team", "Toronto")
    tab.type("Kickoff, your time", "2027-03-01T20:00")
    wait(2m)
    expect tab.value("Away team") == "Hamilton"
    expect tab.is_visible("This week has begun, so a game that you add can't be removed.")
    tab.click("Add game")
    expect tab.texts(css(".games b")).last() == "Hamilton at Toronto"
  })
}

type Event = kickoff | lock | winner | addition | reschedule | removal

test "each of the organizer's forms keeps its typing, whatever happens to another game" {
  set_time_limit(3m)
  play(() => {
    admin = signed_in("admin")
    week = four_game_week(admin)
    (tab, other) = (games_tab(week), game_of(admin, week, "Bears"))
    field = each("Away team", "Week's name", "Away")
    if field == "Away" { use_menu(tab, "Colts at Texans", "Edit") }

    tab.type(field, "Hamilton")
    match Event.all[each(0..Event.all.size)] {
      :kickoff => wait(1h)
      :lock => admin.send(locking(other))
      :winner => {
        wait(1h)
        declare_winner(admin, week, "Bears")
      }
      :addition => _ = add_game(admin, week, "Eagles", "Giants", 30m)
      :reschedule => edit_game(admin, other, it => { it.kickoff += 9h })
      :removal => admin.send(Server.games.remove(Seen.of(other)))
    }

    wait(5s)
    expect tab.value(field) == "Hamilton"
  })
}

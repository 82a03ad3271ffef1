// The tiebreaker on the organizer's Games tab.
import test_tabs { BrowserTab, css }
import server/scenarios { wait }
import ./account { signed_in }
import ./helpers/organizing { enter_total, make_tiebreaker, tiebreaker_of }
import ./helpers/pages { games_tab, use_menu }
import ./helpers/pools { four_game_week }
import ./main { play }

with scenarios, test_tabs

fn menu_of(tab: BrowserTab, game: Str) -> Text {
  tab.click("Change {game}")
  items = tab.texts(css("[role=menuitem]"))
  tab.press("escape")
  items.join(", ")
}

fn marked(tab: BrowserTab) -> List<Text> { tab.texts(css(".games li:has(.badge.primary) b")) }

const no_tiebreaker = "This week has no tiebreaker. You can choose one from a game's menu."

test "the list marks the tiebreaker, and warns before it's moved, cleared or removed" {
  play(() => {
    tab = games_tab(four_game_week(signed_in("admin")))
    expect tab.is_visible(no_tiebreaker)
    use_menu(tab, "Jets at Bills", "Make tiebreaker")
    expect marked(tab) == ["Jets at Bills"] and not tab.is_visible(no_tiebreaker)

    for (answer, game) in [("Cancel", "Jets at Bills"), ("Choose it", "Rams at Saints")] {
      use_menu(tab, "Rams at Saints", "Make tiebreaker")
      expect tab.is_visible(
        "Any guesses for Jets at Bills will stop counting, and players must guess again."
      )
      tab.click(answer)
      expect marked(tab) == [game]
    }

    (item, warning, answer) = each(
      ("Clear tiebreaker", "Any guesses for Rams at Saints will stop counting.", "Clear it"),
      ("Remove", "So do any guesses, and the week will have no tiebreaker.", "Remove it"),
    )
    use_menu(tab, "Rams at Saints", item)
    expect tab.has_text(css("dialog"), warning)
    tab.click(answer)
    expect marked(tab).is_empty() and tab.is_visible(no_tiebreaker)
  })
}

test "once the week has begun, a tiebreaker can be chosen just once" {
  set_time_limit(2m)
  play(() => {
    tab = games_tab(four_game_week(signed_in("admin")))
    wait(1h)
    use_menu(tab, "Jets at Bills", "Make tiebreaker")
    expect tab.is_visible("This week has begun, so it can't be moved or cleared afterwards.")
    tab.click("Choose it")
    expect marked(tab) == ["Jets at Bills"]
    for game in ["Jets at Bills", "Rams at Saints"] {
      expect menu_of(tab, game) == "Edit, Lock now"
    }

    use_menu(tab, "Jets at Bills", "Lock now")
    expect tab.has_text(css("dialog"), "Everyone's picks and guesses for it will be shown")
  })
}

test "a move is refused if its warning was about another game" {
  play(() => {
    admin = signed_in("admin")
    week = four_game_week(admin)
    make_tiebreaker(admin, week, "Jets")
    tab = games_tab(week)
    use_menu(tab, "Rams at Saints", "Make tiebreaker")
    make_tiebreaker(admin, week, "Colts")
    wait(5s)
    tab.click("Choose it")
    expect tab.has_text(css("body"), "The tiebreaker has changed since you saw it.")
    expect tiebreaker_of(admin, week).matchup.away == "Colts"
  })
}

const total_field = "Total points in Bears at Lions"

fn total_status(tab: BrowserTab) -> List<Text> { tab.texts(css(".total-form .badge")) }

test "the tiebreaker asks for its total at kickoff, which can be corrected or taken back" {
  set_time_limit(2m)
  play(() => {
    admin = signed_in("admin")
    week = four_game_week(admin)
    make_tiebreaker(admin, week, "Bears")
    tab = games_tab(week)
    expect total_status(tab).is_empty()
    wait(1h)
    tab.type(total_field, "201")
    tab.click("Save total")
    expect tab.is_visible("Enter a whole number from 0 to 200.")
    expect total_status(tab) == ["What's the total?"]

    for points in [44, 0] {
      tab.type(total_field, "{points}")
      tab.click("Save total")
      expect total_status(tab) == ["Saved: {points}"] and tab.value(total_field) == "{points}"
    }

    tab.click("Lions won")
    tab.click("No total")
    expect total_status(tab) == ["Saved: no total"] and tab.value(total_field) == ""
    tab.click("Take back")
    expect total_status(tab) == ["What's the total?"] and tiebreaker_of(admin, week).total is none
  })
}

test "a total that comes in while another is being typed isn't overwritten by the first press" {
  play(() => {
    admin = signed_in("admin")
    week = four_game_week(admin)
    make_tiebreaker(admin, week, "Bears")
    wait(1h)
    tab = games_tab(week)
    tab.type(total_field, "45")
    enter_total(admin, week, some(:scored(44)))
    wait(5s)
    for expected in ["Saved: 44", "Saved: 45"] {
      tab.click("Save total")
      expect total_status(tab) == [expected]
    }
  })
}

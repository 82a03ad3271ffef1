// A player's guess on their sheet and in their list of weeks, and the warning about an edit.
import test_tabs { BrowserTab, css }
import server/scenarios { wait }
import ./helpers/organizing { clear_tiebreaker, game_of, make_tiebreaker, rename }
import ./helpers/pages { games_tab, use_menu }
import ./helpers/pools { Pool, with_guesses }

with scenarios, test_tabs

fn enter_guess(tab: BrowserTab, text: Str) {
  tab.type("Your guess", text)
  tab.press("enter")
}

fn status(tab: BrowserTab) -> Text { tab.texts(css(".guess-field .badge")).join(", ") }

test "a missing guess is asked for until it's made, or can't be" {
  set_time_limit(2m)
  with_guesses(pool => {
    (tab, list) = (pool.cy.open_tab("/weeks/{pool.week}"), pool.cy.open_tab("/weeks"))
    expect status(tab) == "No guess yet" and tab.is_visible("Tiebreaker: Jets at Bills")
    expect list.texts(css(".week-card .badge")) == ["Picks are in", "No guess yet"]
    match each("guess", "clear", "kickoff") {
      "guess" => {
        tab.type("Your guess", "0")
        expect status(tab) == "Not saved yet"
        tab.press(each("enter", "tab"))
        expect status(tab) == "Guess saved" and pool.guesses() == "41 48 0 44"
        wait(2h)
        expect tab.is_visible("You guessed 0.")
      }
      "clear" => clear_tiebreaker(pool.admin, pool.week)
      else => {
        wait(2h)
        expect tab.is_visible("You made no guess.")
      }
    }

    wait(5s)
    list.reload()
    expect status(tab) == "" and not list.is_visible("No guess yet")
  })
}

test "only a whole number from 0 to 200 is saved, and a blank leaves the guess as it was" {
  set_time_limit(2m)
  with_guesses(pool => {
    wait(1h)
    tab = pool.ann.open_tab("/weeks/{pool.week}")
    for text in ["-1", "201", "41.5"] {
      enter_guess(tab, text)
      expect status(tab) == "Not saved yet" and pool.guesses() == "41 48 ? 44"
      expect tab.is_visible("Enter a whole number from 0 to 200.")
    }

    enter_guess(tab, "")
    expect tab.value("Your guess") == "41" and status(tab) == "Guess saved"

    for text in ["0", "200", "38"] {
      enter_guess(tab, text)
      expect tab.value("Your guess") == text and pool.guesses() == "{text} 48 ? 44"
    }
  })
}

test "the later of two quick guesses stands, whatever the network does" {
  set_time_limit(2m)
  with_guesses(pool => {
    tab = pool.ann.open_tab("/weeks/{pool.week}")
    tab.set_network(each(:lost_request(1), :lost_reply(1), :repeat(5s), :late_request(3s)))
    for text in ["30", "35"] { enter_guess(tab, text) }
    expect tab.value("Your guess") == "35"
    wait(45s)
    expect status(tab) == "Guess saved" and pool.guesses() == "35 48 ? 44"
  })
}

test "a guess from an old screen is explained, and isn't given to the new game" {
  set_time_limit(2m)
  with_guesses(pool => {
    tab = pool.ann.open_tab("/weeks/{pool.week}")
    tab.set_network(:offline)
    make_tiebreaker(pool.admin, pool.week, "Bears")
    enter_guess(tab, "42")
    expect status(tab) == "Saving…"
    tab.set_network(:ok)
    wait(15s)
    expect tab.has_text(css("body"), "so that guess wasn't saved")
    expect tab.is_visible("Tiebreaker: Bears at Lions") and tab.value("Your guess") == ""
    expect pool.guesses() == "? ? ? ?"
  })
}

test "what's being typed as the game changes isn't saved for the new one" {
  set_time_limit(2m)
  with_guesses(pool => {
    Pool { admin, ann, week, .. } = pool
    tab = ann.open_tab("/weeks/{week}")
    tab.type("Your guess", "42")
    if each(true, false) {
      make_tiebreaker(admin, week, "Bears")
    } else {
      rename(admin, game_of(admin, week, "Jets"), "Dolphins", "Bills")
    }

    wait(5s)
    tab.press_in("Your guess", "enter")
    expect status(tab) == "No guess yet" and pool.guesses() == "? ? ? ?"
  })
}

test "an edit warns about guesses only if it changes the tiebreaker's teams" {
  set_time_limit(2m)
  with_guesses(pool => {
    tab = games_tab(pool.week)
    for (game, away, home, is_warned, guesses) in [
      ("Bears at Lions", "Rams", "Lions", false, "41 48 ? 44"),
      ("Jets at Bills", "Buffalo Bills", "NY Jets", false, "41 48 ? 44"),
      ("Buffalo Bills at NY Jets", "Dolphins", "Bills", true, "? ? ? ?"),
      ("Dolphins at Bills", "Jets", "Bills", true, "41 48 ? 44"),
    ] {
      use_menu(tab, game, "Edit")
      tab.type("Away", away)
      tab.type("Home", home)
      expect tab.has_text(css("dialog form"), "Any guesses will stop counting") == is_warned
      tab.click("Save")
      expect pool.guesses() == guesses
    }
  })
}

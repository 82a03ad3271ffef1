// An organizer whose screen is behind, and so didn't warn them.
import test_tabs { BrowserTab, css }
import server/scenarios { TestClient, wait }
import ./account { joined, signed_in }
import ./helpers/organizing {
  clear_tiebreaker, edit_game, game_of, lock, make_tiebreaker, monday, thursday,
}
import ./helpers/pages { games_tab, use_menu }
import ./helpers/playing { guessing }
import ./helpers/pools { usual_week }
import ./main { play }
import ./sheets

with scenarios, test_tabs

// The scene is given the organizer's screen, Ann and the week, which has no tiebreaker.
fn with_screen(scene: fn(BrowserTab, TestClient, Str)) {
  play(() => {
    week = usual_week(signed_in("admin"))
    scene(games_tab(week), joined("ann"), week)
  })
}

fn guess_on_new_tiebreaker(ann: TestClient, week: Str, team: Str) {
  make_tiebreaker(signed_in("admin"), week, team)
  ann.send(guessing(ann, week, 41))
  wait(5s)
}

fn reconnect(tab: BrowserTab) {
  tab.set_network(:ok)
  wait(20s)
}

// The tiebreaker, and the player's guess if it counts.
fn standing(player: TestClient, week: Str) -> Text {
  own = player.send(Server.sheets.mine(week))
  tiebreaker = own.tiebreaker else return "no tiebreaker"
  "{tiebreaker.matchup.title()}: {own.guess.map(points => "{points}") else "no guess"}"
}

test "a removal is refused if its game became the tiebreaker while the question was open" {
  set_time_limit(2m)
  with_screen((tab, ann, week) => {
    use_menu(tab, "Jets at Bills", "Remove")
    guess_on_new_tiebreaker(ann, week, "Jets")
    tab.click("Remove it")
    expect standing(ann, week) == "Jets at Bills: 41"
    expect tab.has_text(
      css("body"),
      "Jets at Bills is now the tiebreaker, so removing it would drop any guesses. It wasn't removed.",
    )

    use_menu(tab, "Jets at Bills", "Remove")
    expect tab.has_text(css("dialog"), "So do any guesses")
    tab.click("Remove it")
    expect standing(ann, week) == "no tiebreaker"
    expect tab.texts(css(".games b")) == ["Cowboys at Eagles", "Bears at Lions", "Rams at Saints"]
  })
}

test "an edit that drops a team is refused from a screen that missed the tiebreaker's choice" {
  set_time_limit(2m)
  with_screen((tab, ann, week) => {
    tab.set_network(:offline)
    guess_on_new_tiebreaker(ann, week, "Jets")
    use_menu(tab, "Jets at Bills", "Edit")
    tab.type("Away", "Dolphins")
    tab.click("Save")
    reconnect(tab)
    expect standing(ann, week) == "Jets at Bills: 41"
    expect tab.has_text(
      css("dialog"),
      "Jets at Bills is now the tiebreaker, so changing its teams would drop any guesses. It wasn't changed.",
    )

    expect tab.has_text(css("dialog"), "Any guesses will stop counting")
    tab.click("Save")
    expect standing(ann, week) == "Dolphins at Bills: no guess"
  })
}

test "an edit that keeps both teams is accepted from such a screen, and the guess still counts" {
  set_time_limit(2m)
  with_screen((tab, ann, week) => {
    tab.set_network(:offline)
    guess_on_new_tiebreaker(ann, week, "Jets")
    use_menu(tab, "Jets at Bills", "Edit")
    (away, home) = each(("Jets", "Bills"), ("Buffalo Bills", "NY Jets"))
    tab.type("Away", away)
    tab.type("Home", home)
    tab.type("Kickoff", "2027-03-09T09:00")
    tab.click("Save")
    reconnect(tab)
    expect standing(ann, week) == "{away} at {home}: 41"
    expect game_of(ann, week, "Jets").matchup.kickoff == monday + 24h * 8
  })
}

test "a choice that has become final is refused from a screen that missed the kickoff" {
  set_time_limit(2m)
  play(() => {
    admin = signed_in("admin")
    week = usual_week(admin)
    wait(thursday - 1m)
    tab = games_tab(week)
    tab.set_network(:offline)
    wait(2m)
    use_menu(tab, "Jets at Bills", "Make tiebreaker")
    expect not tab.is_visible("Choose it")
    reconnect(tab)
    expect standing(admin, week) == "no tiebreaker"
    expect tab.has_text(
      css("body"),
      "This week has begun, so choosing a tiebreaker is now final. None was chosen. Choose again if you're sure.",
    )

    use_menu(tab, "Jets at Bills", "Make tiebreaker")
    expect tab.is_visible("This week has begun, so it can't be moved or cleared afterwards.")
    tab.click("Choose it")
    expect standing(admin, week) == "Jets at Bills: no guess"
  })
}

// How a screen comes to be behind.
type Lag = offline | question_left_open

// Opens one of the items in the menu of Jets at Bills, and agrees to whatever it asks, while
// `meanwhile` happens elsewhere. An edit takes the Jets out. Returns all that the organizer was
// told before they agreed.
fn agree_late(tab: BrowserTab, item: Int, lag: Lag, meanwhile: fn()) -> Text {
  if lag is :offline {
    tab.set_network(:offline)
    meanwhile()
  }

  tab.click("Change Jets at Bills")
  items = tab.texts(css("[role=menuitem]"))
  expect items.size <= most_items
  tab.click(items[item % items.size])
  if tab.is_visible("Edit game") { tab.type("Away", "Dolphins") }
  if lag is :question_left_open { meanwhile() }
  told = tab.texts(css("dialog")).join(" ")
  if tab.texts(css("dialog button")).first_where(it => it != "Cancel") is some(accept) {
    tab.click(accept)
  }

  reconnect(tab)
  told
}

const most_items = 4

test "nothing in a game's menu drops a guess unless its organizer was told, however late" {
  set_time_limit(5m)
  with_screen((tab, ann, week) => {
    if each(none, some("Jets"), some("Bears")) is some(team) {
      guess_on_new_tiebreaker(ann, week, team)
    }

    team = each("Jets", "Rams")
    told = agree_late(tab, each(0..most_items), each(Lag.offline, Lag.question_left_open), () => {
      guess_on_new_tiebreaker(ann, week, team)
    })

    expect told.contains("guesses") or ann.send(Server.sheets.mine(week)).guess == 41
  })
}

// How a week comes to have begun.
type Beginning = kickoff | lock | lock_after_clearing

test "nothing in a game's menu chooses a tiebreaker for good unless its organizer was told" {
  set_time_limit(5m)
  with_screen((tab, ann, week) => {
    (admin, beginning) = (signed_in("admin"), Beginning.all[each(0..Beginning.all.size)])
    edit_game(admin, game_of(admin, week, "Eagles"), it => { it.kickoff = monday + 2m })
    if beginning is :lock_after_clearing { make_tiebreaker(admin, week, "Bears") }
    wait(5s)

    var at_beginning: Text? = none
    told = agree_late(tab, each(0..most_items), each(Lag.offline, Lag.question_left_open), () => {
      if beginning is :lock_after_clearing { clear_tiebreaker(admin, week) }
      if beginning is :kickoff { wait(2m) } else { lock(admin, week, "Eagles") }

      at_beginning = ann.send(Server.sheets.mine(week)).tiebreaker?.game_id
    })

    expect told.contains("can't be moved or cleared")
      or ann.send(Server.sheets.mine(week)).tiebreaker?.game_id == at_beginning
  })
}

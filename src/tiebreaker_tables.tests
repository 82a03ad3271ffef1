// The tiebreaker in both tables. Every figure was worked out by hand.
import calls { Edit }
import test_tabs { BrowserTab, css }
import server/scenarios { wait }
import ../share/tiebreaker { Total }
import ./account { signed_in }
import ./helpers/organizing { declare_winner, enter_total, game_of, lock, make_tiebreaker, rename }
import ./helpers/pages { column, table_tab }
import ./helpers/playing { guessing, picking }
import ./helpers/pools { Pool, one_game_week, with_guesses }
import ./main { play }

with scenarios, test_tabs

fn Pool.play_out(self) {
  wait(2h)
  for team in ["Lions", "Bills"] { declare_winner(@admin, @week, team) }
}

// Each row's rank, name, points and guess.
fn rows(tab: BrowserTab) -> List<Text> {
  wait(5s)
  cells = [".rank", ".player-name", ".points", ".guess"].map(it => tab.texts(css("tbody {it}")))
  List.filled_by(cells[0].size, i => "{cells[0][i]}. {cells[1][i]} {cells[2][i]}, {cells[3][i]}")
}

fn total_line(tab: BrowserTab) -> List<Text> { tab.texts(css(".total-line :is(b, .badge)")) }

// The winners that the week's table names, which have to be the season's too.
fn Pool.winners(self, tab: BrowserTab) -> Text {
  named = column(tab, "tr:has(.outlook.warning) .player-name")
  season = @cy.open_tab("/season")
  expect column(season, "tr:has(.is-win) .player-name") == named
  season.close()
  named
}

const decided = "The tiebreaker decided the week"
const waiting = "Level at the top, and waiting for the total"

test "the nearest of the level leaders wins, and a corrected total moves the win" {
  set_time_limit(2m)
  with_guesses(pool => {
    pool.play_out()
    enter_total(pool.admin, pool.week, some(:scored(44)))
    (tab, season) = (table_tab(pool.cy, pool.week), pool.cy.open_tab("/season"))
    expect rows(tab)
      == ["1. ann 3, 41 off by 3", "2. bo 3, 48 off by 4", "3. cy 3, None", "4. dee 2, 44 exact"]
    expect pool.winners(tab) == "ann" and total_line(tab) == ["Total 44", decided]
    expect column(tab, ".outlook") == "Winner, Out" and column(tab, ".reachable") == "3, 3, 3, 2"
    expect column(season, ".rank") == "1, 1, 1, 4" and column(season, ".points") == "3, 3, 3, 2"
    expect column(season, ".wins") == "1, 0, 0, 0"

    enter_total(pool.admin, pool.week, some(:scored(45)))
    expect rows(tab)[..2] == ["1. bo 3, 48 off by 3", "2. ann 3, 41 off by 4"]
    expect pool.winners(tab) == "bo" and column(season, ".wins") == "0, 1, 0, 0"
  })
}

test "guesses that are as far over as under share the week" {
  set_time_limit(2m)
  with_guesses(pool => {
    pool.bo.send(guessing(pool.bo, pool.week, 47))
    pool.play_out()
    enter_total(pool.admin, pool.week, some(:scored(44)))
    tab = table_tab(pool.cy, pool.week)
    expect rows(tab)
      == ["1. ann 3, 41 off by 3", "1. bo 3, 47 off by 3", "3. cy 3, None", "4. dee 2, 44 exact"]
    expect pool.winners(tab) == "ann, bo" and total_line(tab) == ["Total 44", decided]
  })
}

test "level leaders wait for a total or for No total, and a sole leader doesn't" {
  set_time_limit(2m)
  with_guesses(pool => {
    Pool { admin, week, .. } = pool
    pool.play_out()
    tab = table_tab(pool.cy, pool.week)
    level: List<Text> = ["1. ann 3, 41", "1. bo 3, 48", "1. cy 3, None", "4. dee 2, 44"]
    expect rows(tab) == level and pool.winners(tab) == ""
    expect total_line(tab) == ["Total to come", waiting]

    enter_total(admin, week, some(:no_total))
    expect rows(tab) == level and pool.winners(tab) == "ann, bo, cy"
    expect total_line(tab) == ["No total"]

    enter_total(admin, week, none)
    declare_winner(admin, week, "Bears")
    expect rows(tab) == ["1. dee 3, 44", "2. ann 2, 41", "2. bo 2, 48", "2. cy 2, None"]
    expect pool.winners(tab) == "dee" and total_line(tab) == ["Total to come"]

    enter_total(admin, week, some(:scored(44)))
    expect rows(tab)
      == ["1. dee 3, 44 exact", "2. ann 2, 41 off by 3", "3. bo 2, 48 off by 4", "4. cy 2, None"]
    expect pool.winners(tab) == "dee" and total_line(tab) == ["Total 44"]
  })
}

test "level leaders wait for the total even if none of them guessed, and then share the week" {
  set_time_limit(2m)
  play(() => {
    admin = signed_in("admin")
    pool = Pool(admin, one_game_week(admin))
    make_tiebreaker(admin, pool.week, "Jets")
    for player in [pool.ann, pool.bo] { player.send(picking(player, pool.week, "Bills")) }
    wait(1h)
    declare_winner(admin, pool.week, "Bills")
    tab = table_tab(pool.cy, pool.week)
    expect total_line(tab) == ["Total to come", waiting] and pool.winners(tab) == ""

    enter_total(admin, pool.week, some(:scored(44)))
    expect rows(tab) == ["1. ann 1, None", "1. bo 1, None"]
    expect total_line(tab) == ["Total 44"] and pool.winners(tab) == "ann, bo"
  })
}

test "an open table shows the guesses once their game is locked, and a late one changes nothing" {
  set_time_limit(2m)
  with_guesses(pool => {
    Pool { admin, ann, week, .. } = pool
    tab = table_tab(pool.cy, pool.week)
    wait(1h)
    ann.send(guessing(ann, week, 38))
    from_old_screen = guessing(ann, week, 50)
    expect tab.texts(css("thead th")) == ["Player", "Points", "Can reach", "CHI at DET"]
    expect total_line(tab).is_empty()

    lock(admin, week, "Jets")
    expect ann.send(from_old_screen) fails e and e.message.contains("has kicked off")
    expect rows(tab) == ["1. ann 0, 38", "1. bo 0, 48", "1. cy 0, None", "1. dee 0, 44"]
    expect tab.texts(css("thead th"))[..4] == ["Player", "Points", "Guess", "Can reach"]

    enter_total(admin, week, some(:scored(47)))
    expect rows(tab)
      == ["1. bo 0, 48 off by 1", "2. dee 0, 44 off by 3", "3. ann 0, 38 off by 9", "4. cy 0, None"]
    expect pool.winners(tab) == "" and total_line(tab) == ["Total 47"]
  })
}

test "a phone shows each guess without scrolling, even beside a long name" {
  set_time_limit(2m)
  with_guesses(pool => {
    _ = pool.bo.send(Server.account.rename(Edit.of("bo", "Bartholomew Featherstonehaugh")))
    pool.play_out()
    enter_total(pool.admin, pool.week, some(:scored(200)))
    tab = table_tab(pool.cy, pool.week)
    tab.resize(360, 750)
    expect rows(tab)[0] == "1. Bartholomew Featherstonehaugh 3, 48 off by 152"
    frame = tab.bounding_box(css(".total-line"))
    for cell in tab.bounding_boxes(css(".guess")) {
      expect cell.x + cell.width <= frame.x + frame.width
    }
  })
}

test "a guess for other teams is never shown or counted" {
  set_time_limit(2m)
  with_guesses(pool => {
    Pool { admin, bo, week, .. } = pool
    rename(admin, game_of(admin, week, "Jets"), "Dolphins", "Bills")
    bo.send(guessing(bo, week, 60))
    pool.play_out()
    enter_total(admin, week, some(:scored(41)))
    tab = table_tab(pool.cy, pool.week)
    expect rows(tab)
      == ["1. bo 3, 60 off by 19", "2. ann 3, None", "2. cy 3, None", "4. dee 2, None"]
    expect pool.winners(tab) == "bo"
  })
}

test "a total can be tried along with a result, in the reader's table alone" {
  set_time_limit(2m)
  with_guesses(pool => {
    Pool { admin, ann, week, .. } = pool
    tab = table_tab(pool.cy, pool.week)
    wait(1h)
    declare_winner(admin, week, "Lions")
    expect not tab.is_visible("Try a total")
    wait(1h)
    tab.click("What if Bills win?")
    tab.type("Try a total", "50")
    expect rows(tab)
      == ["1. bo 3, 48 off by 2", "2. ann 3, 41 off by 9", "3. cy 3, None", "4. dee 2, 44 off by 6"]

    real: List<Text> = ["1. ann 1, 41", "1. bo 1, 48", "1. cy 1, None", "4. dee 0, 44"]
    expect rows(table_tab(ann, week)) == real
    if each(true, false) { tab.click("Show the real table") } else { tab.reload() }
    expect rows(tab) == real and tab.value("Try a total") == ""
  })
}

test "a tried total is marked as a what-if, and gives way to a real one or to No total" {
  set_time_limit(2m)
  with_guesses(pool => {
    pool.play_out()
    tab = table_tab(pool.cy, pool.week)
    tab.type("Try a total", "201")
    expect tab.is_visible("Enter a whole number from 0 to 200.")
    expect total_line(tab) == ["Total to come", waiting]
    tab.type("Try a total", "50")
    expect column(tab, ".player-name") == "bo, ann, cy, dee"
      and tab.is_visible("Show the real table")

    (total, ranks) = each((Total.scored(44), "1, 2, 3, 4"), (Total.no_total, "1, 1, 1, 4"))
    enter_total(pool.admin, pool.week, some(total))
    wait(5s)
    expect column(tab, ".player-name") == "ann, bo, cy, dee" and column(tab, ".rank") == ranks
    expect not tab.is_visible("Try a total") and not tab.is_visible("Show the real table")
  })
}

// The small week in README.md, step by step.
import test_tabs { open_tab }
import server/scenarios { wait }
import ./account { join_by_form, sign_in_by_form }
import ./helpers/pages { column, use_menu }
import ./main { play }

test "the README's small week ends with Admin on 3 and Ann on 2" with scenarios, test_tabs {
  set_time_limit(2m)
  play(() => {
    tab = open_tab("/")
    sign_in_by_form(tab, "admin", "a-password")
    tab.click("Add week")
    for (away, home, time) in [("Bears", "Lions", "13:00"), ("Jets", "Bills", "14:00")] {
      tab.type("Away team", away)
      tab.type("Home team", home)
      tab.type("Kickoff, your time", "2027-03-02T{time}")
      tab.click("Add game")
    }

    for label in ["My sheet", "Pick Lions", "Pick Bills"] { tab.click(label) }
    tab.click("Number for Bears at Lions")
    tab.click("Take 2 from Jets at Bills")

    anns_tab = open_tab("/", browser: "private")
    join_by_form(anns_tab, "Ann")
    for label in ["Pick Bears", "Pick Bills"] { anns_tab.click(label) }

    tab.click("Games and winners")
    for game in ["Bears at Lions", "Jets at Bills"] {
      use_menu(tab, game, "Lock now")
      tab.click("Lock it")
    }

    for label in ["Lions won", "Bills won", "Table"] { tab.click(label) }
    wait(5s)
    expect column(tab, ".player-name") == "Admin, Ann" and column(tab, ".points") == "3, 2"
    expect column(tab, ".outlook") == "Winner, Out"
  })
}

import test_tabs { open_tab }
import server/scenarios { anonymous }
import ./account { join_by_form }
import ./main { play }

with scenarios

test "a new pool has no weeks, and only a player may ask" with test_tabs {
  play(() => {
    tab = open_tab("/")
    join_by_form(tab, "ann")
    expect tab.is_visible("No weeks yet")
    expect anonymous().send(Server.weeks.list()) fails e and e.kind is :signed_out
  })
}

// Opening the pool's screens, and using and reading them.
import test_tabs { BrowserTab, css }
import server/scenarios { TestClient }
import ../account { signed_in }

pub fn games_tab(week: Str) -> BrowserTab { signed_in("admin").open_tab("/weeks/{week}?tab=games") }

pub fn table_tab(reader: TestClient, week: Str) -> BrowserTab {
  reader.open_tab("/weeks/{week}?tab=standings")
}

pub fn use_menu(tab: BrowserTab, game: Str, item: Str) {
  tab.click("Change {game}")
  tab.click(item)
}

pub fn column(tab: BrowserTab, selector: Str) -> Text {
  tab.texts(css("tbody {selector}")).join(", ")
}

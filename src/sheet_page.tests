// A player's Sheet tab.
import calls
import test_tabs { BrowserTab, css }
import server/scenarios { wait }
import ./account { joined, signed_in }
import ./games
import ./helpers/organizing { declare_winner, game_of }
import ./helpers/playing { saved_picks }
import ./helpers/pools { four_game_week, with_anns_sheet }
import ./main { play }

with scenarios, test_tabs

fn open_numbers(tab: BrowserTab) -> Text { tab.texts(css(".open-pick .confidence")).join(" ") }

fn open_picks(tab: BrowserTab) -> Text {
  tab.texts(css(".team[aria-pressed=true] .team-name")).join(" ")
}

fn figures(tab: BrowserTab) -> List<Text> { tab.texts(css(".stats dd")) }

test "a player picks winners, swaps two numbers and moves a row" {
  play(() => {
    (ann, week) = (joined("ann"), four_game_week(signed_in("admin")))
    tab = ann.open_tab("/weeks/{week}")
    for team in ["Bears", "Lions", "Jets", "Saints"] { tab.click("Pick {team}") }
    expect tab.is_visible("1 left to pick") and figures(tab) == ["3 of 4", "0", "10"]
    expect tab.texts(css(".kickoff"))[0] == "Mon, Mar 1, 1:00 PM"

    tab.click("Pick Colts")
    tab.click("Number for Bears at Lions")
    tab.click("Take 4 from Colts at Texans")
    expect open_picks(tab) == "Lions Saints Jets Colts" and open_numbers(tab) == "4 3 2 1"

    tab.press_in("Move Bears at Lions", "space")
    for key in ["arrowdown", "arrowdown", "space"] { tab.press(key) }
    expect saved_picks(ann, week) == ["Colts", "Lions", "Jets", "Saints"]
    expect tab.is_visible("All picked and saved")
  })
}

test "an open screen locks a game at its kickoff, and stops offering its number" {
  with_anns_sheet((ann, week) => {
    tab = ann.open_tab("/weeks/{week}")
    wait(59m)
    expect tab.is_visible("Pick Bears")
    wait(1m)
    expect not tab.is_visible("Pick Bears") and open_numbers(tab) == "4 2 1"
    expect tab.is_visible("Next lock: Mon, Mar 1, 11:00 AM")
    tab.click("Number for Jets at Bills")
    expect tab.texts(css(".option-number")) == ["4", "2", "1"]
  })
}

test "a swap that arrives after the kickoff is explained, and both numbers go back" {
  with_anns_sheet((ann, week) => {
    tab = ann.open_tab("/weeks/{week}")
    wait(59m + 52s)
    tab.click("Number for Jets at Bills")
    tab.set_network(:offline)
    tab.click("Take 3 from Bears at Lions")
    expect open_picks(tab) == "Rams Jets Texans Lions" and tab.is_visible("Saving…")

    wait(10s)
    tab.set_network(:ok)
    wait(15s)
    expect tab.has_text(
      css("body"),
      "Bears at Lions has kicked off, so none of your numbers were changed.",
    )
    expect open_picks(tab) == "Rams Texans Jets" and open_numbers(tab) == "4 2 1"
    expect saved_picks(ann, week) == ["Jets", "Texans", "Lions", "Rams"]
  })
}

test "two quick swaps are each made once, whatever the network does" {
  with_anns_sheet((ann, week) => {
    tab = ann.open_tab("/weeks/{week}")
    tab.set_network(each(:lost_request(1), :lost_reply(1), :repeat(5s), :late_request(3s)))
    for number in ["Take 4 from Rams at Saints", "Take 2 from Colts at Texans"] {
      tab.click("Number for Jets at Bills")
      tab.click(number)
    }

    expect open_picks(tab) == "Texans Lions Jets Rams"
    wait(45s)
    expect open_picks(tab) == "Texans Lions Jets Rams"
    expect saved_picks(ann, week) == ["Rams", "Jets", "Lions", "Texans"]
  })
}

test "each locked pick shows what it has come to, and the totals follow" {
  with_anns_sheet((ann, week) => {
    wait(4h)
    admin = signed_in("admin")
    for team in ["Lions", "Bills"] { declare_winner(admin, week, team) }
    admin.send(
      Server.games.set_outcome(calls.Seen.of(game_of(admin, week, "Rams")), some(:no_winner))
    )

    tab = ann.open_tab("/weeks/{week}")
    expect tab.texts(css(".locked-pick .confidence")) == ["4", "3", "2", "1"]
    expect tab.texts(css(".locked-pick b")) == ["Rams", "Lions", "Texans", "Jets"]
    expect tab.texts(css(".payoff")) == ["No winner", "+3", "In play", "Lost"]
    expect figures(tab) == ["4 of 4", "3", "5"]

    latecomer = joined("bo").open_tab("/weeks/{week}")
    expect latecomer.count(css(".payoff", text: "Missed")) == 4
    expect figures(latecomer) == ["0 of 4", "0", "0"]
  })
}

test "a drag steps over a number that has locked" {
  with_anns_sheet((ann, week) => {
    wait(1h)
    tab = ann.open_tab("/weeks/{week}")
    tab.drag("Move Jets at Bills", "Move Rams at Saints")
    expect saved_picks(ann, week) == ["Texans", "Rams", "Lions", "Jets"]
  })
}

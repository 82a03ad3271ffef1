// The longest names and the furthest seasons. These scenes write their own JSON, since a call's
// types wouldn't let them go past a limit.
import calls { Edit }
import server/scenarios
import ./account { joined, signed_in }
import ./helpers/organizing { add_week }
import ./main { play }

with scenarios

fn status_of(call: Str, body: Str) -> Int {
  signed_in("admin").post("/_calls/{call}", body).status()
}

test "a week's name has up to 40 characters, and its season is from 1900 to 9999" {
  play(() => {
    for (length, season, status) in [
      (40, 2026, 200), (41, 2026, 400), (1, 1900, 200), (1, 1899, 400), (1, 9999, 200),
      (1, 10000, 400),
    ] {
      title = "é".repeat(length)
      body = `{"name":{"title":"` + title + `","season":` + "{season}" + `}}`
      expect status_of("weeks/add", body) == status
    }
  })
}

test "a team's name has up to 40 characters" {
  play(() => {
    week = add_week(signed_in("admin"), "Week 1")
    for (away, home, status) in [(40, 40, 200), (41, 1, 400), (1, 41, 400)] {
      teams = `"away":"` + "é".repeat(away) + `","home":"` + "ü".repeat(home) + `"`
      body = `{"week_id":"` + week + `","matchup":{` + teams + `,"kickoff":"2027-03-07T13:00:00Z"}}`
      expect status_of("games/add", body) == status
    }
  })
}

test "a player's name has up to 100 characters" {
  play(() => {
    ann = joined("Ann")
    expect ann.send(Server.account.rename(Edit.of("Ann", "é".repeat(101)))) fails e
      and e.message == "Enter a name of up to 100 characters."
    expect ann.send(Server.account.rename(Edit.of("Ann", "é".repeat(100)))) == "é".repeat(100)
  })
}

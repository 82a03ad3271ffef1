// The numbers of someone who begins their sheet after the week's games have changed.
import calls { Seen }
import server/scenarios { TestClient, kill, start, wait }
import ../share/schedule { Matchup }
import ./account { joined, signed_in }
import ./games
import ./helpers/organizing {
  add_game, add_week, declare_winner, edit_game, game_of, lock, monday, next_monday, sunday,
  thursday,
}
import ./helpers/playing { picking, saved_picks, swap_of }
import ./helpers/pools { usual_week, weekend }
import ./helpers/races { race }
import ./main { play }
import ./sheets
import ./tables

with scenarios

fn pick_each(player: TestClient, week: Str, teams: [Str]) {
  for team in teams { player.send(picking(player, week, team)) }
}

fn results(client: TestClient) -> List<Text> {
  client.send(Server.tables.season(none)).entries
    .map(
      it => "{it.name} {if it.results[0].is_win { "won" } else { "lost" }} with {it.results[0].points}"
    )
    .sorted()
}

test "a game that's added by mistake costs a latecomer what it costs a perfect sheet" {
  play(() => {
    (admin, ann, dee) = (signed_in("admin"), joined("Ann"), joined("Dee"))
    week = usual_week(admin)
    pick_each(ann, week, ["Eagles", "Lions", "Saints", "Bills"])
    wait(thursday)
    _ = add_game(admin, week, "Colts", "Texans", sunday)
    lock(admin, week, "Colts")
    admin.send(Server.games.set_outcome(Seen.of(game_of(admin, week, "Colts")), some(:no_winner)))
    expect saved_picks(dee, week) == ["Cowboys?", "Bears?", "Rams?", "Jets?", "Colts?"]
    kill()
    start([])
    expect saved_picks(dee, week) == ["Cowboys?", "Bears?", "Rams?", "Jets?", "Colts?"]

    pick_each(dee, week, ["Lions", "Saints", "Bills"])
    wait(next_monday - thursday)
    for team in ["Eagles", "Lions", "Saints", "Bills"] { declare_winner(admin, week, team) }
    expect results(dee) == ["Ann won with 10", "Dee lost with 9"]
  })
}

test "a game that's added late and missed takes the same number from everyone" {
  play(() => {
    (admin, ann, dee) = (signed_in("admin"), joined("Ann"), joined("Dee"))
    week = weekend(admin)
    pick_each(ann, week, ["Lions", "Saints", "Bills"])
    _ = add_game(admin, week, "Cowboys", "Eagles", thursday)
    wait(thursday)
    expect saved_picks(ann, week) == ["Lions", "Saints", "Bills", "Cowboys?"]
    expect saved_picks(dee, week) == ["Bears?", "Rams?", "Jets?", "Cowboys?"]

    pick_each(dee, week, ["Lions", "Saints", "Bills"])
    wait(next_monday - thursday)
    for team in ["Eagles", "Lions", "Saints", "Bills"] { declare_winner(admin, week, team) }
    expect results(dee) == ["Ann won with 6", "Dee won with 6"]
  })
}

test "numbers follow the kickoffs until the first swap, which moves nobody else's" {
  play(() => {
    (admin, ann, dee) = (signed_in("admin"), joined("Ann"), joined("Dee"))
    week = usual_week(admin)
    edit_game(admin, game_of(admin, week, "Jets"), it => { it.kickoff = monday + thursday - 24h })
    for player in [copy ann, copy dee] {
      expect saved_picks(player, week) == ["Jets?", "Cowboys?", "Bears?", "Rams?"]
    }

    ann.send(Server.sheets.swap(week, [swap_of(ann, week, "Jets", "Rams")]))
    edit_game(admin, game_of(admin, week, "Jets"), it => { it.kickoff = monday + next_monday })
    admin.send(Server.games.remove(Seen.of(game_of(admin, week, "Bears"))))
    for player in [copy dee, joined("Eli")] {
      expect saved_picks(player, week) == ["Jets?", "Cowboys?", "Rams?"]
    }

    expect saved_picks(ann, week) == ["Rams?", "Cowboys?", "Jets?"]
  })
}

test "a game that's added as the first pick is made has one number for everyone" {
  play(() => {
    (admin, ann) = (signed_in("admin"), joined("Ann"))
    week = weekend(admin)
    first_pick = picking(ann, week, "Lions")
    adding = Server.games.add(week, Matchup {
      away: "Cowboys",
      home: "Eagles",
      kickoff: monday + thursday,
    })

    expect race(ann.new_call(first_pick), admin.new_call(adding)).status() == 200
    expect ann.send(Server.sheets.mine(week)).lines.map(line => line.game_id)
      == admin.send(Server.sheets.mine(week)).lines.map(line => line.game_id)
  })
}

test "a week that has been emptied numbers its new games in the order that they're added" {
  play(() => {
    (admin, ann, bo) = (signed_in("admin"), joined("Ann"), joined("Bo"))
    week = add_week(admin, "Week 1")
    _ = add_game(admin, week, "Bears", "Lions", sunday)
    ann.send(picking(ann, week, "Lions"))
    admin.send(Server.games.remove(Seen.of(game_of(admin, week, "Bears"))))
    _ = add_game(admin, week, "Jets", "Bills", next_monday)
    _ = add_game(admin, week, "Cowboys", "Eagles", thursday)
    expect saved_picks(ann, week) == ["Jets?", "Cowboys?"]
    expect saved_picks(bo, week) == ["Jets?", "Cowboys?"]
    expect results(bo) == ["Ann lost with 0"]
    expect bo.send(Server.tables.week(week)).entries.map(entry => entry.name) == ["Ann"]
  })
}

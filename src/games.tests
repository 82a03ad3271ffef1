import server/scenarios { kill, start, wait }
import ./account { joined, signed_in }
import ./helpers/organizing {
  add_game, declare_winner, edit_game, game_of, locking, monday, rename,
}
import ./helpers/playing { saved_picks }
import ./helpers/pools { four_game_week, with_anns_sheet }
import ./main { play }
import ./sheets
import ./weeks

with scenarios

test "games are listed by kickoff, and each locks at its own" {
  play(() => {
    admin = signed_in("admin")
    week = four_game_week(admin)
    wait(2h)
    declare_winner(admin, week, "Bears")
    games = admin.send(Server.sheets.mine(week)).games
    expect games.map(game => game.matchup.team(:away)) == ["Bears", "Jets", "Rams", "Colts"]
    expect games.map(game => game.status) == [:final(:won(:away)), :playing, :open, :open]
  })
}

test "a game that makes no sense is refused" {
  play(() => {
    admin = signed_in("admin")
    week = four_game_week(admin)
    expect add_game(admin, week, "Eagles", "eagles ", 1h) fails e
      and e.message == "A team can't play itself."
    expect add_game(admin, week, "Eagles", "Giants", 0s) fails e
      and e.message.contains("has passed")
    expect add_game(admin, week, "bills", "Jets", 9h) fails e and e.message.contains("already play")
    expect add_game(admin, "nowhere", "Eagles", "Giants", 1h) fails e and e.kind is :not_found
  })
}

test "a game can be corrected until its kickoff, and never reopened" {
  play(() => {
    admin = signed_in("admin")
    week = four_game_week(admin)
    edit_game(admin, game_of(admin, week, "Bears"), it => { it.home = "Detroit" })
    expect edit_game(admin, game_of(admin, week, "Detroit"), it => { it.kickoff = monday }) fails e
      and e.message.contains("has passed")

    opened_earlier = game_of(admin, week, "Bears")
    wait(1h)
    expect edit_game(admin, opened_earlier, it => { it.kickoff = monday + 48h }) fails e
      and e.message == "Bears at Detroit has kicked off, so it can't be edited."
  })
}

test "a pick follows its team to the other side, over several edits and a restart" {
  with_anns_sheet((ann, week) => {
    admin = signed_in("admin")
    rename(admin, game_of(admin, week, "Jets"), "x", "y")
    rename(admin, game_of(admin, week, "x"), "p", "q")
    kill()
    start([])
    for (away, home, pick) in [
      ("Bills", "Jets", "Jets"), (" BILLS", "q", " BILLS?"), ("p", "jets", "jets"),
      ("y", "q", "y?"),
    ] {
      rename(admin, game_of(admin, week, "p"), away, home)
      expect saved_picks(ann, week) == [pick, "Texans", "Lions", "Rams"]
      rename(admin, game_of(admin, week, away), "p", "q")
    }

    rename(admin, game_of(admin, week, "p"), "Jets", "Bills")
    expect saved_picks(ann, week) == ["Jets", "Texans", "Lions", "Rams"]
  })
}

test "a pick follows its team under another of its names, on either side" {
  with_anns_sheet((ann, week) => {
    admin = signed_in("admin")
    for (away, home) in [("Buffalo Bills", "New York Jets"), ("Hamilton", "NY Jets")] {
      rename(admin, game_of(admin, week, "Jets"), away, home)
      expect saved_picks(ann, week) == [home, "Texans", "Lions", "Rams"]
    }

    rename(admin, game_of(admin, week, "Jets"), "New York Jets", "Buffalo Bills")
    expect saved_picks(ann, week) == ["New York Jets", "Texans", "Lions", "Rams"]
  })
}

test "another of a team's names doesn't make it another team, but another city does" {
  play(() => {
    admin = signed_in("admin")
    week = four_game_week(admin)
    expect add_game(admin, week, "New York Jets", "BUF", 2h) fails e
      and e.message.contains("already play")
    expect add_game(admin, week, "Eagles", "Philadelphia Eagles", 2h) fails e
      and e.message == "A team can't play itself."
    _ = add_game(admin, week, "Baylor Bears", "California Bears", 2h)
    _ = add_game(admin, week, "NY Jets", "NY Giants", 9h)
  })
}

test "no game is removed once its week has begun, and no week while it has games" {
  play(() => {
    admin = signed_in("admin")
    week = four_game_week(admin)
    admin.send(Server.games.remove(Seen.of(game_of(admin, week, "Jets"))))
    expect admin.send(
      Server.weeks.delete(Seen.of(admin.send(Server.sheets.mine(week)).week))
    ) fails e and e.message.contains("Remove its games first")
    wait(1h)
    expect admin.send(Server.games.remove(Seen.of(game_of(admin, week, "Colts")))) fails e
      and e.message.contains("This week has begun")
    expect admin.send(Server.sheets.mine(week)).games.size == 3
  })
}

test "a result waits for the kickoff, and doesn't overwrite one that wasn't seen" {
  play(() => {
    admin = signed_in("admin")
    week = four_game_week(admin)
    upcoming = game_of(admin, week, "Rams")
    expect admin.send(Server.games.set_outcome(Seen.of(upcoming), some(:no_winner))) fails e
      and e.message.contains("hasn't kicked off")

    admin.send(locking(upcoming))
    undecided = Seen.of(game_of(admin, week, "Rams"))
    declare_winner(admin, week, "Saints")
    expect admin.send(Server.games.set_outcome(undecided, some(:no_winner))) fails e
      and e.code == "changed_elsewhere"
    admin.send(Server.games.set_outcome(Seen.of(game_of(admin, week, "Rams")), none))
    expect game_of(admin, week, "Rams").status is :playing
  })
}

test "a player can't touch the games" {
  play(() => {
    (ann, week) = (joined("ann"), four_game_week(signed_in("admin")))
    game = game_of(ann, week, "Bears")
    expect add_game(ann, week, "Eagles", "Giants", 1h) fails e and e.kind is :forbidden
    expect edit_game(ann, game, it => { it.kickoff = monday + 48h }) fails e
      and e.kind is :forbidden
    expect ann.send(Server.games.remove(Seen.of(game))) fails e and e.kind is :forbidden
    expect ann.send(locking(game)) fails e and e.kind is :forbidden
    wait(1h)
    expect declare_winner(ann, week, "Bears") fails e and e.kind is :forbidden
  })
}

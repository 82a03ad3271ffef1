// These scenes call the server directly, as anyone could.
import tasks
import server/scenarios { TestClient, anonymous, kill, move_clock, start, wait }
import ../share/sheet { Slot }
import ./account { joined, signed_in }
import ./games
import ./helpers/organizing {
  add_game, add_week, declare_winner, edit_game, game_of, lock, locking, monday,
}
import ./helpers/playing { picking, saved_picks, slot_of, swap_of }
import ./helpers/pools { with_anns_sheet }
import ./helpers/races { race }
import ./main { play }
import ./people { invited }
import ./tables
import ./weeks

with scenarios

test "the later games can still be picked and swapped after an early one has locked" {
  with_anns_sheet((ann, week) => {
    wait(1h)
    ann.send(Server.sheets.swap(week, [swap_of(ann, week, "Jets", "Rams")]))
    ann.send(picking(ann, week, "Bills"))
    expect ann.send(picking(ann, week, "Bears")) fails e
      and e.message == "Bears at Lions has kicked off, so that pick wasn't saved."
    expect saved_picks(ann, week) == ["Rams", "Texans", "Lions", "Bills"]
  })
}

test "swaps that were made up before a kickoff are refused whole after it" {
  with_anns_sheet((ann, week) => {
    swaps: List<Swap> = [swap_of(ann, week, "Jets", "Texans"), swap_of(ann, week, "Rams", "Lions")]
    wait(1h)
    expect ann.send(Server.sheets.swap(week, swaps)) fails e
      and e.message == "Bears at Lions has kicked off, so none of your numbers were changed."
    expect saved_picks(ann, week) == ["Jets", "Texans", "Lions", "Rams"]
  })
}

test "a game that has had a result stays locked when the server's clock is set back" {
  with_anns_sheet((ann, week) => {
    admin = signed_in("admin")
    wait(70m)
    declare_winner(admin, week, "Bears")
    move_clock(-20m)
    expect_lions_locked(ann, week)
    expect game_of(ann, week, "Bears").status == :final(:won(:away))

    admin.send(Server.games.set_outcome(calls.Seen.of(game_of(admin, week, "Bears")), none))
    expect_lions_locked(ann, week)
    declare_winner(admin, week, "Lions")
    expect ann.send(Server.sheets.summaries())[0].points == 3
  })
}

test "a game that was locked early stays locked when the server restarts with a slower clock" {
  with_anns_sheet((ann, week) => {
    admin = signed_in("admin")
    lock(admin, week, "Bears")
    kill()
    move_clock(-30s)
    start([])
    expect_lions_locked(ann, week)
    expect edit_game(admin, game_of(admin, week, "Bears"), it => { it.kickoff += 9h }) fails e
      and e.message.contains("has kicked off")
    expect admin.send(Server.games.remove(calls.Seen.of(game_of(admin, week, "Jets")))) fails e
      and e.message.contains("This week has begun")

    _ = add_game(admin, week, "Eagles", "Giants", 90m)
    expect saved_picks(ann, week) == ["Jets", "Texans", "Lions", "Rams", "Eagles?"]
  })
}

fn expect_lions_locked(ann: TestClient, week: Str) {
  swapping = Server.sheets.swap(week, [swap_of(ann, week, "Lions", "Jets")])
  expect ann.send(picking(ann, week, "Bears")) fails e and e.message.contains("has kicked off")
  expect ann.send(swapping) fails e and e.message.contains("has kicked off")
}

test "of three devices that reach for the same number at once, exactly one gets it" {
  with_anns_sheet((ann, week) => {
    teams = ["Jets", "Texans", "Lions"]
    swaps = teams.map(team => swap_of(ann, week, team, "Rams"))
    replies = simulate(
      only: [],
      () => tasks.map_index(3, i => ann.post_call(Server.sheets.swap(week, [swaps[i]]))),
    )
    expect replies.count(reply => reply.status() == 200) == 1

    winner = replies.find_where(reply => reply.status() == 200) else never
    var expected: List<Text> = ["Jets", "Texans", "Lions", "Rams"]
    expected.swap(winner, 3)
    expect saved_picks(ann, week) == expected
  })
}

test "a drag that races with the organizer's lock is made whole or not at all" {
  with_anns_sheet((ann, week) => {
    admin = signed_in("admin")
    (up_one, last) = (swap_of(ann, week, "Jets", "Texans"), slot_of(ann, week, "Lions"))
    dragging = Server.sheets.swap(week, [
      up_one,
      Swap { first: Slot { ..up_one.first, number: 2 }, second: last },
    ])
    reply = race(ann.new_call(dragging), admin.new_call(locking(game_of(admin, week, "Lions"))))
    if reply.status() == 200 {
      expect saved_picks(ann, week) == ["Texans", "Lions", "Jets", "Rams"]
    } else {
      expect reply.contains("Bears at Lions has kicked off")
      expect saved_picks(ann, week) == ["Jets", "Texans", "Lions", "Rams"]
    }
  })
}

test "a swap is made once, even if the server crashes and it's sent again" {
  with_anns_sheet((ann, week) => {
    same_call = ann.with_header("idempotency-key", "first-swap")
    swapping = Server.sheets.swap(week, [swap_of(ann, week, "Jets", "Rams")])
    _ = simulate(() => same_call.post_call(swapping))
    same_call.send(swapping)
    kill()
    start([])
    expect saved_picks(ann, week) == ["Rams", "Texans", "Lions", "Jets"]
  })
}

test "a latecomer's missed games use up the lowest numbers" {
  with_anns_sheet((_, week) => {
    wait(2h)
    bo = joined("bo")
    bo.send(picking(bo, week, "Saints"))
    expect saved_picks(bo, week) == ["Bears?", "Jets?", "Saints", "Colts?"]
  })
}

test "a sheet follows the organizer's changes to the games" {
  with_anns_sheet((ann, week) => {
    admin = signed_in("admin")
    admin.send(Server.games.remove(calls.Seen.of(game_of(admin, week, "Texans"))))
    expect saved_picks(ann, week) == ["Jets", "Lions", "Rams"]

    wait(1h)
    from_old_screen = picking(ann, week, "Rams")
    _ = add_game(admin, week, "Eagles", "Giants", 90m)
    edit_game(admin, game_of(admin, week, "Rams"), it => {
      it.away = "LA Rams"
      it.kickoff = monday + 80m
    })

    expect ann.send(from_old_screen) fails e and e.message.contains("has changed since you saw it")
    expect saved_picks(ann, week) == ["Jets", "Lions", "LA Rams", "Eagles?"]
  })
}

// Ann picks in a week of one game, and then two are added, the later one first.
fn with_two_added_games(scene: fn(TestClient, TestClient, Str)) {
  play(() => {
    (admin, ann) = (signed_in("admin"), joined("ann"))
    week = add_week(admin, "Week 1")
    _ = add_game(admin, week, "Bears", "Lions", 4h)
    ann.send(picking(ann, week, "Lions"))
    _ = add_game(admin, week, "Jets", "Bills", 6h)
    expect saved_picks(ann, week) == ["Lions", "Jets?"]
    _ = add_game(admin, week, "Rams", "Saints", 5h)
    scene(admin, ann, week)
  })
}

test "each added game takes the highest number, even on a sheet that isn't begun" {
  with_two_added_games((admin, ann, week) => {
    expect saved_picks(ann, week) == ["Lions", "Jets?", "Rams?"]
    expect saved_picks(admin, week) == ["Bears?", "Jets?", "Rams?"]
  })
}

test "an added game locks on the number that was last seen, however its kickoff is moved" {
  with_two_added_games((admin, ann, week) => {
    last_seen = ann.send(Server.sheets.mine(week)).lines
    team = each("Jets", "Rams")
    edit_game(admin, game_of(admin, week, team), it => { it.kickoff = monday + 9h })
    expect ann.send(Server.sheets.mine(week)).lines == last_seen

    game = game_of(admin, week, team)
    admin.send(locking(game))
    expect ann.send(Server.sheets.mine(week)).lines == last_seen
    expect admin.send(Server.tables.week(week)).entries[0].shown
      == last_seen.map(line => if line.game_id == game.id { some(copy line) } else { none })
  })
}

test "a week that's emptied can be deleted, and its sheets go with it" {
  with_anns_sheet((ann, week) => {
    (admin, own) = (signed_in("admin"), ann.send(Server.sheets.mine(week)))
    for game in own.games { admin.send(Server.games.remove(calls.Seen.of(game))) }
    admin.send(Server.weeks.delete(calls.Seen.of(own.week)))
    expect ann.send(Server.sheets.mine(week)) fails e and e.kind is :not_found
  })
}

test "a visitor, or a player who has been disabled, can't look or pick" {
  with_anns_sheet((ann, week) => {
    (bo, bo_id) = invited("bo")
    signed_in("admin").send(Server.people.set_disabled(bo_id, true))
    for stranger in [anonymous(), bo] {
      expect stranger.send(Server.sheets.mine(week)) fails e and e.kind is :signed_out
      expect stranger.send(Server.tables.week(week)) fails e and e.kind is :signed_out
      expect stranger.send(picking(ann, week, "Bears")) fails e and e.kind is :signed_out
    }
  })
}

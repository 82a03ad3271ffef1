import calls
import server/access_test { Customer }
import server/scenarios { Reply, TestClient, anonymous, wait }
import server/two_worlds
import ../share/schedule { WeekName }
import ./account { joined, signed_in }
import ./games
import ./helpers/leaks { make_sample_calls, run_a_tiebreaker }
import ./helpers/organizing {
  add_game, add_week, declare_winner, edit_game, game_of, make_tiebreaker,
}
import ./helpers/playing { fill_in, guessing, picking, swap_of }
import ./helpers/pools { four_game_week }
import ./main { play }
import ./people { invited }
import ./sheets
import ./weeks

// This fails if a user can see or change what's another's, or use what's only for organizers. It
// finds each export by itself. The schedule and the tables are everyone's, and a sheet isn't.
test "each route keeps users apart" with scenarios {
  set_time_limit(5m)
  access_test.run(play_with_a_week, set_up_users, [
    :shared("/_calls/account/join"),
    :shared("/_calls/reset/*"),
    :shared("/_calls/weeks/* /_calls/games/* /_calls/tiebreakers/* /_calls/tables/*"),
    :shared_input("/_calls/still_to_pick/*", "week_id"),
    :shared_input("/_calls/sheets/*", "week_id"),
    :shared_input("/_calls/sheets/*", "game_id"),
  ])
}

// The test above lets a `:shared` route send anything. The next two play a scene twice, changing
// only a secret, and fail if any route then sends an outsider something different.
test "nobody else can tell a pick or its number before kickoff, even the admin" with scenarios {
  set_time_limit(5m)
  two_worlds.run(play, worlds => {
    (admin, ann, bo) = (signed_in("admin"), joined("ann"), joined("bo"))
    week = four_game_week(admin)
    fill_in(ann, week, ["Jets", "Texans", "Lions"])
    wait(1h)
    _ = worlds.secretly_either(
      owner: ann,
      outsiders: [bo, admin, anonymous()],
      () => swap_and_pick(ann, week, "Jets", "Rams"),
      () => swap_and_pick(ann, week, "Texans", "Bills"),
    )

    declare_winner(admin, week, "Lions")
    edit_game(admin, game_of(admin, week, "Texans"), it => { it.away = "Indianapolis" })
    for outsider in [bo, admin] { _ = swap_and_pick(outsider, week, "Jets", "Rams") }
    make_sample_calls(admin)
  })
}

fn swap_and_pick(player: TestClient, week: Str, first: Str, second: Str) -> Reply {
  player.send(Server.sheets.swap(week, [swap_of(player, week, first, second)]))
  player.post_call(picking(player, week, second))
}

test "only an organizer can tell what a player's email address is" with scenarios {
  set_time_limit(5m)
  two_worlds.run(play, worlds => {
    (admin, (bo, _)) = (signed_in("admin"), invited("bo"))
    _ = worlds.secretly_either(
      owner: admin,
      outsiders: [bo, anonymous()],
      () => admin.post_call(Server.people.invite("Ann", "ann@example.com", :player)),
      () => admin.post_call(Server.people.invite("Ann", "amy@example.com", :player)),
    )

    var week = admin.send(Server.sheets.mine(add_week(admin, "Week 1"))).week
    renaming = calls.Edit.of(week.name, WeekName { title: "Openers", season: 2026 })
    week.name = admin.send(Server.weeks.rename(week.id, renaming))
    admin.send(Server.weeks.delete(calls.Seen.of(week)))
    run_a_tiebreaker(admin)
    next = four_game_week(admin)
    _ = swap_and_pick(bo, next, "Jets", "Rams")
    admin.send(Server.games.remove(calls.Seen.of(game_of(admin, next, "Bears"))))
  })
}

// List what a lower role may use after `except`, so that a route that's added later is refused too.
const only_for_admins = """
  /_calls/people/* except /_calls/people/list /_calls/people/invite /_calls/people/withdraw
  /_calls/people/set_disabled
  """

// This is called for each of two users, on one server. If the test can't make an export work, it
// prints a line to add here, and a release waits for that.
fn set_up_users(name: Str) -> Customer {
  (user, signed_out, admin) = (joined(name), joined("old-{name}"), signed_in("admin"))
  expect signed_out.post("/_calls/sign_out", "").status() == 204
  ((clerk, _), (leaver, leaver_id)) =
    (invited("clerk-{name}", :organizer), invited("left-{name}", :organizer))

  week = admin.send(Server.weeks.current()) else panic("play_with_a_week adds one")
  for player in [copy user, copy leaver] {
    fill_in(player, week, ["Jets", "Lions"])
    player.send(guessing(player, week, 41))
  }

  _ = add_game(admin, week, "Rams", "Saints", 999h)
  admin.send(Server.games.remove(calls.Seen.of(game_of(admin, week, "Rams"))))

  Customer {
    people: [user],
    staff: [copy admin, copy clerk],  // They may see every user's data.
    staff_only: [
      "/_calls/people/*",
      "/_calls/games/*",
      "/_calls/tiebreakers/*",
      "/_calls/still_to_pick/*",
      "/_calls/weeks/* except /_calls/weeks/list /_calls/weeks/current",
    ],
    refused: [(signed_out, "/_calls/account/my_name"), (clerk, only_for_admins)],
    leavers: [(leaver, admin.new_call(Server.people.set_disabled(leaver_id, true)))],
  }
}

// The games are still open however long the test waits.
fn play_with_a_week(scene: fn()) {
  play(() => {
    admin = signed_in("admin")
    week = add_week(admin, "Week 1")
    _ = add_game(admin, week, "Bears", "Lions", 999h)
    _ = add_game(admin, week, "Jets", "Bills", 999h)
    make_tiebreaker(admin, week, "Jets")
    scene()
  })
}

// Looks for a leaked pick at each stage of a week. Each scene is played twice, with Ann on one team
// and then on the other. The outsiders then call every export, including any that's added later.
import server/scenarios { wait }
import server/two_worlds
import ./account { joined, signed_in }
import ./helpers/leaks { known_writes, make_sample_calls }
import ./helpers/organizing { add_game, add_week, declare_winner, game_of, lock, rename }
import ./helpers/playing { picking, swap_of }
import ./helpers/pools { two_game_week }
import ./main { play }
import ./sheets

with scenarios

test "nobody else can tell a pick in the week's last open game, whatever they read or write" {
  set_time_limit(5m)
  two_worlds.run(play, worlds => {
    (admin, ann, bo) = (signed_in("admin"), joined("ann"), joined("bo"))
    week = two_game_week(admin)
    wait(1h)
    bo.send(picking(bo, week, "Bills"))
    _ = worlds.secretly_either(
      owner: ann,
      outsiders: [bo, admin],
      () => ann.post_call(picking(ann, week, "Jets")),
      () => ann.post_call(picking(ann, week, "Bills")),
    )

    rename(admin, game_of(admin, week, "Bills"), "Dolphins", "Bills")
    rename(admin, game_of(admin, week, "Bills"), "Jets", "Bills")
    for outsider in [bo, admin] {
      outsider.send(Server.sheets.swap(week, [swap_of(outsider, week, "Jets", "Jets")]))
    }

    make_sample_calls(admin)
  })
}

// What has become of the games before Ann's.
type Earlier = open | kicked_off | locked_early | decided

// The last thing that happens to Ann's game.
type Latest = nothing | nearly_kicks_off | drops_her_team | switches_sides

test "no query tells anyone else a pick, at any stage of the week" {
  set_time_limit(5m)
  (earlier_count, later_count) = each((0, 0), (0, 2), (1, 1), (2, 0))
  earlier: Earlier = if earlier_count == 0 { :open } else { Earlier.all[each(0..Earlier.all.size)] }
  latest = Latest.all[each(0..Latest.all.size)]
  skipped: List<Text> = known_writes.words().list().map(name => "POST /_calls/{name}")
  two_worlds.run(
    play,
    worlds => {
      (admin, ann, bo) = (signed_in("admin"), joined("ann"), joined("bo"))
      week = add_week(admin, "Week 1")
      earlier_teams = List.filled_by(earlier_count, i => "Early {i}")
      for team in earlier_teams { _ = add_game(admin, week, team, "Lions", 1h) }
      _ = add_game(admin, week, "Jets", "Bills", 3h)
      for i in 0..later_count { _ = add_game(admin, week, "Late {i}", "Saints", 4h) }
      bo.send(picking(bo, week, "Bills"))
      _ = worlds.secretly_either(
        owner: ann,
        outsiders: [bo, admin],
        () => ann.post_call(picking(ann, week, "Jets")),
        () => ann.post_call(picking(ann, week, "Bills")),
      )

      elapsed = if earlier is :kicked_off | :decided { 1h } else { 0s }
      wait(elapsed)
      for team in earlier_teams {
        if earlier is :locked_early { lock(admin, week, team) }

        if earlier is :decided { declare_winner(admin, week, team) }
      }

      match latest {
        :nothing => {}
        :nearly_kicks_off => wait(3h - elapsed - 1m)
        :drops_her_team => rename(admin, game_of(admin, week, "Jets"), "Dolphins", "Bills")
        :switches_sides => rename(admin, game_of(admin, week, "Jets"), "Bills", "Jets")
      }
    },
    except: skipped.map(route => route[..]),
  )
}

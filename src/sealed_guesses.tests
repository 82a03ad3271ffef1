// Looks for a leaked guess. Each scene is played twice, and Ann guesses in only one of them. The
// outsiders then call every export, including any that's added later.
import server/scenarios { TestClient, wait }
import server/two_worlds
import ./account { joined, signed_in }
import ./helpers/leaks { known_writes, make_sample_calls }
import ./helpers/organizing {
  add_game, clear_tiebreaker, declare_winner, enter_total, game_of, lock, make_tiebreaker, rename,
}
import ./helpers/playing { guessing, picking, swap_of }
import ./helpers/pools { two_game_week }
import ./main { play }
import ./sheets

with scenarios

test "nobody else can tell whether a player has guessed, whatever they read or write" {
  set_time_limit(5m)
  two_worlds.run(play, worlds => {
    (admin, ann, bo) = (signed_in("admin"), joined("ann"), joined("bo"))
    week = two_game_week(admin)
    make_tiebreaker(admin, week, "Jets")
    ann.send(picking(ann, week, "Bills"))
    wait(1h)
    entering = guessing(ann, week, 38)
    _ = worlds.secretly(owner: ann, outsiders: [bo, admin], () => ann.post_call(entering))

    declare_winner(admin, week, "Lions")
    rename(admin, game_of(admin, week, "Bills"), "Dolphins", "Bills")
    rename(admin, game_of(admin, week, "Bills"), "Jets", "Bills")
    for outsider in [bo, admin] {
      outsider.send(guessing(outsider, week, 38))
      outsider.send(picking(outsider, week, "Jets"))
      outsider.send(Server.sheets.swap(week, [swap_of(outsider, week, "Jets", "Jets")]))
    }

    make_sample_calls(admin)
  })
}

// In the last three, a game kicks off for which Ann's guess doesn't count.
type Stage =
  | untouched
  | last_minute
  | cleared
  | moved_and_locked
  | cleared_and_locked
  | edited_and_locked

test "no query tells a guess from a pick or a swap that begins a sheet, until it's locked" {
  set_time_limit(5m)
  (stage, is_swap) = (Stage.all[each(0..Stage.all.size)], each(false, true))
  ends_locked = stage is :moved_and_locked | :cleared_and_locked | :edited_and_locked
  skipped: List<Text> = known_writes.words().list().map(name => "POST /_calls/{name}")
  two_worlds.run(
    play,
    worlds => {
      (admin, ann, bo) = (signed_in("admin"), joined("ann"), joined("bo"))
      week = two_game_week(admin)
      _ = add_game(admin, week, "Rams", "Saints", 3h)
      if is_swap { _ = add_game(admin, week, "Colts", "Texans", 4h) }
      make_tiebreaker(admin, week, "Jets")
      bo.send(guessing(bo, week, 48))

      // Once the Rams' game is the next to lock, an organizer is told whether Ann has picked in it.
      outsiders: List<TestClient> = if ends_locked and not is_swap { [bo] } else { [bo, admin] }
      _ = worlds.secretly_either(
        owner: ann,
        outsiders: outsiders,
        () => ann.post_call(guessing(ann, week, 38)),
        () => if is_swap {
          ann.post_call(Server.sheets.swap(week, [swap_of(ann, week, "Rams", "Colts")]))
        } else {
          ann.post_call(picking(ann, week, "Rams"))
        },
      )

      match stage {
        :untouched => {}
        :last_minute => wait(2h - 1m)
        :cleared | :cleared_and_locked => clear_tiebreaker(admin, week)
        :moved_and_locked => make_tiebreaker(admin, week, "Bears")
        :edited_and_locked => rename(admin, game_of(admin, week, "Bills"), "Dolphins", "Bills")
      }

      if ends_locked {
        for team in ["Bears", "Bills"] { lock(admin, week, team) }

        if stage is not :cleared_and_locked { enter_total(admin, week, some(:scored(38))) }
      }
    },
    except: skipped.map(route => route[..]),
  )
}

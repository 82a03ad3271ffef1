// These scenes call the server directly, as anyone could.
import calls { Seen }
import server/scenarios { kill, start, wait }
import ../share/schedule { Matchup }
import ./account { joined, signed_in }
import ./games
import ./helpers/organizing {
  add_game, clear_tiebreaker, edit_game, game_of, locking, make_tiebreaker, rename,
}
import ./helpers/playing { guessing, picking, saved_picks, swap_of }
import ./helpers/pools { Pool, two_game_week, with_guesses }
import ./helpers/races { race }
import ./main { play }
import ./sheets
import ./tables

with scenarios

const out_of_date =
  "Your sheet has changed since you saw it, so that guess wasn't saved. Check it and try again."

test "a guess can be changed until its own game kicks off, and outlasts picks, swaps and restarts" {
  with_guesses(pool => {
    Pool { ann, cy, week, .. } = pool
    expect pool.guesses() == "41 48 ? 44"
    ann.send(Server.sheets.swap(week, [swap_of(ann, week, "Bears", "Jets")]))
    wait(1h)
    for points in [0, 200, 38] {
      ann.send(guessing(ann, week, points))
      expect pool.guesses() == "{points} 48 ? 44"
    }

    ann.send(picking(ann, week, "Jets"))
    kill()
    start([])
    wait(1h)
    for player in [copy ann, copy cy] {
      expect player.send(guessing(player, week, 50)) fails e
        and e.message == "Jets at Bills has kicked off, so that guess wasn't saved."
    }

    expect pool.guesses() == "38 48 - 44" and saved_picks(ann, week) == ["Jets", "Lions"]
  })
}

test "a guess counts only while its game is the tiebreaker, and a later one replaces it" {
  with_guesses(pool => {
    Pool { admin, ann, bo, week, .. } = pool
    from_old_screen = guessing(ann, week, 42)
    make_tiebreaker(admin, week, "Bears")
    expect pool.guesses() == "? ? ? ?"
    expect ann.send(from_old_screen) fails e and e.message == out_of_date
    bo.send(guessing(bo, week, 30))
    ann.send(picking(ann, week, "Bears"))
    make_tiebreaker(admin, week, "Jets")
    expect pool.guesses() == "41 ? ? 44"

    clear_tiebreaker(admin, week)
    expect pool.guesses() == "- - - -"
    expect ann.send(from_old_screen) fails e and e.message == out_of_date
    make_tiebreaker(admin, week, "Jets")
    wait(1h)
    expect clear_tiebreaker(admin, week) fails e and e.message.contains("This week has begun")
    expect pool.guesses() == "41 ? ? 44"
  })
}

test "a guess is for two teams, under any names, on either side and at any time" {
  with_guesses(pool => {
    Pool { admin, ann, week, .. } = pool
    from_old_screen = guessing(ann, week, 42)
    rename(admin, game_of(admin, week, "Jets"), "Buffalo Bills", "NY Jets")
    edit_game(admin, game_of(admin, week, "Jets"), it => { it.kickoff += 1h })
    expect pool.guesses() == "41 48 ? 44"
    ann.send(from_old_screen)

    (away, home) = each(("Dolphins", "Bills"), ("Jets", "Dolphins"))
    rename(admin, game_of(admin, week, "Jets"), away, home)
    expect pool.guesses() == "? ? ? ?"
    expect ann.send(from_old_screen) fails e and e.message == out_of_date
    rename(admin, game_of(admin, week, "Dolphins"), "Jets", "Bills")
    expect pool.guesses() == "42 48 ? 44"

    admin.send(Server.games.remove(Seen.of(game_of(admin, week, "Jets")), was_warned: true))
    expect pool.guesses() == "- - - -"
    _ = add_game(admin, week, "Jets", "Bills", 2h)
    make_tiebreaker(admin, week, "Jets")
    expect pool.guesses() == "? ? ? ?"
  })
}

test "a guess begins a sheet, and the week's numbers then stop following the kickoffs" {
  play(() => {
    (admin, eli) = (signed_in("admin"), joined("eli"))
    week = two_game_week(admin)
    make_tiebreaker(admin, week, "Jets")
    eli.send(guessing(eli, week, 40))
    expect admin.send(Server.tables.week(week)).entries.any(entry => entry.name == "eli")
    edit_game(admin, game_of(admin, week, "Bears"), it => { it.kickoff += 9h })
    expect saved_picks(eli, week) == ["Bears?", "Jets?"]
    expect saved_picks(admin, week) == ["Bears?", "Jets?"]
  })
}

test "a guess that races with a lock or an edit is saved for the game that was shown, or refused" {
  with_guesses(pool => {
    Pool { admin, ann, week, .. } = pool
    (game, is_lock) = (game_of(admin, week, "Jets"), each(true, false))
    edited = calls.Edit.of(game.matchup, Matchup { ..game.matchup, away: "Dolphins" })
    reply = race(
      ann.new_call(guessing(ann, week, 50)),
      if is_lock {
        admin.new_call(locking(game))
      } else {
        admin.new_call(Server.games.change(week, game.id, edited, was_warned: true))
      },
    )

    if not is_lock {
      expect ann.send(Server.sheets.mine(week)).guess is none
      rename(admin, game_of(admin, week, "Dolphins"), "Jets", "Bills")
    }

    is_saved = reply.status() == 200
    expect is_saved or reply.contains("that guess wasn't saved")
    expect ann.send(Server.sheets.mine(week)).guess == if is_saved { 50 } else { 41 }
  })
}

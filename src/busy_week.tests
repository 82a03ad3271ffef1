// The proofs are about one change at a time. This follows a sheet through a long run of them, as
// its player and the table show it, with the server's real ids and from before the sheet is begun.
import calls { Seen }
import random
import server/scenarios { TestClient, wait }
import ../share/sheet { Line }
import ./account { joined, signed_in }
import ./games
import ./helpers/organizing { add_game, edit_game, locking, monday }
import ./helpers/playing { picking, swap_of }
import ./helpers/pools { four_game_week }
import ./main { play }
import ./sheets
import ./tables

type Step = pick | swap | add | reschedule | remove | lock | let_time_pass

test "whatever anyone does, a pick that has locked keeps its team and its number" with scenarios {
  set_time_limit(3m)
  var dice = random.new(each(0..8))
  play(() => {
    (admin, ann) = (signed_in("admin"), joined("ann"))
    week = four_game_week(admin)
    var locked = List<Line?>(), numbered = List<Text>()
    for _ in 0..60 {
      step = Step.all[dice.below(Step.all.size)]
      take_a_step(step, edit dice, admin, ann, week) catch refusal {
        expect refusal.kind is :invalid
      }

      own = ann.send(Server.sheets.mine(week))
      expect own.lines.map(it => it.game_id).sorted() == own.games.map(it => it.id).sorted()
      shown = sheet.revealed(own.lines, own.games)
      for place, line in locked { expect line is none or shown[place] == line }
      locked = shown

      entries = admin.send(Server.tables.week(week)).entries
      entry = entries.first() else continue
      expect entry.shown == shown

      // Only a swap reorders a sheet that's begun. Removed games drop out, and new ones go on top.
      ids = own.lines.map(it => it.game_id)
      kept = numbered.filter(id => ids.has(id))
      expect step is :swap or ids[..kept.size] == kept
      numbered = ids
    }

    expect locked.any(line => line is not none)
  })
}

fn take_a_step(
  step: Step,
  edit dice: random.Rng,
  admin: TestClient,
  player: TestClient,
  week: Str,
) {
  slate = player.send(Server.sheets.mine(week)).games
  after = 30m * dice.below(16)  // These are few enough that kickoffs often coincide.
  if step is :add or slate.is_empty() {
    _ = add_game(admin, week, "Away {dice.below(1_000_000)}", "Home", after)
    return
  }

  (game, other) = (slate[dice.below(slate.size)], slate[dice.below(slate.size)])
  match step {
    :pick => player.send(picking(player, week, game.matchup.away))
    :swap => player.send(Server.sheets.swap(week, [
      swap_of(player, week, game.matchup.away, other.matchup.away),
    ]))
    :reschedule => edit_game(admin, game, it => { it.kickoff = monday + after })
    :remove => admin.send(Server.games.remove(Seen.of(game)))
    :lock => admin.send(locking(game))
    else => wait(20m)
  }
}

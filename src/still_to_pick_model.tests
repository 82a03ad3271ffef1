// Compares "Still to pick" with a plain model, which only remembers who has ever picked in a game.
import server/scenarios { TestClient, kill, start, wait }
import ../share/schedule { Game, Side }
import ../share/sheet
import ../share/sheet { Slot, Swap }
import ./account { joined, signed_in }
import ./helpers/organizing { add_game, add_week, edit_game, lock, locking, monday, rename }
import ./main { play }
import ./people { id_of }
import ./sheets
import ./still_to_pick

type Player = ann | bo
type Which = Int where 0 <= it <= 2

// There are so few kickoffs that games often share one.
type Day = Int where 1 <= it <= 3

type Step =
  | pick(Player, Which, Side)
  | swap(Player, Which)
  | reschedule(Which, Day)
  | replace_team(Which)
  | lock(Which)
  | disable_or_enable_cy
  | next_day
  | restart

type Steps = List<Step> where it.size <= 16

data Model {
  days: List<Int>,
  today: Int = 0,
  locked: Set<Int> = Set(),
  picked: Set<(Text, Int)> = Set(),
  is_cy_disabled: Bool = false,
}

fn Model.is_open(self, which: Int) -> Bool { @days[which] > @today and not @locked.has(which) }

fn Model.listed(self) -> (Moment, List<Text>)? {
  for day in 1..=3 {
    due = [0, 1, 2].filter(which => @is_open(which) and @days[which] == day)
    if due.is_empty() { continue }
    var names: List<Text> = ["Admin", "ann", "bo", "cy"]
    if @is_cy_disabled { _ = names.pop() }
    return (monday + 24h * day, names.filter(name => not due.all(it => @picked.has((name, it)))))
  }

  none
}

test "the list names just those who have never picked in a game of the next lock" (
  days: [Day; 3],
  steps: Steps,
) with scenarios {
  set_time_limit(3m)
  play(() => {
    (admin, ann, bo, _) = (signed_in("admin"), joined("ann"), joined("bo"), joined("cy"))
    week = add_week(admin, "Week 1")
    ids = List.filled_by(3, i => add_game(admin, week, "Away {i}", "Home {i}", 24h * days[i]))
    var model = Model { days: days.map(day => Int(day)) }
    for step in steps {
      take_step(step, edit model, admin, [copy ann, copy bo], week, ids)
      sent = admin.send(Server.still_to_pick.list(week))
      expect sent.map(it => (it.kickoff, it.players.map(player => player.name))) == model.listed()
    }
  })
}

fn take_step(
  step: Step,
  edit model: Model,
  admin: TestClient,
  players: [TestClient],
  week: Str,
  ids: [Text],
) {
  slate = admin.send(Server.sheets.mine(week)).games
  games: List<Game> = ids.flat_map(id => slate.filter(game => game.id == id))
  match step {
    :pick(player, which, side) if model.is_open(which) => {
      team = games[which].matchup.team(side)
      players[Int(player)].send(Server.sheets.pick(week, ids[which], team))
      _ = model.picked.add((player.name, which))
    }
    :swap(player, which) if model.is_open(which) => {
      lines = players[Int(player)].send(Server.sheets.mine(week)).lines
      open = ids.filter(id => sheet.is_open(slate, id))
      slots = [ids[which], open[0]].map(game_id => Slot {
        game_id,
        number: (lines.find_where(it => it.game_id == game_id) else panic("it has a line")) + 1,
      })

      players[Int(player)].send(Server.sheets.swap(week, [
        Swap { first: slots[0], second: slots[1] },
      ]))
    }
    :reschedule(which, day) if model.is_open(which) and day > model.today => {
      edit_game(admin, games[which], it => { it.kickoff = monday + 24h * day })
      model.days[which] = day
    }
    :replace_team(which) if model.is_open(which) => {
      away = if games[which].matchup.away == "Other" { "Away {which}" } else { "Other" }
      rename(admin, games[which], away, "Home {which}")
    }
    :lock(which) => {
      admin.send(locking(games[which]))
      _ = model.locked.add(which)
    }
    :disable_or_enable_cy => {
      model.is_cy_disabled = not model.is_cy_disabled
      admin.send(Server.people.set_disabled(id_of(admin, "cy"), model.is_cy_disabled))
    }
    :next_day => {
      wait(24h)
      model.today += 1
    }
    :restart => {
      kill()
      start([])
    }
    else => {}  // The game has locked, or the new kickoff has passed.
  }
}

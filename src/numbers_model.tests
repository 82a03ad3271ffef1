// Compares every player's numbers with a plain model. Until anyone begins a sheet they follow the
// kickoffs. From then on, all sheets gain and lose games alike, and only a swap sets one apart.
import calls { Seen }
import server/scenarios { TestClient, kill, start, wait }
import ../share/schedule { Game }
import ../share/sheet { Slot, Swap }
import ./account { joined, signed_in }
import ./games
import ./helpers/organizing { add_game, edit_game, lock, locking, make_tiebreaker, monday }
import ./helpers/playing { guessing }
import ./helpers/pools { four_game_week }
import ./main { play }
import ./sheets

type Player = ann | bo | cy

// A game is chosen by its number on the organizer's sheet, and the count wraps around.
type Place = Int where 0 <= it <= 5

// These are few enough that kickoffs often coincide.
type Hour = Int where 1 <= it <= 6

type Step =
  | add(Hour)
  | reschedule(Place, Hour)
  | remove(Place)
  | lock(Place)
  | pick(Player, Place)
  | guess(Player)
  | swap(Player, Place, Place)
  | let_time_pass
  | restart

type Steps = List<Step> where it.size <= 16

// `sheets` has the games' ids, from number one up, for each player and then for the organizer, who
// never begins a sheet.
data Model { sheets: List<List<Text>>, is_begun: Bool = false, swappers: List<Player> = [] }

test "players who have made no swap all have the same number on each game" (steps: Steps)
    with scenarios {
  set_time_limit(3m)
  play(() => {
    admin = signed_in("admin")
    week = four_game_week(admin)
    make_tiebreaker(admin, week, "Colts")
    clients = Player.all.map(player => joined(player.name)) + [copy admin]
    var model = Model { sheets: List.filled(clients.size, by_kickoff(admin, week)) }
    for step in steps {
      take_step(step, edit model, clients, week) catch refusal { expect refusal.kind is :invalid }

      if not model.is_begun { model.sheets.fill(by_kickoff(admin, week)) }
      shown = clients.map(it => it.send(Server.sheets.mine(week)).lines.map(line => line.game_id))
      for player in Player.all {
        expect model.swappers.has(player) or shown[Int(player)] == shown.last()
      }

      expect shown == model.sheets
    }
  })
}

// Ids sort in the order that their games were added.
fn by_kickoff(client: TestClient, week: Str) -> List<Text> {
  slate = client.send(Server.sheets.mine(week)).games
  slate.map(game => (game.matchup.kickoff, game.id)).sorted().map(it => it.1)
}

// The model only changes if the server accepts the step.
fn take_step(step: Step, edit model: Model, clients: [TestClient], week: Str) {
  admin = clients[clients.size - 1]
  own = admin.send(Server.sheets.mine(week))
  slate = own.lines.filter_map(
    line => own.games.first_where(it => it.id == line.game_id).map(it => copy it)
  )
  match step {
    :add(hour) => {
      id = add_game(admin, week, "Away {Random.below(1 << 40)}", "Home", 1h * hour)
      for edit ids in model.sheets { ids.push(id) }
    }
    :let_time_pass => wait(1h)
    :restart => {
      kill()
      start([])
    }
    _ if slate.is_empty() => {}
    :reschedule(place, hour) =>
      edit_game(admin, game_at(slate, place), it => { it.kickoff = monday + 1h * hour })
    :remove(place) => {
      game = game_at(slate, place)
      admin.send(Server.games.remove(Seen.of(game), was_warned: true))
      for edit ids in model.sheets { ids.retain(id => id != game.id) }
    }
    :lock(place) => admin.send(locking(game_at(slate, place)))
    :pick(player, place) => {
      game = game_at(slate, place)
      clients[Int(player)].send(Server.sheets.pick(week, game.id, game.matchup.home))
      model.is_begun = true
    }
    :guess(_) if own.tiebreaker is none => {}
    :guess(player) => {
      clients[Int(player)].send(guessing(admin, week, 41))
      model.is_begun = true
    }
    :swap(player, one, other) => {
      edit ids = model.sheets[Int(player)]
      (first, second) = (one % ids.size, other % ids.size)
      clients[Int(player)].send(Server.sheets.swap(week, [
        Swap {
          first: Slot { game_id: ids[first], number: first + 1 },
          second: Slot { game_id: ids[second], number: second + 1 },
        },
      ]))

      ids.swap(first, second)
      model.swappers.push(player)
      model.is_begun = true
    }
  }
}

fn game_at(slate: [Game], place: Place) -> Game { slate[place % slate.size] }

// Compares the server with a plain model of the rule that a player has one guess a week, for one
// game between two teams.
import server/scenarios { TestClient, kill, start }
import ../share/schedule { Game }
import ../share/tiebreaker { GamePoints }
import ./account { joined, signed_in }
import ./helpers/organizing {
  add_game, add_week, clear_tiebreaker, lock, locking, make_tiebreaker, rename,
}
import ./helpers/playing { guessing, swap_of }
import ./main { play }
import ./sheets
import ./tables

// The first game's teams. Rows with the same `pair` are the same two teams.
table Teams | away: Str       | home: Str | pair: Int {
  jets      | "Jets"          | "Bills"   | 1
  respelled | "Buffalo Bills" | "NY Jets" | 1
  dolphins  | "Dolphins"      | "Bills"   | 2
}

type Which = first | second

type Step =
  | choose(Which)
  | clear
  | change(Teams)
  | guess(GamePoints)
  | pick
  | swap
  | lock(Which)
  | restart

type Steps = List<Step> where it.size <= 12

data Model {
  teams: Teams = :jets,
  chosen: Which? = some(:first),
  locked: List<Which> = [],
  guessed_for: Int = 1,  // a `pair`, or 0 for the second game
  points: GamePoints = 41,
}

fn Model.pair(self) -> Int? {
  if (try @chosen) is :first { @teams.pair } else { 0 }
}

fn Model.guess(self) -> GamePoints? {
  if @pair() == @guessed_for { @points } else { none }
}

fn Model.is_open(self) -> Bool { @chosen is some(which) and not @locked.has(which) }

test "a guess counts just when it should, is sealed until its kickoff, and never changes after" (
  steps: Steps,
) with scenarios {
  set_time_limit(3m)
  play(() => {
    (admin, ann) = (signed_in("admin"), joined("ann"))
    week = add_week(admin, "Week 1")
    ids = [add_game(admin, week, "Jets", "Bills", 8h), add_game(admin, week, "Rams", "Saints", 9h)]
    make_tiebreaker(admin, week, "Jets")
    ann.send(guessing(ann, week, 41))
    var model = Model {}
    for step in steps + [Step.lock(:first), Step.lock(:second)] {
      slate = admin.send(Server.sheets.mine(week)).games.sorted_by(game => game.id[..])
      take_step(step, edit model, admin, ann, slate)
      own = ann.send(Server.sheets.mine(week))
      expect own.tiebreaker?.game_id == model.chosen.map(which => copy ids[Int(which)])
      expect own.guess == model.guess()
      expect ann.send(Server.sheets.summaries())[0].needs_guess
        == (model.is_open() and model.guess() is none)
      expect admin.send(Server.tables.week(week)).entries[0].guess
        == if model.is_open() { none } else { model.guess() }
    }
  })
}

fn take_step(step: Step, edit model: Model, admin: TestClient, ann: TestClient, slate: [Game]) {
  (week, has_begun) = (slate[0].week_id, not model.locked.is_empty())
  match step {
    :choose(which) => {
      team = slate[Int(which)].matchup.away
      if model.locked.has(which) or (has_begun and model.chosen is not none) {
        expect make_tiebreaker(admin, week, team) fails e and e.kind is :invalid
      } else {
        make_tiebreaker(admin, week, team)
        model.chosen = which
      }
    }
    :clear | :guess(_) if model.chosen is none => {}
    :clear if has_begun => {
      expect clear_tiebreaker(admin, week) fails e and e.kind is :invalid
    }
    :clear => {
      clear_tiebreaker(admin, week)
      model.chosen = none
    }
    :guess(points) if not model.is_open() => {
      expect ann.send(guessing(ann, week, points)) fails e and e.message.contains("has kicked off")
    }
    :guess(points) => {
      ann.send(guessing(ann, week, points))
      model = Model { ..model, guessed_for: model.pair() else never, points }
    }
    :change(_) if model.locked.has(:first) => {}
    :change(teams) => {
      rename(admin, slate[0], teams.away, teams.home)
      model.teams = teams
    }
    :pick => {
      for game in slate.filter(it => it.is_open()) {
        ann.send(Server.sheets.pick(week, game.id, game.matchup.home))
      }
    }
    :swap if has_begun => {}
    :swap => ann.send(Server.sheets.swap(week, [swap_of(ann, week, "Bills", "Rams")]))
    :lock(which) => {
      admin.send(locking(slate[Int(which)]))
      model.locked.push(which)
    }
    :restart => {
      kill()
      start([])
    }
  }
}

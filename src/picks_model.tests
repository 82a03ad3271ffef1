// Compares the server with a plain model of the rule that a pick names a team, and counts only
// while that team is in the game.
import server/scenarios { TestClient, kill, start }
import ../share/schedule { Side }
import ../share/sheet { Line }
import ./account { joined, signed_in }
import ./helpers/organizing { add_game, add_week, declare_winner, game_of, lock, rename }
import ./helpers/playing { swap_of }
import ./main { play }
import ./sheets
import ./tables

// There are few, so that a team often comes back, and under another name or on the other side.
table Name     | text: Str       | team: Int {
  jets         | "Jets"          | 1
  ny_jets      | "NY Jets"       | 1
  bills        | "Bills"         | 2
  full_bills   | "Buffalo Bills" | 2
  buffalo      | "Buffalo"       | 3
  loud_buffalo | " BUFFALO"      | 3
  dolphins     | "Dolphins"      | 4
}

type Step = change(away: Name, home: Name) | pick(Side) | swap | restart
type Steps = List<Step> where it.size <= 16

data Model { away: Name = :jets, home: Name = :bills, team: Int? = none, number: Int = 1 }

fn Model.name(self, side: Side) -> Name {
  if side is :away { @away } else { @home }
}

fn Model.side(self) -> Side? { Side.all.first_where(side => @team == @name(side).team) }

test "a player is only ever shown, and scored for, the team that they last chose" (
  first_pick: Side,
  steps: Steps,
  winner: Side,
) with scenarios {
  set_time_limit(3m)
  play(() => {
    (admin, ann) = (signed_in("admin"), joined("ann"))
    week = add_week(admin, "Week 1")
    game_id = add_game(admin, week, "Jets", "Bills", 8h)
    _ = add_game(admin, week, "Rams", "Saints", 9h)
    var model = Model {}
    take_step(:pick(first_pick), edit model, admin, ann, week)
    for step in steps {
      take_step(step, edit model, admin, ann, week)
      expect ann.send(Server.sheets.mine(week)).lines[model.number - 1]
        == Line { game_id, side: model.side() }
      expect ann.send(Server.sheets.summaries())[0].stage
        == :to_pick(if model.side() is none { 2 } else { 1 })
    }

    lock(admin, week, model.away.text)
    declare_winner(admin, week, model.name(winner).text)
    points = if model.side() == winner { model.number } else { 0 }
    expect admin.send(Server.tables.week(week)).entries[0].shown[model.number - 1]
      == Line { game_id, side: model.side() }
    expect admin.send(Server.tables.season(none)).entries[0].results[0].points == points
    expect ann.send(Server.sheets.summaries())[0].points == points
  })
}

fn take_step(step: Step, edit model: Model, admin: TestClient, ann: TestClient, week: Str) {
  game = game_of(admin, week, model.away.text)
  match step {
    :change(away, home) if away.team == home.team => {
      expect rename(admin, game, away.text, home.text) fails e
        and e.message == "A team can't play itself."
    }
    :change(away, home) => {
      rename(admin, game, away.text, home.text)
      model = Model { ..model, away, home }
    }
    :pick(side) => {
      ann.send(Server.sheets.pick(week, game.id, model.name(side).text))
      model.team = model.name(side).team
    }
    :swap => {
      ann.send(Server.sheets.swap(week, [swap_of(ann, week, model.away.text, "Rams")]))
      model.number = 3 - model.number
    }
    :restart => {
      kill()
      start([])
    }
  }
}

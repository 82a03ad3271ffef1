// These scenes call the server directly, as anyone could.
import calls { Edit }
import tasks
import server/scenarios { TestClient, kill, start, wait }
import ../share/schedule { WeekName }
import ./account { joined, signed_in }
import ./games { four_game_week, game_of }
import ./main { play }
import ./sheets
import ./weeks

with scenarios

// The tiebreaker as a page would show it now.
pub fn tiebreaker_of(client: TestClient, week: Str) -> Tiebreaker {
  client.send(Server.sheets.mine(week)).tiebreaker else panic("the week has no tiebreaker")
}

fn title_of(client: TestClient, week: Str) -> Text? {
  client.send(Server.sheets.mine(week)).tiebreaker.map(it => it.matchup.title())
}

fn choosing(organizer: TestClient, week: Str, team: Str) -> calls.ExportCall<()> {
  current = organizer.send(Server.sheets.mine(week)).tiebreaker
  Server.tiebreakers.choose(Seen.of(game_of(organizer, week, team)), current?.game_id)
}

pub fn make_tiebreaker(organizer: TestClient, week: Str, team: Str) {
  organizer.send(choosing(organizer, week, team))
}

pub fn clear_tiebreaker(organizer: TestClient, week: Str) {
  organizer.send(Server.tiebreakers.clear(Seen.of(tiebreaker_of(organizer, week))))
}

const too_late = "This week has begun, so its tiebreaker can't be moved or cleared."

test "a tiebreaker can be moved or cleared until any game of its week kicks off" {
  play(() => {
    admin = signed_in("admin")
    week = four_game_week(admin)
    expect title_of(admin, week) is none
    make_tiebreaker(admin, week, "Jets")
    clear_tiebreaker(admin, week)
    expect title_of(admin, week) is none
    make_tiebreaker(admin, week, "Rams")
    make_tiebreaker(admin, week, "Colts")

    wait(1h)
    expect make_tiebreaker(admin, week, "Rams") fails e and e.message == too_late
    expect clear_tiebreaker(admin, week) fails e and e.message == too_late
    expect title_of(admin, week) == "Colts at Texans"
  })
}

test "a week that has begun can be given a tiebreaker, from its open games" {
  play(() => {
    admin = signed_in("admin")
    week = four_game_week(admin)
    wait(1h)
    expect make_tiebreaker(admin, week, "Bears") fails e
      and e.message == "Bears at Lions has kicked off, so it can't be the tiebreaker."
    make_tiebreaker(admin, week, "Jets")
    expect make_tiebreaker(admin, week, "Rams") fails e and e.message == too_late
    expect title_of(admin, week) == "Jets at Bills"
  })
}

test "removing its game clears a tiebreaker, and a rename, a restart or another removal doesn't" {
  play(() => {
    admin = signed_in("admin")
    week = four_game_week(admin)
    make_tiebreaker(admin, week, "Jets")
    name = admin.send(Server.sheets.mine(week)).week.name
    _ = admin.send(Server.weeks.rename(week, Edit.of(name, WeekName { ..name, title: "Openers" })))
    admin.send(Server.games.remove(Seen.of(game_of(admin, week, "Rams"))))
    kill()
    start([])
    expect title_of(admin, week) == "Jets at Bills"

    admin.send(Server.games.remove(Seen.of(game_of(admin, week, "Jets"))))
    expect title_of(admin, week) is none
    wait(1h)
    make_tiebreaker(admin, week, "Colts")
  })
}

test "of two choices that are made at once, the second is refused, since it had no warning" {
  play(() => {
    admin = signed_in("admin")
    week = four_game_week(admin)
    teams = ["Jets", "Rams"]
    choices = teams.map(team => choosing(admin, week, team))
    replies = simulate(only: [], () => tasks.map_index(2, i => admin.post_call(choices[i])))
    first = replies.find_where(reply => reply.status() == 200) else never
    expect replies[1 - first].contains(changed)
    expect tiebreaker_of(admin, week).matchup.away == teams[first]
  })
}

test "a player can't choose or clear a tiebreaker" {
  play(() => {
    (admin, ann) = (signed_in("admin"), joined("ann"))
    week = four_game_week(admin)
    expect make_tiebreaker(ann, week, "Jets") fails e and e.kind is :forbidden
    make_tiebreaker(admin, week, "Jets")
    expect clear_tiebreaker(ann, week) fails e and e.kind is :forbidden
  })
}

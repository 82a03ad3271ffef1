// These scenes call the server directly, as anyone could.
import calls { Edit }
import tasks
import server/scenarios { TestClient, kill, move_clock, start, wait }
import ../share/schedule { WeekName }
import ./account { joined, signed_in }
import ./games
import ./helpers/organizing {
  choosing, clear_tiebreaker, declare_winner, enter_total, game_of, make_tiebreaker, tiebreaker_of,
}
import ./helpers/pools { four_game_week }
import ./main { play }
import ./sheets
import ./weeks

with scenarios

fn title_of(client: TestClient, week: Str) -> Text? {
  client.send(Server.sheets.mine(week)).tiebreaker.map(it => it.matchup.title())
}

const too_late = "This week has begun, so its tiebreaker can't be moved or cleared."

test "a tiebreaker can be moved or cleared until any game of its week kicks off" {
  play(() => {
    admin = signed_in("admin")
    week = four_game_week(admin)
    expect title_of(admin, week) is none
    make_tiebreaker(admin, week, "Jets")
    clear_tiebreaker(admin, week)
    expect title_of(admin, week) is none
    make_tiebreaker(admin, week, "Rams")
    make_tiebreaker(admin, week, "Colts")

    wait(1h)
    expect make_tiebreaker(admin, week, "Rams") fails e and e.message == too_late
    expect clear_tiebreaker(admin, week) fails e and e.message == too_late
    expect title_of(admin, week) == "Colts at Texans"
  })
}

test "a week that has begun can be given a tiebreaker, from its open games" {
  play(() => {
    admin = signed_in("admin")
    week = four_game_week(admin)
    wait(1h)
    expect make_tiebreaker(admin, week, "Bears") fails e
      and e.message == "Bears at Lions has kicked off, so it can't be the tiebreaker."
    make_tiebreaker(admin, week, "Jets")
    expect make_tiebreaker(admin, week, "Rams") fails e and e.message == too_late
    expect title_of(admin, week) == "Jets at Bills"
  })
}

test "removing its game clears a tiebreaker, and a rename, a restart or another removal doesn't" {
  play(() => {
    admin = signed_in("admin")
    week = four_game_week(admin)
    make_tiebreaker(admin, week, "Jets")
    name = admin.send(Server.sheets.mine(week)).week.name
    _ = admin.send(Server.weeks.rename(week, Edit.of(name, WeekName { ..name, title: "Openers" })))
    admin.send(Server.games.remove(Seen.of(game_of(admin, week, "Rams"))))
    kill()
    start([])
    expect title_of(admin, week) == "Jets at Bills"

    admin.send(Server.games.remove(Seen.of(game_of(admin, week, "Jets")), was_warned: true))
    expect title_of(admin, week) is none
    wait(1h)
    make_tiebreaker(admin, week, "Colts")
  })
}

test "of two choices that are made at once, the second is refused, since it had no warning" {
  play(() => {
    admin = signed_in("admin")
    week = four_game_week(admin)
    teams = ["Jets", "Rams"]
    choices = teams.map(team => choosing(admin, week, team))
    replies = simulate(only: [], () => tasks.map_index(2, i => admin.post_call(choices[i])))
    first = replies.find_where(reply => reply.status() == 200) else never
    expect replies[1 - first].contains(changed)
    expect tiebreaker_of(admin, week).matchup.away == teams[first]
  })
}

test "a total waits for the kickoff, and doesn't overwrite one that wasn't seen" {
  play(() => {
    admin = signed_in("admin")
    week = four_game_week(admin)
    make_tiebreaker(admin, week, "Jets")
    wait(1h)
    expect enter_total(admin, week, some(each(Total.scored(44), Total.no_total))) fails e
      and e.message == "Jets at Bills hasn't kicked off, so it can't have a total yet."

    wait(1h)
    unentered = Seen.of(tiebreaker_of(admin, week))
    enter_total(admin, week, some(:scored(44)))
    expect admin.send(Server.tiebreakers.set_total(unentered, some(:no_total))) fails e
      and e.code == "changed_elsewhere"
    expect tiebreaker_of(admin, week).total == some(:scored(44))
  })
}

test "a total and a result don't get in each other's way, even in a tie" {
  play(() => {
    admin = signed_in("admin")
    week = four_game_week(admin)
    make_tiebreaker(admin, week, "Bears")
    wait(1h)
    entries = [
      Server.games.set_outcome(Seen.of(game_of(admin, week, "Bears")), some(:no_winner)),
      Server.tiebreakers.set_total(Seen.of(tiebreaker_of(admin, week)), some(:scored(40))),
    ]

    first = each(0, 1)
    for i in [first, 1 - first] { admin.send(entries[i]) }
    expect game_of(admin, week, "Bears").status == :final(:no_winner)
    declare_winner(admin, week, "Lions")
    expect tiebreaker_of(admin, week).total == some(:scored(40))
  })
}

test "a game that has had a total stays locked when the server's clock is set back" {
  play(() => {
    admin = signed_in("admin")
    week = four_game_week(admin)
    make_tiebreaker(admin, week, "Bears")
    wait(70m)
    enter_total(admin, week, some(each(Total.scored(0), Total.no_total)))
    if each(true, false) { enter_total(admin, week, none) }
    move_clock(-20m)
    expect game_of(admin, week, "Bears").status is :playing
    expect clear_tiebreaker(admin, week) fails e and e.message == too_late
  })
}

test "a player can't choose or clear a tiebreaker, or enter its total" {
  play(() => {
    (admin, ann) = (signed_in("admin"), joined("ann"))
    week = four_game_week(admin)
    expect make_tiebreaker(ann, week, "Jets") fails e and e.kind is :forbidden
    make_tiebreaker(admin, week, "Jets")
    expect clear_tiebreaker(ann, week) fails e and e.kind is :forbidden
    wait(2h)
    expect enter_total(ann, week, some(:scored(44))) fails e and e.kind is :forbidden
  })
}

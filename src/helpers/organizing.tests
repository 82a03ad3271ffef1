// What an organizer does, as their page would send it.
import calls { Edit, Seen }
import server/scenarios { TestClient }
import ../../share/schedule { Game, Matchup, Outcome, WeekName }
import ../../share/tiebreaker { Tiebreaker, Total }
import ../games
import ../sheets
import ../tiebreakers
import ../weeks

// ## Times

// Scenes begin just after this, on a Monday at 9:00 UTC.
pub const monday = Moment.from_ms(1_803_891_600_000)

// These are how long after that a game kicks off.
pub const thursday = 24h * 3 + 11h
pub const sunday = 24h * 6 + 4h
pub const next_monday = 24h * 7 + 11h

// ## Weeks and games

pub fn add_week(organizer: TestClient, title: Str, season: Int = 2026) -> Text {
  organizer.send(Server.weeks.add(WeekName { title, season }))
}

pub fn add_game(organizer: TestClient, week: Str, away: Str, home: Str, after: Duration) -> Text {
  organizer.send(Server.games.add(week, Matchup { away, home, kickoff: monday + after }))
}

// The game that this team plays in, as a page would show it now.
pub fn game_of(client: TestClient, week: Str, team: Str) -> Game {
  games = client.send(Server.sheets.mine(week)).games
  copy (games.first_where(game => game.matchup.side_of(team) is not none)
    else panic("no such team"))
}

// The organizer has been warned about any guesses.
pub fn edit_game(organizer: TestClient, game: Game, make_edit: fn(edit Matchup)) {
  var matchup = copy game.matchup
  make_edit(edit matchup)
  _ = organizer.send(
    Server.games.change(game.week_id, game.id, Edit.of(game.matchup, matchup), was_warned: true)
  )
}

pub fn rename(organizer: TestClient, game: Game, away: Str, home: Str) {
  edit_game(organizer, game, it => { it = Matchup { ..it, away, home } })
}

pub fn locking(game: Game) -> calls.ExportCall<()> { Server.games.lock_now(Seen.of(game)) }

pub fn lock(organizer: TestClient, week: Str, team: Str) {
  organizer.send(locking(game_of(organizer, week, team)))
}

pub fn declare_winner(organizer: TestClient, week: Str, team: Str) {
  game = game_of(organizer, week, team)
  outcome: Outcome = :won(if game.matchup.home == team { :home } else { :away })
  organizer.send(Server.games.set_outcome(Seen.of(game), outcome))
}

// ## The tiebreaker

// The tiebreaker as a page would show it now.
pub fn tiebreaker_of(client: TestClient, week: Str) -> Tiebreaker {
  client.send(Server.sheets.mine(week)).tiebreaker else panic("the week has no tiebreaker")
}

pub fn choosing(organizer: TestClient, week: Str, team: Str) -> calls.ExportCall<()> {
  own = organizer.send(Server.sheets.mine(week))
  Server.tiebreakers.choose(
    Seen.of(game_of(organizer, week, team)),
    own.tiebreaker?.game_id,
    agreed_final: own.games.any(game => not game.is_open()),
  )
}

pub fn make_tiebreaker(organizer: TestClient, week: Str, team: Str) {
  organizer.send(choosing(organizer, week, team))
}

pub fn clear_tiebreaker(organizer: TestClient, week: Str) {
  organizer.send(Server.tiebreakers.clear(Seen.of(tiebreaker_of(organizer, week))))
}

pub fn enter_total(organizer: TestClient, week: Str, total: Total?) {
  organizer.send(Server.tiebreakers.set_total(Seen.of(tiebreaker_of(organizer, week)), total))
}

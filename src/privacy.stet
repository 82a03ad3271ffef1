// Proves that no query about the pool tells anyone else about a pick, its number or a guess before
// its game's kickoff. Nothing calls this code.
import server/backend { Now, Staff, User }
import server/members { Member }
import server/private_rows { Private }
import ../share/schedule { Game }
import ../share/sheet
import ./access
import ./sheets
import ./state { SavedSheet, State }
import ./still_to_pick
import ./tables
import ./weeks

// Every query about weeks, sheets or tables, with its arguments. Add a case for each new one.
// "Still to pick" may say whether a pick has been made, so it has its own proof below.
pub type Query =
  | week_table(Text)
  | season_table(Int?)
  | own_sheet(Text)
  | summaries
  | week_list
  | current_week

// Two sheets that a player might have saved for a week.
pub data Secret { week_id: Text, player_id: Text, one: SavedSheet, other: SavedSheet }

// If the sheets differ only in their open games, and in guesses that are sealed or don't count,
// then whichever was saved, anyone else gets the same answer or the same refusal. That holds
// whatever their role is, and if one of the sheets has no guess at all.
pub fn sealed_picks_change_no_reply(
  db: State,
  viewer: User,
  now: Now,
  secret: Secret,
  query: Query,
) -> ProofOnly<Bool> fails nothing {
  claim result

  (one, other) = two_worlds(db, viewer, now, secret) else return proof_only(true)
  match query {
    :week_table(id) => same_reply(one, other, world => tables.week_as_of(viewer, world, now, id))
    :season_table(year) =>
      same_reply(one, other, world => tables.season_as_of(viewer, world, now, year))
    :own_sheet(id) => same_reply(one, other, world => sheets.mine(viewer, world, now, id))
    :summaries => same_reply(one, other, world => sheets.summaries(viewer, world, now))
    :week_list => same_reply(one, other, world => weeks.list(viewer, world))
    :current_week => same_reply(one, other, world => weeks.current(viewer, world, now))
  }
}

// If the sheets have picks in the same games, an organizer gets the same list, whatever their
// teams, numbers and guesses. That holds for any games, so no edit to one can tell the sheets
// apart.
pub fn still_to_pick_tells_only_whether(
  db: State,
  staff: Staff,
  now: Now,
  secret: Secret,
  week_id: Str,
  accounts: [Member],
) -> ProofOnly<Bool> fails nothing {
  proved require are_picked_alike(secret.one, secret.other)
  claim result

  (one, other) = with_each_sheet(db, secret)
  prove identical(one.schedule(week_id, now), other.schedule(week_id, now))
  prove every due: [Game] {
    identical(
      still_to_pick.stragglers(staff, one, week_id, accounts, due),
      still_to_pick.stragglers(staff, other, week_id, accounts, due),
    )
  } by {
    still_to_pick.stragglers_agree(staff, one, other, week_id, accounts, due)
  }

  same_reply(one, other, world => still_to_pick.among(staff, world, now, week_id, accounts))
}

spec fn are_picked_alike(one: SavedSheet, other: SavedSheet) -> Bool {
  every id: Text { (one.pick_in(id) is none) == (other.pick_in(id) is none) }
}

fn with_each_sheet(db: State, secret: Secret) -> (State, State) {
  Secret { week_id, player_id, .. } = secret
  var one = copy db, other = copy db
  one.sheets.put((week_id, player_id), Private(player_id, secret.one))
  other.sheets.put((week_id, player_id), Private(player_id, secret.other))
  (one, other)
}

type Reply<T, E> = answered(T) | refused(E)

fn same_reply<T, E>(one: State, other: State, ask: fn(State) -> T fails E) -> ProofOnly<Bool> {
  (first, second) = (reply(one, ask), reply(other, ask))
  proof_only(identical(first, second))
}

fn reply<T, E>(db: State, ask: fn(State) -> T fails E) -> Reply<T, E> {
  :answered(ask(db) catch refusal { return :refused(refusal) })
}

// Gives a store with each of the sheets, or none if the viewer is allowed to tell them apart.
fn two_worlds(db: State, viewer: User, now: Now, secret: Secret) -> (State, State)? {
  claim if result is some((one, other)) { look_alike(one, other, viewer, now) }

  Secret { week_id, player_id, .. } = secret
  games = db.schedule(week_id, now)
  shown = sheet.revealed(db.lines_shown(week_id, secret.one, games), games)
  if viewer.id == player_id
      or sheet.revealed(db.lines_shown(week_id, secret.other, games), games) != shown {
    return none
  }

  if db.tiebreaker(week_id, now) is some(tiebreaker)
      and not tiebreaker.is_open
      and secret.one.guess_for(tiebreaker) != secret.other.guess_for(tiebreaker) {
    return none
  }

  (one, other) = with_each_sheet(db, secret)
  prove access.reveal_alike(one, other, week_id, player_id, now)
  prove every id: Text { access.have_same_entries(one, other, id, now) } by {
    access.entries_agree(one, other, id, now)
  }

  (one, other)
}

spec fn look_alike(one: State, other: State, viewer: User, now: Now) -> Bool {
  identical(one.names, other.names)
    and identical(one.weeks, other.weeks)
    and identical(one.games, other.games)
    and every id: Text {
      identical(one.sheets.row((id, viewer.id)), other.sheets.row((id, viewer.id)))
        and access.have_same_entries(one, other, id, now)
    }
}

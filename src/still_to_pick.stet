// Whom an organizer has to chase before a week's next lock.
import unicode
import extra/text_order
import server/backend { Now, Request, Staff }
import server/members { Member }
import ./access
import ./account
import ./state { database, State }

pub data Straggler { key id: Text, name: Text }
pub data StillToPick { kickoff: Moment, players: List<Straggler> }

// This is none if the week has no open game.
export query list(staff: Staff, request: Request, now: Now, week_id: Text) -> StillToPick? {
  accounts = database.members().list().items
  database.read(request, db => among(staff, db, now, week_id, accounts))
}

pub fn among(
  staff: Staff,
  db: State,
  now: Moment,
  week_id: Str,
  accounts: [Member],
) -> StillToPick? {
  _ = access.week(db, week_id)
  open = db.schedule(week_id, now).filter(game => game.is_open())
  kickoff = try open.map(game => game.matchup.kickoff).min()
  due = open.filter(game => game.matchup.kickoff == kickoff)
  players = accounts
    .filter(it => not it.invited and not it.disabled)
    .filter(it => due.any(game => not access.has_picked(staff, db, week_id, it.id, game.id)))
    .map(it => Straggler { id: it.id, name: account.name_of(db, it.id) })
  StillToPick {
    kickoff,
    players: players.sorted_by(it => text_order.sort_key(unicode.trim(it.name))),
  }
}

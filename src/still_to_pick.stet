// Whom an organizer has to chase before a week's next lock.
import unicode
import extra/text_order
import server/backend { Now, Request, Staff }
import server/members { Member }
import ../share/schedule { Game }
import ./access
import ./account
import ./state { database, State }

pub data Straggler { key id: Text, name: Text }
pub data StillToPick { kickoff: Moment, players: List<Straggler> }

// This is none if the week has no open game.
export query list(staff: Staff, request: Request, now: Now, week_id: Text) -> StillToPick? {
  claim if succeeds { among(week_id: week_id, now: now) returned result }

  accounts = database.members().list().items
  database.read(request, db => among(staff, db, now, week_id, accounts))
}

pub fn among(
  staff: Staff,
  db: State,
  now: Moment,
  week_id: Str,
  accounts: [Member],
) -> StillToPick? {
  claim succeeds == (db.weeks.row(week_id) is not none)

  // It's for the earliest kickoff of an open game, if there is one.
  claim if succeeds {
    every id: Text {
      if open_until(db, week_id, id, now) is some(time) {
        result is some(sent) and sent.kickoff <= time
      }
    }
  }

  claim if succeeds and result is some(sent) {
    any id: Text { open_until(db, week_id, id, now) == sent.kickoff }
  }

  // Nobody who counts, and has made no pick in one of those games, is left off.
  claim if succeeds and result is some(sent) {
    every member in accounts {
      if has_to_pick(db, week_id, member, sent.kickoff, now) {
        sent.players.has(Straggler { id: member.id, name: account.name_of(db, member.id) })
      }
    }
  }

  // Nobody else is named.
  claim if succeeds and result is some(sent) {
    every player in sent.players {
      any member in accounts {
        member.id == player.id and has_to_pick(db, week_id, member, sent.kickoff, now)
      }
    }
  }

  _ = access.week(db, week_id)
  open = db.schedule(week_id, now).filter(game => game.is_open())
  kickoff = try open.map(game => game.matchup.kickoff).min()
  due = open.filter(game => game.matchup.kickoff == kickoff)
  players = stragglers(staff, db, week_id, accounts, due)
  StillToPick {
    kickoff,
    players: players.sorted_by(it => text_order.sort_key(unicode.trim(it.name))),
  }
}

pub fn stragglers(
  staff: Staff,
  db: State,
  week_id: Str,
  accounts: [Member],
  due: [Game],
) -> List<Straggler> {
  accounts
    .filter(it => is_behind(staff, db, week_id, it, due))
    .map(it => Straggler { id: it.id, name: account.name_of(db, it.id) })
}

fn is_behind(staff: Staff, db: State, week_id: Str, member: Member, due: [Game]) -> Bool {
  not member.invited
    and not member.disabled
    and due.any(game => not access.has_picked(staff, db, week_id, member.id, game.id))
}

// ## For the claims

// A game's kickoff, if it's still open.
spec fn open_until(db: State, week_id: Str, game_id: Str, now: Moment) -> Moment? {
  game = try db.games.row((week_id, game_id))
  if game.status(now) is :open { game.matchup.kickoff } else { none }
}

spec fn has_to_pick(db: State, week_id: Str, member: Member, kickoff: Moment, now: Moment) -> Bool {
  saved = state.unsealed(db.sheets.row((week_id, member.id)), member.id)
  not (member.invited or member.disabled) and any id: Text {
    open_until(db, week_id, id, now) == kickoff and saved.pick_in(id) is none
  }
}

// For privacy.stet: the names go by nothing on the sheets but `has_picked`.
pub proof fn stragglers_agree(
  staff: Staff,
  one: State,
  other: State,
  week_id: Str,
  accounts: [Member],
  due: [Game],
) {
  require identical(one.names, other.names)
  require every player_id: Text {
    every id: Text {
      access.has_picked(staff, one, week_id, player_id, id)
        == access.has_picked(staff, other, week_id, player_id, id)
    }
  }

  claim identical(
    stragglers(staff, one, week_id, accounts, due),
    stragglers(staff, other, week_id, accounts, due),
  )

  filter_same(
    accounts,
    it => is_behind(staff, one, week_id, it, due),
    it => is_behind(staff, other, week_id, it, due),
  )
}

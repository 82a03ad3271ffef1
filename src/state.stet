// What the server saves. Rows are held in memory, and each change is synced to a log on disk before
// the reply is sent. The rules that a change has to pass are in rules.stet.
part numbering
part rules
part saved_guess
part saved_schedule
part saved_sheet
part upgrades

import unicode
import server/members
import server/private_rows { Private }
import server/saved_state
import server/store
import ../share/clubs
import ../share/schedule { Game, Matchup, Outcome, Side, Status, WeekName }
import ../share/sheet { Line }
import ../share/tiebreaker { GamePoints, Tiebreaker, Total }
import ./roles { Role }

// A form shows the message that follows each `where`.
pub type UserName = Text
  where not it.is_blank() and it.char_count() <= 100, "Enter a name of up to 100 characters."

// This isn't a unique index, since an earlier release let people share a name, and they keep it.
pub data NameIndexes { name_key: store.Index<Text> }

pub NameIndexes is store.Indexes<Text, UserName> {
  fn add_keys(edit self, _id: Text, name: UserName) { @name_key.add(unicode.name_key(name)) }
}

// `blank_order` has the games' ids as they're numbered on a sheet that isn't begun. It's saved as
// empty until they're held, so read it through `State.held_order` (numbering.stet).
pub data SavedWeek { name: WeekName, tiebreaker_id: Text? = none, blank_order: List<Text> = [] }

// `is_locked` is set once an organizer has locked the game, or entered or taken back a result or
// a total.
pub data SavedGame {
  matchup: Matchup,
  outcome: Outcome? = none,
  is_locked: Bool = false,
  matchup_at_upgrade: Matchup? = none,  // only for a game from an earlier release (upgrades.stet)
  total: Total? = none,                 // only for a tiebreaker
}

pub type State {
  // By user id. Other players are shown these, and never an email address.
  pub names: store.Table<Text, UserName, store.InMemory, NameIndexes> = store.Table(),
  pub weeks: store.Table<Text, SavedWeek> = store.Table(),                     // by id
  pub games: store.Table<(Text, Text), SavedGame> = store.Table(),             // by week and id
  pub sheets: store.Table<(Text, Text), Private<SavedSheet>> = store.Table(),  // by week and player
}

pub State is store.Tables

pub const database = saved_state.Database<State>.new()

// Users sign in with an email address that they've shown is theirs. Their session is in a cookie.
pub const store_options: saved_state.Options = saved_state.Options {
  members: members.Options {
    token_transport: :cookie,
    names: :confirmed_emails,
    // Any admin can demote or disable the rest, so that one who leaves can be removed.
    top_role: Role.admin.rank(),
  },
}

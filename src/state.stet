// What the server saves, and the rules that it follows. Rows are held in memory, and each change is
// synced to a log on disk before the reply is sent.
part numbering
part saved_guess
part saved_sheet
part upgrades

import unicode
import server/members
import server/private_rows { Private }
import server/saved_state
import server/store
import ../share/clubs
import ../share/schedule { Game, Matchup, Outcome, Side, Status, WeekName }
import ../share/sheet { Line }
import ../share/tiebreaker { GamePoints, Tiebreaker, Total }
import ./roles { Role }

// A form shows the message that follows each `where`.
pub type UserName = Text
  where not it.is_blank() and it.char_count() <= 100, "Enter a name of up to 100 characters."

// This isn't a unique index, since an earlier release let people share a name, and they keep it.
pub data NameIndexes { name_key: store.Index<Text> }

pub NameIndexes is store.Indexes<Text, UserName> {
  fn add_keys(edit self, _id: Text, name: UserName) { @name_key.add(unicode.name_key(name)) }
}

// `blank_order` has the games' ids as they're numbered on a sheet that isn't begun. It's saved as
// empty until they're held, so read it through `State.held_order` (numbering.stet).
pub data SavedWeek { name: WeekName, tiebreaker_id: Text? = none, blank_order: List<Text> = [] }

// `is_locked` is set once an organizer has locked the game, or entered or taken back a result or
// a total.
pub data SavedGame {
  matchup: Matchup,
  outcome: Outcome? = none,
  is_locked: Bool = false,
  matchup_at_upgrade: Matchup? = none,  // only for a game from an earlier release (upgrades.stet)
  total: Total? = none,                 // only for a tiebreaker
}

pub type State {
  // By user id. Show these to others, and not email addresses.
  pub names: store.Table<Text, UserName, store.InMemory, NameIndexes> = store.Table(),
  pub weeks: store.Table<Text, SavedWeek> = store.Table(),                     // by id
  pub games: store.Table<(Text, Text), SavedGame> = store.Table(),             // by week and id
  pub sheets: store.Table<(Text, Text), Private<SavedSheet>> = store.Table(),  // by week and player
}

pub State is store.Tables

pub const database = saved_state.Database<State>.new()

// Users sign in with an email address that they've shown is theirs. Their session is in a cookie.
pub const store_options: saved_state.Options = saved_state.Options {
  members: members.Options {
    token_transport: :cookie,
    names: :confirmed_emails,
    // So that an admin who leaves can be removed by another. Any admin can then demote or disable
    // the rest, so say that in your README.
    top_role: Role.admin.rank(),
  },
}

pub State is saved_state.Stored {
  keeps_members = true
  keeps_jobs = true
  staff_role = Role.organizer.rank()  // The lowest rank for an export that takes `Staff`.

  // This runs after every change, whichever mutation, job or sign-up made it. If a rule is broken,
  // nothing is saved. Each `proved require` says that no mutation ever gets that far, and
  // state.tests breaks each rule on purpose.
  fn rules(before: State, after: State, edit tx: saved_state.Tx) {
    State { names, weeks, games, sheets } = after
    is_organizer = tx.role >= Role.organizer.rank()

    only_own_name = names.all_changes(before.names, (member_id, _, _) => member_id == tx.user_id)
    tx.guard_rule("only an organizer can set someone else's name", only_own_name or is_organizer)

    takes_free_names = names.all_new_values(
      before.names,
      name => unicode.name_key(name),
      key => names.count_by(it => it.name_key, key) <= 1,
    )
    kept_names_apart = tx.keeps_rule("nobody takes a name that someone else has", takes_free_names)
    proved require kept_names_apart

    is_same_schedule = weeks.all_changes(before.weeks, (_, _, _) => false)
      and games.all_changes(before.games, (_, _, _) => false)
    kept_schedule =
      tx.keeps_rule("only an organizer can change the schedule", is_same_schedule or is_organizer)
    proved require kept_schedule

    stays_locked = games.all_changes(before.games, (_, old_game, new_game) => {
      previous = old_game else return true
      if not previous.has_kicked_off(tx.now) { return true }
      new_game is some(game) and game.has_kicked_off(tx.now) and game.matchup == previous.matchup
    })

    kept_stays_locked =
      tx.keeps_rule("a game that has kicked off is never reopened, edited or removed", stays_locked)
    proved require kept_stays_locked

    // The clock may be set back, so a lock that an organizer has made or relied on is saved.
    saves_lock = games.all_changes(before.games, (_, _, new_game) => {
      game = new_game else return true
      game.is_locked_for_good() or not game.has_kicked_off(tx.now)
    })

    kept_saves_lock =
      tx.keeps_rule("a game that's saved as kicked off stays so, whatever the time", saves_lock)
    proved require kept_saves_lock

    no_early_result = games.all_changes(before.games, (_, old_game, new_game) => {
      game = new_game else return true
      game.outcome is none or (old_game is some(previous) and previous.has_kicked_off(tx.now))
    })

    kept_no_early_result = tx.keeps_rule("no game has a result before its kickoff", no_early_result)
    proved require kept_no_early_result

    no_early_total = games.all_changes(before.games, (_, old_game, new_game) => {
      game = new_game else return true
      game.total == old_game?.total
        or (game.is_locked and old_game is some(previous) and previous.has_kicked_off(tx.now))
    })

    kept_no_early_total =
      tx.keeps_rule("a total waits for its game's kickoff, and keeps it locked", no_early_total)
    proved require kept_no_early_total

    // Any other pick names its team itself, so only its player can change that.
    keeps_old_picks = games.all_changes(before.games, (_, old_game, new_game) => {
      new_game is none or new_game?.matchup_at_upgrade == old_game?.matchup_at_upgrade
    })

    kept_old_picks = tx.keeps_rule("a pick from an earlier release keeps its team", keeps_old_picks)
    proved require kept_old_picks

    // The numbers above a removed game's move down, and some of those might be locked.
    removed_in_time = games.all_changes(before.games, (key, _, new_game) => {
      new_game is not none or not before.has_begun(key.0, tx.now)
    })

    kept_removed_in_time =
      tx.keeps_rule("no game is removed once its week has begun", removed_in_time)
    proved require kept_removed_in_time

    chooses_open_game = weeks.all_changes(before.weeks, (id, previous, week) => {
      game_id = week?.tiebreaker_id else return true
      previous?.tiebreaker_id == game_id
        or (games.get((id, game_id)) is some(game) and not game.has_kicked_off(tx.now))
    })

    kept_chooses_open_game =
      tx.keeps_rule("only an open game is made the tiebreaker", chooses_open_game)
    proved require kept_chooses_open_game

    tiebreaker_stays = weeks.all_changes(before.weeks, (id, previous, week) => {
      game_id = previous?.tiebreaker_id else return true
      week?.tiebreaker_id == game_id or not before.has_begun(id, tx.now)
    })

    kept_tiebreaker_stays =
      tx.keeps_rule("no tiebreaker is moved or cleared once its week has begun", tiebreaker_stays)
    proved require kept_tiebreaker_stays

    // A deleted week takes its sheets with it.
    only_own_sheet = sheets.all_changes(before.sheets, (key, _, stored) => match stored {
      some(row) => key.1 == tx.user_id and row.owner == tx.user_id
      none => not weeks.has(key.0)
    })

    kept_only_own_sheet = tx.keeps_rule("only its player can change a sheet", only_own_sheet)
    proved require kept_only_own_sheet

    numbers_each_game = sheets.all_changes(before.sheets, (key, _, stored) => {
      if stored is none { return true }
      lines = before.lines_as_left(key.0, unsealed(stored, key.1))
      sheet.fits(lines, before.schedule(key.0, tx.now))
    })

    kept_numbers_each_game =
      tx.keeps_rule("a sheet gives each game exactly one number", numbers_each_game)
    proved require kept_numbers_each_game

    keeps_locked_picks = sheets.all_changes(before.sheets, (key, previous, stored) => {
      week = before.schedule(key.0, tx.now)
      stored is none
        or sheet.keeps_locked_lines(
          before.lines_shown(key.0, unsealed(previous, key.1), week),
          before.lines_as_left(key.0, unsealed(stored, key.1)),
          week,
        )
    })

    kept_locked_picks =
      tx.keeps_rule("a pick and its number never change after kickoff", keeps_locked_picks)
    proved require kept_locked_picks

    guessed_in_time = sheets.all_changes(before.sheets, (key, previous, stored) => {
      stored is none
        or unsealed(stored, key.1).guess == unsealed(previous, key.1).guess
        or before.tiebreaker(key.0, tx.now)?.is_open == true
    })

    kept_guessed_in_time =
      tx.keeps_rule("a guess only changes while the tiebreaker is open", guessed_in_time)
    proved require kept_guessed_in_time

    // `tx.new_id` promises this, but not in a way that a proof can use.
    has_new_ids = games.all_changes(before.games, (_, previous, _) => previous is not none)
      or adds_only_newest_ids(before, after)

    tx.guard_rule("a new game's id sorts after all that its week has used", has_new_ids)

    // The rules above are about what's saved, and this is about what a player is then shown.
    if not tx.skips_proof {
      proof sheets_read_alike(before, after, tx.now)
      proved require holds_numbers(before, after)
      proved require if has_new_ids { moves_no_number(before, after, tx.now) }
      proved require keeps_locked_guesses(before, after, tx.now)
    }
  }

  fn invariants(before: State, after: State, edit checks: saved_state.Checks) {
    State { weeks, games, sheets, .. } = after
    has_week = games.all_changes(
      before.games,
      (key, previous, _) => previous is not none or weeks.has(key.0),
    )
      and weeks.all_changes(
        before.weeks,
        (id, _, week) => week is not none or games.count_under(id) == 0,
      )
    kept_has_week = checks.keeps_rule("every game belongs to a week", has_week)
    proved require kept_has_week

    sheet_has_week = sheets.all_changes(
      before.sheets,
      (key, _, stored) => stored is none or weeks.has(key.0),
    )
      and weeks.all_changes(
        before.weeks,
        (id, _, week) => week is not none or sheets.count_under(id) == 0,
      )
    kept_sheet_has_week = checks.keeps_rule("every sheet belongs to a week", sheet_has_week)
    proved require kept_sheet_has_week

    tiebreaker_has_game = weeks.all_changes(before.weeks, (id, previous, week) => {
      game_id = week?.tiebreaker_id else return true
      previous?.tiebreaker_id == game_id or games.has((id, game_id))
    })
      and games.all_changes(
        before.games,
        (key, _, game) => game is not none or weeks.get(key.0)?.tiebreaker_id != key.1,
      )
    kept_tiebreaker_has_game =
      checks.keeps_rule("a tiebreaker is one of its week's games", tiebreaker_has_game)
    proved require kept_tiebreaker_has_game
  }
}

// This walks the games, since a proof learns nothing from a call in the closure of `all_changes`.
fn adds_only_newest_ids(before: State, after: State) -> Bool {
  claim if result { added_ids_sort_last(before, after) }

  for key in after.games.keys_in(:all) {
    if not (before.games.has(key) or is_newest_id(before, after, key.0, key.1)) { return false }
  }

  true
}

// A sheet, even a blank one, may still have a line for a game that has been removed.
fn is_newest_id(before: State, after: State, week_id: Str, id: Str) -> Bool {
  claim if result { sorts_last(before, after, week_id, id) }

  before.games.keys_in(:under(week_id)).all(key => key.1 < id)
    and (before.held_order(week_id) else []).all(held => held < id)
    and after.sheets.keys_in(:under(week_id)).all(key => {
      unsealed(after.sheets.get(key), key.1).lines.all(line => line.game_id < id)
    })
}

// ## Reading the schedule

// Whether it stays locked even if the clock is set back. An earlier release saved results without
// `is_locked`.
fn SavedGame.is_locked_for_good(self) -> Bool { @is_locked or @outcome is not none }

// Every lock and every reveal goes by this. The moment of kickoff is already too late.
pub fn SavedGame.has_kicked_off(self, now: Moment) -> Bool {
  @is_locked_for_good() or @matchup.kickoff <= now
}

pub fn SavedGame.status(self, now: Moment) -> Status {
  // This is spelled out, so that a slip in `has_kicked_off` can't change the claims along with it.
  claim (result is :open) == (now < @matchup.kickoff and not @is_locked and @outcome is none)
  claim every outcome: Outcome { (result == :final(outcome)) == (@outcome == outcome) }

  if not @has_kicked_off(now) { return :open }
  if @outcome is some(outcome) { :final(outcome) } else { :playing }
}

pub fn SavedGame.as_of(self, week_id: Str, id: Str, now: Moment) -> Game {
  Game { id, week_id, matchup: @matchup, status: @status(now) }
}

// A week's games, earliest first. Those that kick off together are in the order they were entered.
pub fn State.schedule(self, week_id: Str, now: Moment) -> List<Game> {
  // It has each of the week's games and no others, and one is open only until its kickoff.
  claim every game in result {
    @games.row((week_id, game.id)) is some(saved)
      and game.is_open() != saved.has_kicked_off(now)
      and game.matchup == saved.matchup
      and game.status == saved.status(now)
  }

  claim every id: Text {
    if @games.row((week_id, id)) is not none {
      any game in result { game.id == id }
    }
  }

  claim sheet.has_distinct_ids(result)
  claim @is_by_kickoff(week_id, result.map(game => game.id))

  rows = @games.all().under(week_id).to_list()
  var games = rows.map(((key, saved)) => saved.as_of(week_id, key.1, now))
  spec by_id = games
  games.sort_by(game => game.matchup.kickoff)
  prove every high in 0..by_id.size {
    every low in 0..high { by_id[low].id < by_id[high].id }
  }

  prove every game in games { @kickoff_of(week_id, game.id) == game.matchup.kickoff }
  proof permutation_distinct(games, by_id, game => game.id)
  prove every i in 1..games.size { @comes_before(week_id, games[i - 1].id, games[i].id) } by {
    tied_items_kept_order(games, by_id, i - 1, i, (a, b) => a.matchup.kickoff < b.matchup.kickoff)
  }

  games
}

pub fn State.has_begun(self, week_id: Str, now: Moment) -> Bool {
  claim result == any key: (Text, Text) {
    key.0 == week_id and @games.row(key) is some(saved) and saved.has_kicked_off(now)
  }

  @games.all().under(week_id).to_list().any(((_, game)) => game.has_kicked_off(now))
}

pub fn State.tiebreaker(self, week_id: Str, now: Moment) -> Tiebreaker? {
  // It's the game that was chosen, and it's open exactly as long as that game's picks are.
  claim if @weeks.row(week_id)?.tiebreaker_id is some(id)
      and @games.row((week_id, id)) is some(saved) {
    result == Tiebreaker {
      week_id,
      game_id: id,
      matchup: saved.matchup,
      is_open: saved.status(now) is :open,
      total: saved.total,
    }
  } else {
    result is none
  }

  game_id = try @weeks.get(week_id)?.tiebreaker_id
  game = try @games.get((week_id, game_id))
  Tiebreaker {
    week_id,
    game_id,
    matchup: game.matchup,
    is_open: not game.has_kicked_off(now),
    total: game.total,
  }
}

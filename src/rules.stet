// The rules that every change has to pass, by subject. If one is broken, nothing is saved. Each
// `proved require` says that no mutation ever gets that far, and state.tests breaks each rule on
// purpose.
part of state

pub State is saved_state.Stored {
  keeps_members = true
  keeps_jobs = true
  staff_role = Role.organizer.rank()  // The lowest rank for an export that takes `Staff`.

  // This runs after every change, whichever mutation, job or sign-up made it.
  fn rules(before: State, after: State, edit tx: saved_state.Tx) {
    State { names: _, weeks: _, games, sheets: _ } = after  // This won't compile with a new table.
    check_names(before, after, edit tx)
    check_games(before, after, edit tx)
    check_tiebreakers(before, after, edit tx)
    check_sheets(before, after, edit tx)

    // `tx.new_id` promises this, but not in a way that a proof can use.
    has_new_ids = games.all_changes(before.games, (_, previous, _) => previous is not none)
      or adds_only_newest_ids(before, after)

    tx.guard_rule("a new game's id sorts after all that its week has used", has_new_ids)

    // The rules above are about what's saved, and these are about what a player is then shown. The
    // prover only passes the helpers' requirements on to each change because this has its own.
    if not tx.skips_proof {
      proof sheets_read_alike(before, after, tx.now)
      proved require holds_numbers(before, after)
      proved require if has_new_ids { moves_no_number(before, after, tx.now) }
      proved require keeps_locked_guesses(before, after, tx.now)
    }
  }

  // These are about references between rows, and are also checked as a new release starts.
  fn invariants(before: State, after: State, edit checks: saved_state.Checks) {
    State { weeks, games, sheets, .. } = after
    has_week = games.all_changes(
      before.games,
      (key, previous, _) => previous is not none or weeks.has(key.0),
    )
      and weeks.all_changes(
        before.weeks,
        (id, _, week) => week is not none or games.count_under(id) == 0,
      )
    kept_has_week = checks.keeps_rule("every game belongs to a week", has_week)
    proved require kept_has_week

    sheet_has_week = sheets.all_changes(
      before.sheets,
      (key, _, stored) => stored is none or weeks.has(key.0),
    )
      and weeks.all_changes(
        before.weeks,
        (id, _, week) => week is not none or sheets.count_under(id) == 0,
      )
    kept_sheet_has_week = checks.keeps_rule("every sheet belongs to a week", sheet_has_week)
    proved require kept_sheet_has_week

    tiebreaker_has_game = weeks.all_changes(before.weeks, (id, previous, week) => {
      game_id = week?.tiebreaker_id else return true
      previous?.tiebreaker_id == game_id or games.has((id, game_id))
    })
      and games.all_changes(
        before.games,
        (key, _, game) => game is not none or weeks.get(key.0)?.tiebreaker_id != key.1,
      )
    kept_tiebreaker_has_game =
      checks.keeps_rule("a tiebreaker is one of its week's games", tiebreaker_has_game)
    proved require kept_tiebreaker_has_game
  }
}

fn is_organizer(tx: saved_state.Tx) -> Bool { tx.role >= Role.organizer.rank() }

// ## Names

fn check_names(before: State, after: State, edit tx: saved_state.Tx) {
  State { names, .. } = after
  only_own_name = names.all_changes(before.names, (member_id, _, _) => member_id == tx.user_id)
  tx.guard_rule("only an organizer can set someone else's name", only_own_name or is_organizer(tx))

  takes_free_names = names.all_new_values(
    before.names,
    name => unicode.name_key(name),
    key => names.count_by(it => it.name_key, key) <= 1,
  )
  kept_names_apart = tx.keeps_rule("nobody takes a name that someone else has", takes_free_names)
  proved require kept_names_apart
}

// ## Weeks and games

fn check_games(before: State, after: State, edit tx: saved_state.Tx) {
  State { weeks, games, .. } = after
  is_same_schedule = weeks.all_changes(before.weeks, (_, _, _) => false)
    and games.all_changes(before.games, (_, _, _) => false)
  kept_schedule =
    tx.keeps_rule("only an organizer can change the schedule", is_same_schedule or is_organizer(tx))
  proved require kept_schedule

  stays_locked = games.all_changes(before.games, (_, old_game, new_game) => {
    previous = old_game else return true
    if not previous.has_kicked_off(tx.now) { return true }
    new_game is some(game) and game.has_kicked_off(tx.now) and game.matchup == previous.matchup
  })

  kept_stays_locked =
    tx.keeps_rule("a game that has kicked off is never reopened, edited or removed", stays_locked)
  proved require kept_stays_locked

  // The clock may be set back, so a lock that an organizer has made or relied on is saved.
  saves_lock = games.all_changes(before.games, (_, _, new_game) => {
    game = new_game else return true
    game.is_locked_for_good() or not game.has_kicked_off(tx.now)
  })

  kept_saves_lock =
    tx.keeps_rule("a game that's saved as kicked off stays so, whatever the time", saves_lock)
  proved require kept_saves_lock

  no_early_result = games.all_changes(before.games, (_, old_game, new_game) => {
    game = new_game else return true
    game.outcome is none or (old_game is some(previous) and previous.has_kicked_off(tx.now))
  })

  kept_no_early_result = tx.keeps_rule("no game has a result before its kickoff", no_early_result)
  proved require kept_no_early_result

  no_early_total = games.all_changes(before.games, (_, old_game, new_game) => {
    game = new_game else return true
    game.total == old_game?.total
      or (game.is_locked and old_game is some(previous) and previous.has_kicked_off(tx.now))
  })

  kept_no_early_total =
    tx.keeps_rule("a total waits for its game's kickoff, and keeps it locked", no_early_total)
  proved require kept_no_early_total

  // Any other pick names its team itself, so only its player can change that.
  keeps_old_picks = games.all_changes(before.games, (_, old_game, new_game) => {
    new_game is none or new_game?.matchup_at_upgrade == old_game?.matchup_at_upgrade
  })

  kept_old_picks = tx.keeps_rule("a pick from an earlier release keeps its team", keeps_old_picks)
  proved require kept_old_picks

  // The numbers above a removed game's move down, and some of those might be locked.
  removed_in_time = games.all_changes(before.games, (key, _, new_game) => {
    new_game is not none or not before.has_begun(key.0, tx.now)
  })

  kept_removed_in_time =
    tx.keeps_rule("no game is removed once its week has begun", removed_in_time)
  proved require kept_removed_in_time
}

// ## Tiebreakers

fn check_tiebreakers(before: State, after: State, edit tx: saved_state.Tx) {
  State { weeks, games, .. } = after
  chooses_open_game = weeks.all_changes(before.weeks, (id, previous, week) => {
    game_id = week?.tiebreaker_id else return true
    previous?.tiebreaker_id == game_id
      or (games.get((id, game_id)) is some(game) and not game.has_kicked_off(tx.now))
  })

  kept_chooses_open_game =
    tx.keeps_rule("only an open game is made the tiebreaker", chooses_open_game)
  proved require kept_chooses_open_game

  tiebreaker_stays = weeks.all_changes(before.weeks, (id, previous, week) => {
    game_id = previous?.tiebreaker_id else return true
    week?.tiebreaker_id == game_id or not before.has_begun(id, tx.now)
  })

  kept_tiebreaker_stays =
    tx.keeps_rule("no tiebreaker is moved or cleared once its week has begun", tiebreaker_stays)
  proved require kept_tiebreaker_stays
}

// ## Sheets

fn check_sheets(before: State, after: State, edit tx: saved_state.Tx) {
  State { weeks, sheets, .. } = after

  // A deleted week takes its sheets with it.
  only_own_sheet = sheets.all_changes(before.sheets, (key, _, stored) => match stored {
    some(row) => key.1 == tx.user_id and row.owner == tx.user_id
    none => not weeks.has(key.0)
  })

  kept_only_own_sheet = tx.keeps_rule("only its player can change a sheet", only_own_sheet)
  proved require kept_only_own_sheet

  numbers_each_game = sheets.all_changes(before.sheets, (key, _, stored) => {
    if stored is none { return true }
    lines = before.lines_as_left(key.0, unsealed(stored, key.1))
    sheet.fits(lines, before.schedule(key.0, tx.now))
  })

  kept_numbers_each_game =
    tx.keeps_rule("a sheet gives each game exactly one number", numbers_each_game)
  proved require kept_numbers_each_game

  keeps_locked_picks = sheets.all_changes(before.sheets, (key, previous, stored) => {
    week = before.schedule(key.0, tx.now)
    stored is none
      or sheet.keeps_locked_lines(
        before.lines_shown(key.0, unsealed(previous, key.1), week),
        before.lines_as_left(key.0, unsealed(stored, key.1)),
        week,
      )
  })

  kept_locked_picks =
    tx.keeps_rule("a pick and its number never change after kickoff", keeps_locked_picks)
  proved require kept_locked_picks

  guessed_in_time = sheets.all_changes(before.sheets, (key, previous, stored) => {
    stored is none
      or unsealed(stored, key.1).guess == unsealed(previous, key.1).guess
      or before.tiebreaker(key.0, tx.now)?.is_open == true
  })

  kept_guessed_in_time =
    tx.keeps_rule("a guess only changes while the tiebreaker is open", guessed_in_time)
  proved require kept_guessed_in_time
}

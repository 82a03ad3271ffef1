// A sheet as it's saved, and how it's read. `unsealed` takes one out of its private row, and
// `State.lines_shown` works out what it shows, with the week's games as they now stand.
//
// A pick is saved as a team, and counts only while that team is in its game. Which side it's on is
// worked out at each read, so an edit to a game never touches a sheet, or depends on one.
part of state

// Earlier releases saved only a side. That's for the team in its game's `matchup_at_upgrade`.
pub type SavedPick = team(name: Text) | side_at_upgrade(Side)

pub data SavedLine { game_id: Text, pick: SavedPick? }

// This is the sheet as its player last left it. Games may have come, gone or been edited since.
pub data SavedSheet { lines: List<SavedLine>, guess: SavedGuess? = none }

const not_begun = SavedSheet { lines: [] }

// Whether its player has picked, swapped or guessed. Each of those saves a line for every game.
fn SavedSheet.is_begun(self) -> Bool { not @lines.is_empty() }

// ## Reading

// This reads anyone's sheet, so a claim in main.stet keeps it for the rules and access.stet.
pub fn unsealed(stored: Private<SavedSheet>?, player_id: Str) -> SavedSheet {
  row = stored else return not_begun
  row.read(private_rows.read_as(player_id)) else not_begun
}

// `games` is the week's schedule. A sheet that's begun has its own numbers. Any other has those
// that the week holds (numbering.stet), or else follows the kickoffs.
pub fn State.lines_shown(self, week_id: Str, saved: SavedSheet, games: [Game]) -> List<Line> {
  claim if sheet.has_distinct_ids(games) { sheet.fits(result, games) }
  claim @shows_picks_of(week_id, saved, result)
  claim if not saved.is_begun() and @held_order(week_id) is none {
    result.size == games.size and every place, game in games { result[place].game_id == game.id }
  }

  if saved.is_begun() {
    proof fitting_keeps_picks(self, week_id, saved, games)
    return sheet.fitted(@lines_as_left(week_id, saved), games)
  }

  if @held_order(week_id) is some(held) { return sheet.fitted(sheet.blank(held), games) }
  sheet.blank(games.map(game => game.id))
}

// Just the lines that its player saved, each with the side that its team is now on.
pub fn State.lines_as_left(self, week_id: Str, saved: SavedSheet) -> List<Line> {
  saved.lines.map(line => Line {
    game_id: line.game_id,
    side: @side_picked(week_id, line.game_id, line.pick),
  })
}

fn State.side_picked(self, week_id: Str, game_id: Str, pick: SavedPick?) -> Side? {
  game = try @games.get((week_id, game_id))
  game.matchup.side_of(try game.name_picked(try pick))
}

fn SavedGame.name_picked(self, pick: SavedPick) -> Text? {
  match pick {
    :team(name) => name
    :side_at_upgrade(side) => (try @matchup_at_upgrade).team(side)
  }
}

pub fn SavedSheet.pick_in(self, game_id: Str) -> SavedPick? {
  @lines.first_where(line => line.game_id == game_id)?.pick
}

// ## Changing

// Each game keeps its pick, even one that doesn't count just now, since its team may be put back.
pub fn SavedSheet.numbered_as(self, lines: [Line]) -> SavedSheet {
  claim every line in lines { result.pick_in(line.game_id) == @pick_in(line.game_id) }

  SavedSheet {
    ..self,
    lines: lines.map(line => SavedLine { game_id: line.game_id, pick: @pick_in(line.game_id) }),
  }
}

pub fn SavedSheet.with_pick(self, game_id: Str, team: Str) -> SavedSheet {
  claim every line in @lines {
    result.pick_in(line.game_id)
      == if line.game_id == game_id { some(SavedPick.team(team)) } else { @pick_in(line.game_id) }
  }

  picked = SavedLine { game_id, pick: some(:team(team)) }
  SavedSheet {
    ..self,
    lines: @lines.map(line => if line.game_id == game_id { picked } else { line }),
  }
}

// ## For the claims

// The team that a player last chose in a game, whether or not it's still there.
pub spec fn State.team_chosen(self, week_id: Str, player_id: Str, game_id: Str) -> clubs.Team? {
  match try unsealed(@sheets.row((week_id, player_id)), player_id).pick_in(game_id) {
    :team(name) => clubs.team_named(name)
    :side_at_upgrade(side) =>
      clubs.team_named((try @games.row((week_id, game_id))?.matchup_at_upgrade).team(side))
  }
}

// Whether a line shows the team that its player chose, or no pick if that team isn't in the game.
pub spec fn State.is_as_chosen(self, week_id: Str, player_id: Str, line: Line) -> Bool {
  game = @games.row((week_id, line.game_id)) else return false
  chosen = @team_chosen(week_id, player_id, line.game_id)
  (away, home) = (clubs.team_named(game.matchup.away), clubs.team_named(game.matchup.home))
  match line.side {
    some(:away) => chosen == away
    some(:home) => chosen == home
    none => chosen != away and chosen != home
  }
}

pub spec fn State.shows_picks_of(self, week_id: Str, saved: SavedSheet, lines: [Line]) -> Bool {
  every line in lines {
    line.side == @side_picked(week_id, line.game_id, saved.pick_in(line.game_id))
  }
}

proof fn fitting_keeps_picks(db: State, week_id: Str, saved: SavedSheet, games: [Game]) {
  claim if db.lines_as_left(week_id, saved) returns unfitted
      and sheet.fitted(unfitted, games) returns lines {
    db.shows_picks_of(week_id, saved, lines)
  }

  if db.lines_as_left(week_id, saved) returns unfitted and sheet.fitted(unfitted, games) returns _ {
    sheet.sides_stay(unfitted, games)
    prove every id: Text {
      unfitted.find_where(it => it.game_id == id) == saved.lines.find_where(it => it.game_id == id)
    }
  }
}

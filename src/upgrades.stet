// Reads the rows that were saved when a pick was just a side. Each such pick is for the team that
// it showed then. An upgrade sees one row at a time, so the game remembers which teams those were.
part of state

data SideNameV1 { side: Side, name_key: Text }

data SavedGameV1 {
  matchup: Matchup,
  outcome: Outcome? = none,
  past_names: List<SideNameV1> = [],
  is_locked: Bool = false,
}

pub SavedGameV1 is store.Row

pub SavedGame is store.Row {
  version = 2

  fn upgrade(take old: SavedGameV1) -> SavedGame {
    SavedGameV1 { matchup, outcome, is_locked, .. } = old
    SavedGame { matchup, outcome, is_locked, matchup_at_upgrade: matchup }
  }
}

data LineV1 { game_id: Text, side: Side? = none }
data SavedSheetV1 { lines: List<LineV1> }

pub SavedSheetV1 is store.Row

pub SavedSheet is store.Row {
  version = 2

  fn upgrade(take old: SavedSheetV1) -> SavedSheet {
    SavedSheet {
      lines: old.lines.map(line => SavedLine {
        game_id: line.game_id,
        pick: line.side.map(side => SavedPick.side_at_upgrade(side)),
      }),
    }
  }
}

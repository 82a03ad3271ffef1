// A player's sheet as the page lists it, and the swaps that rearrange it.
import ../../share/schedule { Game, Side }
import ../../share/sheet { Line, Slot, Swap }

pub data SheetRow { key id: Text, game: Game, number: Int, side: Side? }

// Gives the highest number first.
pub fn rows_of(lines: [Line], games: [Game]) -> List<SheetRow> {
  var rows = List<SheetRow>()
  for place, line in reverse lines {
    game = games.first_where(it => it.id == line.game_id) else panic("a sheet fits its games")
    rows.push(SheetRow { id: game.id, game, number: place + 1, side: line.side })
  }

  rows
}

pub fn SheetRow.picked_team(self) -> Text? { @game.matchup.team(try @side) }

pub fn SheetRow.slot(self) -> Slot { Slot { game_id: @id, number: @number } }

// Moves a row by swapping it with each one that it passes. Locked games aren't among `open_rows`,
// so their numbers are stepped over.
pub fn swaps_for_move(open_rows: [SheetRow], from: Size, to: Size) -> List<Swap> {
  path: List<SheetRow> = if from < to {
    copy open_rows[from..to + 1]
  } else {
    open_rows[to..from + 1].reversed()
  }

  List.filled_by(path.size - 1, step => Swap {
    first: Slot { game_id: path[0].id, number: path[step].number },
    second: path[step + 1].slot(),
  })
}

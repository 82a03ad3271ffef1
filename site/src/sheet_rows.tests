import ../../share/sheet { game }

test "a dragged row lands where it's dropped, and the locked games stay put" {
  games = [
    game("a"),
    game("b", status: :playing),
    game("c"),
    game("d"),
    game("e", status: :playing),
    game("f"),
  ]
  lines = sheet.blank(games.map(it => it.id))
  open_rows = rows_of(lines, games).filter(row => row.game.is_open())
  (from, to) = (each(0..4), each(0..4))
  moved = rows_of(sheet.with_swaps(lines, games, swaps_for_move(open_rows, from, to)), games)

  var expected: List<Text> = ["f", "d", "c", "a"]
  dragged = expected.remove(from)
  expected.insert(to, dragged)
  expected.insert(1, "e")
  expected.insert(4, "b")
  expect moved.map(row => row.id) == expected
}

test "any drag is a fair run of swaps, whichever games have locked" {
  for locks in 0..64 {
    games = List.filled_by(
      6,
      i => game("{i}", status: if ((locks >> i) & 1) == 1 { :playing } else { :open }),
    )
    lines = sheet.blank(games.map(it => it.id))
    open_rows = rows_of(lines, games).filter(row => row.game.is_open())
    for from in 0..open_rows.size {
      for to in 0..open_rows.size {
        moved = sheet.with_swaps(lines, games, swaps_for_move(open_rows, from, to))

        var expected = open_rows.map(row => row.id)
        dragged = expected.remove(from)
        expected.insert(to, dragged)
        expect rows_of(moved, games).filter(row => row.game.is_open()).map(row => row.id)
          == expected
      }
    }
  }
}

import ./schedule { Status }

pub fn game(id: Str, status: Status = :open) -> Game {
  matchup = Matchup { away: "{id} away", home: "{id} home", kickoff: Moment.epoch() }
  Game { id, week_id: "week", matchup, status }
}

fn swap(first: Str, first_number: Int, second: Str, second_number: Int) -> Swap {
  Swap {
    first: Slot { game_id: first, number: first_number },
    second: Slot { game_id: second, number: second_number },
  }
}

fn order(lines: [Line]) -> Text { lines.map(line => line.game_id).join("") }

// Game b has kicked off.
fn week() -> List<Game> {
  [game("a"), game("b", status: :playing), game("c"), game("d")]
}

fn unpicked() -> List<Line> { blank(["a", "b", "c", "d"]) }

test "a new game takes the highest number, and the numbers close up over a removed one" {
  saved = [
    Line { game_id: "c", side: :home },
    Line { game_id: "gone" },
    Line { game_id: "a", side: :away },
  ]
  lines = fitted(saved, [game("a"), game("b"), game("c")])
  expect order(lines) == "cab"
  expect lines.map(line => line.side) == [some(:home), some(:away), none]
}

test "new games go by their ids, whatever the order of their kickoffs" {
  by_kickoff = [game("d"), game("b"), game("a"), game("c")]
  expect order(fitted([Line { game_id: "b" }, Line { game_id: "a" }], by_kickoff)) == "bacd"
  expect order(fitted([Line { game_id: "gone" }], by_kickoff)) == "abcd"
}

test "a blank sheet keeps the order that it's given" {
  expect order(blank(["d", "b", "a", "c"])) == "dbac"
}

test "a swap trades two numbers, and leaves a locked one between them alone" {
  expect order(with_swaps(unpicked(), week(), [swap("a", 1, "d", 4)])) == "dbca"
  expect order(with_swaps(unpicked(), week(), [swap("a", 1, "c", 3), swap("a", 3, "d", 4)]))
    == "cbda"
}

test "a run of swaps is refused if any of them involves a game that has kicked off" {
  late = each(swap("b", 2, "c", 3), swap("c", 3, "b", 2))
  expect with_swaps(unpicked(), week(), [swap("a", 1, "d", 4), late]) fails :kicked_off(_)
}

test "a swap is refused if a game isn't on the number that the player saw" {
  stale =
    each(swap("a", 1, "d", 3), swap("a", 0, "d", 4), swap("a", 1, "d", 5), swap("gone", 1, "d", 4))
  expect with_swaps(unpicked(), week(), [stale]) fails :out_of_date
}

test "a pick names a team in an open game" {
  expect with_pick(unpicked(), week(), "c", "c home").map(line => line.side)
    == [none, none, some(:home), none]
  expect with_pick(unpicked(), week(), "b", "b home") fails :kicked_off(_)
  expect with_pick(unpicked(), week(), "c", "a home") fails :out_of_date
}

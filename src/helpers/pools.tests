// The weeks and the pools that scenes start from.
import server/scenarios { TestClient }
import ../account { joined, signed_in }
import ../main { play }
import ../sheets
import ./organizing { add_game, add_week, make_tiebreaker, next_monday, sunday, thursday }
import ./playing { fill_in, guessing, picking }

// ## Weeks

// Adds a week of four games, which kick off an hour apart, from 10:00.
pub fn four_game_week(organizer: TestClient) -> Text {
  week = add_week(organizer, "Week 1")
  _ = add_game(organizer, week, "Rams", "Saints", 3h)
  _ = add_game(organizer, week, "Bears", "Lions", 1h)
  _ = add_game(organizer, week, "Colts", "Texans", 4h)
  _ = add_game(organizer, week, "Jets", "Bills", 2h)
  week
}

// Jets at Bills kicks off in an hour.
pub fn one_game_week(organizer: TestClient) -> Text {
  week = add_week(organizer, "Week 1")
  _ = add_game(organizer, week, "Jets", "Bills", 1h)
  week
}

// Bears at Lions kicks off in an hour, and Jets at Bills an hour later.
pub fn two_game_week(organizer: TestClient) -> Text {
  week = add_week(organizer, "Week 1")
  _ = add_game(organizer, week, "Bears", "Lions", 1h)
  _ = add_game(organizer, week, "Jets", "Bills", 2h)
  week
}

// Bears at Lions and Rams at Saints kick off together on Sunday, and Jets at Bills is on Monday.
pub fn weekend(organizer: TestClient) -> Text {
  week = add_week(organizer, "Week 1")
  _ = add_game(organizer, week, "Jets", "Bills", next_monday)
  _ = add_game(organizer, week, "Bears", "Lions", sunday)
  _ = add_game(organizer, week, "Rams", "Saints", sunday)
  week
}

// The same, with Cowboys at Eagles on Thursday.
pub fn usual_week(organizer: TestClient) -> Text {
  week = weekend(organizer)
  _ = add_game(organizer, week, "Cowboys", "Eagles", thursday)
  week
}

// ## Pools

// Plays a scene in which Ann has filled in a week. Her 3, the Lions, kick off first.
pub fn with_anns_sheet(scene: fn(TestClient, Str)) {
  play(() => {
    (ann, week) = (joined("ann"), four_game_week(signed_in("admin")))
    fill_in(ann, week, ["Jets", "Texans", "Lions", "Rams"])
    scene(ann, week)
  })
}

pub data Pool {
  admin: TestClient,
  ann: TestClient,
  bo: TestClient,
  cy: TestClient,
  dee: TestClient,
  week: Text,
}

// Four players join, and have no sheets yet.
pub fn Pool.new(admin: TestClient, week: Str) -> Pool {
  Pool { admin, ann: joined("ann"), bo: joined("bo"), cy: joined("cy"), dee: joined("dee"), week }
}

// In a `two_game_week`, Jets at Bills is the tiebreaker. Dee has the Bears on 1, and the others the
// Lions. All have the Bills on 2, and all but Cy have guessed.
pub fn with_guesses(scene: fn(Pool)) {
  play(() => {
    admin = signed_in("admin")
    pool = Pool(admin, two_game_week(admin))
    Pool { ann, bo, cy, dee, week, .. } = pool
    make_tiebreaker(admin, week, "Jets")
    for (player, points) in [(copy ann, 41), (copy bo, 48), (copy dee, 44)] {
      player.send(guessing(player, week, points))
    }

    for player in [copy ann, copy bo, copy cy] { fill_in(player, week, ["Lions", "Bills"]) }
    fill_in(dee, week, ["Bears", "Bills"])
    scene(pool)
  })
}

// What each player's own sheet shows. It's "?" if their list of weeks asks for a guess.
pub fn Pool.guesses(self) -> Text {
  [copy @ann, copy @bo, copy @cy, copy @dee]
    .map(player => {
      is_asked = player.send(Server.sheets.summaries())[0].needs_guess
      match player.send(Server.sheets.mine(@week)).guess {
        some(points) if not is_asked => "{points}"
        some(_) => panic("a player who has a guess was asked for one")
        none => if is_asked { "?" } else { "-" }
      }
    })
    .join(" ")
}

// In the `usual_week`, Monday's game is the tiebreaker. The admin and Ann have picked all four, Bo
// the Eagles and the Lions, and cy the Bills. Dee has no sheet. Neither the games nor the people
// are added in the order that they're listed.
pub fn with_stragglers(scene: fn(Pool)) {
  play(() => {
    admin = signed_in("admin")
    week = usual_week(admin)
    make_tiebreaker(admin, week, "Jets")
    (dee, cy, bo, ann) = (joined("Dee"), joined("cy"), joined("Bo"), joined("Ann"))
    for team in ["Cowboys", "Bears", "Rams", "Jets"] {
      for player in [copy admin, copy ann] { player.send(picking(player, week, team)) }
    }

    for team in ["Eagles", "Lions"] { bo.send(picking(bo, week, team)) }
    cy.send(picking(cy, week, "Bills"))
    scene(Pool { admin, ann, bo, cy, dee, week })
  })
}

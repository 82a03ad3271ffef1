// What the tests that look for a leak share.
import calls
import server/scenarios { TestClient, anonymous, checkpoint }
import ../account { mailed_code }
import ../games
import ../people
import ../reset
import ./organizing {
  add_game, add_week, clear_tiebreaker, declare_winner, enter_total, game_of, lock, make_tiebreaker,
}
import ./playing { guessing }

// `two_worlds` can't make up the arguments for these calls, so a scene has to make them.
pub fn make_sample_calls(admin: TestClient) {
  remove_a_game(admin)
  run_a_tiebreaker(admin)
  invite_a_player(admin)
}

fn remove_a_game(admin: TestClient) {
  week = add_week(admin, "Week 2")
  for team in ["Eagles", "Browns"] { _ = add_game(admin, week, team, "Giants", 999h) }
  admin.send(Server.games.remove(calls.Seen.of(game_of(admin, week, "Eagles"))))
}

pub fn run_a_tiebreaker(admin: TestClient) {
  week = add_week(admin, "Playoffs")
  _ = add_game(admin, week, "Chiefs", "Ravens", 999h)
  make_tiebreaker(admin, week, "Chiefs")
  admin.send(guessing(admin, week, 41))
  clear_tiebreaker(admin, week)
  make_tiebreaker(admin, week, "Chiefs")
  lock(admin, week, "Chiefs")
  declare_winner(admin, week, "Chiefs")
  enter_total(admin, week, some(:scored(44)))
}

fn invite_a_player(admin: TestClient) {
  since = checkpoint()
  admin.send(Server.people.invite("Cy", "cy@example.com", :player))
  anonymous().send(Server.reset.set_password(mailed_code("cy", since), "a-password"))
}

// Trying these at each stage would take too long, so the tests of every stage leave them out.
pub const known_writes = """
  account/change_password account/join account/rename account/sign_in sign_out reset/send_link
  reset/set_password games/add games/change games/lock_now games/remove games/set_outcome
  people/invite people/set_disabled people/set_role people/withdraw sheets/guess sheets/pick
  sheets/swap tiebreakers/choose tiebreakers/clear tiebreakers/set_total
  weeks/add weeks/delete weeks/rename
  """

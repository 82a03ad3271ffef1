// What an organizer is asked before a change to a game. Anything may change while a question is
// open, so where the server has to be told what it warned of, that's returned with the answer.
//
// The warnings are the same whether or not anyone has guessed, which the organizer mustn't learn.
import widgets/dialog
import ../../share/tiebreaker { Tiebreaker }

pub fn ask_to_lock(title: Text, is_tiebreaker: Bool) -> Bool {
  sealed = if is_tiebreaker { "picks and guesses" } else { "picks" }
  await dialog.confirm(
    "Lock {title} now?",
    detail: "Everyone's {sealed} for it will be shown, and it can't be reopened.",
    accept: "Lock it",
    is_destructive: true,
  )
}

pub data AgreedRemoval { was_warned: Bool }

// This is none if they decline.
pub fn ask_to_remove(title: Text, is_tiebreaker: Bool) -> AgreedRemoval? {
  var detail = "Its picks go too, and the numbers above it move down by one."
  if is_tiebreaker {
    detail.add(" So do any guesses, and the week will have no tiebreaker.")
  }

  is_agreed = await dialog.confirm(
    "Remove {title}?",
    detail: detail,
    accept: "Remove it",
    is_destructive: true,
  )
  if is_agreed { AgreedRemoval { was_warned: is_tiebreaker } } else { none }
}

pub data AgreedChoice { replacing: Text? = none, is_final: Bool = false }

// This is none if they decline. With nothing to warn of, they aren't asked.
pub fn ask_to_choose(title: Text, tiebreaker: Tiebreaker?, has_begun: Bool) -> AgreedChoice? {
  (warning, choice): (Text, AgreedChoice) = match tiebreaker {
    some(replaced) => (
      "Any guesses for {replaced.matchup.title()} will stop counting, and players must guess again.",
      AgreedChoice { replacing: replaced.game_id },
    )
    none if has_begun => (
      "This week has begun, so it can't be moved or cleared afterwards.",
      AgreedChoice { is_final: true },
    )
    none => return AgreedChoice {}
  }

  is_agreed =
    await dialog.confirm("Make {title} the tiebreaker?", detail: warning, accept: "Choose it")
  if is_agreed { choice } else { none }
}

pub fn ask_to_clear(title: Text) -> Bool {
  await dialog.confirm(
    "Clear the tiebreaker?",
    detail: "Any guesses for {title} will stop counting.",
    accept: "Clear it",
    is_destructive: true,
  )
}

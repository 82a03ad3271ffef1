// How the page suggests teams, and shows them in short.
import unicode
import ../../share/clubs { Club }

fn club_named(team: Str) -> Club? {
  if clubs.team_named(team) is :club(club) { club } else { none }
}

// Gives the clubs with a word that begins with what was typed.
pub fn suggestions(typed: Str) -> List<Text> {
  wanted = unicode.name_key(typed)
  Club.all
    .filter(club => " {club.city} {club.nickname} {club.code}".lower_ascii().contains(" {wanted}"))
    .map(club => Text(club.nickname))
}

fn short_name(team: Str) -> Text {
  if club_named(team) is some(club) { return club.code }
  var letters = ""
  for letter in team.chars {
    if not letter.is_space() and letters.char_count() < 3 { letters.push_char(letter) }
  }

  unicode.upper(letters)
}

// What to call one of the week's teams where its name isn't shown too.
pub fn label(team: Str, week_teams: [Text]) -> Text {
  short = short_name(team)
  is_taken =
    week_teams.any(other => other != team and (other == short or short_name(other) == short))
  if is_taken { team } else { short }
}

// A reader can always tell which team a label means.
pub proof fn labels_differ(one: Str, other: Str, week_teams: [Text]) {
  require one != other and week_teams.has(one) and week_teams.has(other)

  claim label(one, week_teams) != label(other, week_teams)
}

// It goes beside the team's name, so a screen reader skips it.
pub view TeamMark(team: Str) {
  live color: Literal = club_named(team)?.color else "#55625b"

  <span class="team-mark" aria-hidden="true" style.background-color={@color}>
    {short_name(team)}
  </span>
}

expect short_name("kansas city chiefs ") == "KC" and short_name("St Étienne") == "STÉ"
expect suggestions("new y") == ["Giants", "Jets"]
expect suggestions("ne") == ["Patriots", "Saints", "Giants", "Jets"]

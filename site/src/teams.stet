// A team can have any name. These are the ones that the page suggests, and has colors for.
import unicode

table Club   | city: Str       | nickname: Str | code: Str | color: Literal {
  cardinals  | "Arizona"       | "Cardinals"   | "ARI"     | "#97233f"
  falcons    | "Atlanta"       | "Falcons"     | "ATL"     | "#a71930"
  ravens     | "Baltimore"     | "Ravens"      | "BAL"     | "#37268f"
  bills      | "Buffalo"       | "Bills"       | "BUF"     | "#00409e"
  panthers   | "Carolina"      | "Panthers"    | "CAR"     | "#0076b4"
  bears      | "Chicago"       | "Bears"       | "CHI"     | "#c83803"
  bengals    | "Cincinnati"    | "Bengals"     | "CIN"     | "#d13c08"
  browns     | "Cleveland"     | "Browns"      | "CLE"     | "#5a3510"
  cowboys    | "Dallas"        | "Cowboys"     | "DAL"     | "#12356b"
  broncos    | "Denver"        | "Broncos"     | "DEN"     | "#cc420c"
  lions      | "Detroit"       | "Lions"       | "DET"     | "#0076b6"
  packers    | "Green Bay"     | "Packers"     | "GB"      | "#24513c"
  texans     | "Houston"       | "Texans"      | "HOU"     | "#12374d"
  colts      | "Indianapolis"  | "Colts"       | "IND"     | "#003b7f"
  jaguars    | "Jacksonville"  | "Jaguars"     | "JAX"     | "#006778"
  chiefs     | "Kansas City"   | "Chiefs"      | "KC"      | "#d81734"
  raiders    | "Las Vegas"     | "Raiders"     | "LV"      | "#35383b"
  chargers   | "Los Angeles"   | "Chargers"    | "LAC"     | "#0077b8"
  rams       | "Los Angeles"   | "Rams"        | "LAR"     | "#003594"
  dolphins   | "Miami"         | "Dolphins"    | "MIA"     | "#007d86"
  vikings    | "Minnesota"     | "Vikings"     | "MIN"     | "#4f2683"
  patriots   | "New England"   | "Patriots"    | "NE"      | "#12335b"
  saints     | "New Orleans"   | "Saints"      | "NO"      | "#806b3a"
  giants     | "New York"      | "Giants"      | "NYG"     | "#17318a"
  jets       | "New York"      | "Jets"        | "NYJ"     | "#125740"
  eagles     | "Philadelphia"  | "Eagles"      | "PHI"     | "#004c54"
  steelers   | "Pittsburgh"    | "Steelers"    | "PIT"     | "#946a00"
  niners     | "San Francisco" | "49ers"       | "SF"      | "#aa0000"
  seahawks   | "Seattle"       | "Seahawks"    | "SEA"     | "#3d7d17"
  buccaneers | "Tampa Bay"     | "Buccaneers"  | "TB"      | "#c20a0a"
  titans     | "Tennessee"     | "Titans"      | "TEN"     | "#2f74bb"
  commanders | "Washington"    | "Commanders"  | "WAS"     | "#6e1a1a"
}

fn club_named(team: Str) -> Club? {
  wanted = unicode.name_key(team)
  Club.all.first_where(club => {
    names: List<Text> = [club.nickname, club.code, "{club.city} {club.nickname}"]
    names.any(name => name.lower_ascii() == wanted)
  })
}

// Gives the clubs with a word that begins with what was typed.
pub fn suggestions(typed: Str) -> List<Text> {
  wanted = unicode.name_key(typed)
  Club.all
    .filter(club => " {club.city} {club.nickname} {club.code}".lower_ascii().contains(" {wanted}"))
    .map(club => Text(club.nickname))
}

pub fn short_name(team: Str) -> Text {
  if club_named(team) is some(club) { return club.code }
  var letters = ""
  for letter in team.chars {
    if not letter.is_space() and letters.char_count() < 3 { letters.push_char(letter) }
  }

  unicode.upper(letters)
}

// It goes beside the team's name, so a screen reader skips it.
pub view TeamMark(team: Str) {
  live color: Literal = club_named(team)?.color else "#55625b"

  <span class="team-mark" aria-hidden="true" style.background-color={@color}>
    {short_name(team)}
  </span>
}

expect short_name("kansas city chiefs ") == "KC" and short_name("St Étienne") == "STÉ"
expect suggestions("new y") == ["Giants", "Jets"]
expect suggestions("ne") == ["Patriots", "Saints", "Giants", "Jets"]

// A team can have any name. These are the ones that the app knows, by each of their usual names.
import unicode

pub table Club | city: Str       | nickname: Str | code: Str | color: Literal {
  cardinals    | "Arizona"       | "Cardinals"   | "ARI"     | "#97233f"
  falcons      | "Atlanta"       | "Falcons"     | "ATL"     | "#a71930"
  ravens       | "Baltimore"     | "Ravens"      | "BAL"     | "#37268f"
  bills        | "Buffalo"       | "Bills"       | "BUF"     | "#00409e"
  panthers     | "Carolina"      | "Panthers"    | "CAR"     | "#0076b4"
  bears        | "Chicago"       | "Bears"       | "CHI"     | "#c83803"
  bengals      | "Cincinnati"    | "Bengals"     | "CIN"     | "#d13c08"
  browns       | "Cleveland"     | "Browns"      | "CLE"     | "#5a3510"
  cowboys      | "Dallas"        | "Cowboys"     | "DAL"     | "#12356b"
  broncos      | "Denver"        | "Broncos"     | "DEN"     | "#cc420c"
  lions        | "Detroit"       | "Lions"       | "DET"     | "#0076b6"
  packers      | "Green Bay"     | "Packers"     | "GB"      | "#24513c"
  texans       | "Houston"       | "Texans"      | "HOU"     | "#12374d"
  colts        | "Indianapolis"  | "Colts"       | "IND"     | "#003b7f"
  jaguars      | "Jacksonville"  | "Jaguars"     | "JAX"     | "#006778"
  chiefs       | "Kansas City"   | "Chiefs"      | "KC"      | "#d81734"
  raiders      | "Las Vegas"     | "Raiders"     | "LV"      | "#35383b"
  chargers     | "Los Angeles"   | "Chargers"    | "LAC"     | "#0077b8"
  rams         | "Los Angeles"   | "Rams"        | "LAR"     | "#003594"
  dolphins     | "Miami"         | "Dolphins"    | "MIA"     | "#007d86"
  vikings      | "Minnesota"     | "Vikings"     | "MIN"     | "#4f2683"
  patriots     | "New England"   | "Patriots"    | "NE"      | "#12335b"
  saints       | "New Orleans"   | "Saints"      | "NO"      | "#806b3a"
  giants       | "New York"      | "Giants"      | "NYG"     | "#17318a"
  jets         | "New York"      | "Jets"        | "NYJ"     | "#125740"
  eagles       | "Philadelphia"  | "Eagles"      | "PHI"     | "#004c54"
  steelers     | "Pittsburgh"    | "Steelers"    | "PIT"     | "#946a00"
  niners       | "San Francisco" | "49ers"       | "SF"      | "#aa0000"
  seahawks     | "Seattle"       | "Seahawks"    | "SEA"     | "#3d7d17"
  buccaneers   | "Tampa Bay"     | "Buccaneers"  | "TB"      | "#c20a0a"
  titans       | "Tennessee"     | "Titans"      | "TEN"     | "#2f74bb"
  commanders   | "Washington"    | "Commanders"  | "WAS"     | "#6e1a1a"
}

// Such as "Jets", "NYJ", "New York Jets", "NYJ Jets" and "NY Jets".
fn Club.spellings(self) -> List<Text> {
  initials = @city.words().list().map(word => word.first_bytes(1)).join("")
  var names: List<Text> = [@nickname, @code, "{@city} {@nickname}", "{@code} {@nickname}"]
  if initials.size > 1 { names.push("{initials} {@nickname}") }
  names
}

// What a name stands for. Two names are for the same team if these are equal.
pub type Team = club(Club) | other(name_key: Text)

pub fn team_named(name: Str) -> Team { team_with_key(unicode.name_key(name)) }

pub fn team_with_key(name_key: Str) -> Team {
  if clubs_by_key.get(name_key) is some(club) { :club(club) } else { :other(name_key) }
}

const clubs_by_key: Map<Text, Club> = Map.of(
  Club.all.flat_map(club => club.spellings().map(name => (name.lower_ascii(), club))),
  entry => entry,
)

test "each spelling stands for its own club" {
  for club in Club.all {
    for name in club.spellings() { expect team_named(" {name.upper_ascii()}") == :club(club) }
  }
}

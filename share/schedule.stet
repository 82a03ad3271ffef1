// Weeks and their games, as both the server and the page know them.
import ./clubs

// A form shows the message that follows each `where`.
pub type Season = Int
  where 1900 <= it <= 9999, "Enter the year that the season began, such as 2026."

pub type WeekTitle = Text
  where not it.is_blank() and it.char_count() <= 40, "Enter a name of up to 40 characters."

pub data WeekName { title: WeekTitle, season: Season }
pub data Week { key id: Text, name: WeekName }

pub type TeamName = Text
  where not it.is_blank() and it.char_count() <= 40, "Enter a team's name, of up to 40 characters."

pub type Side = away | home
pub data Matchup { away: TeamName, home: TeamName, kickoff: Moment }

// A tie has no winner, and nor does a game that's called off.
pub type Outcome = won(Side) | no_winner

// The server works this out by its own clock, so a page never compares a kickoff with the time.
pub type Status = open | playing | final(Outcome)

pub data Game { key id: Text, week_id: Text, matchup: Matchup, status: Status }

pub fn Matchup.team(self, side: Side) -> Text {
  match side {
    :away => @away
    :home => @home
  }
}

// Where a team plays, under any of its names. The same spelling comes first, since an early release
// let one club be on both sides.
pub fn Matchup.side_of(self, name: Str) -> Side? {
  spec team = clubs.team_named(name)
  claim if result is some(side) {
    clubs.team_named(@team(side)) == team
  } else {
    clubs.team_named(@away) != team and clubs.team_named(@home) != team
  }

  if name == @away { return :away }
  if name == @home { return :home }
  Side.all.first_where(side => clubs.team_named(@team(side)) == clubs.team_named(name))
}

// Whether these are its two teams, under any of their names and on either side.
pub fn Matchup.is_between(self, one: Str, other: Str) -> Bool {
  spec teams = (clubs.team_named(@away), clubs.team_named(@home))
  claim result
    == (teams == (clubs.team_named(one), clubs.team_named(other))
      or teams == (clubs.team_named(other), clubs.team_named(one)))

  (is_same_team(@away, one) and is_same_team(@home, other))
    or (is_same_team(@away, other) and is_same_team(@home, one))
}

fn is_same_team(one: Str, other: Str) -> Bool {
  one == other or clubs.team_named(one) == clubs.team_named(other)
}

pub fn Matchup.title(self) -> Text { "{@away} at {@home}" }

pub fn Game.is_open(self) -> Bool { @status is :open }

// Weeks and their games, as both the server and the page know them.

// A form shows the message that follows each `where`.
pub type Season = Int
  where 1900 <= it <= 9999, "Enter the year that the season began, such as 2026."

pub type WeekTitle = Text
  where not it.is_blank() and it.char_count() <= 40, "Enter a name of up to 40 characters."

pub data WeekName { title: WeekTitle, season: Season }
pub data Week { key id: Text, name: WeekName }

pub type TeamName = Text
  where not it.is_blank() and it.char_count() <= 40, "Enter a team's name, of up to 40 characters."

pub type Side = away | home
pub data Matchup { away: TeamName, home: TeamName, kickoff: Moment }

// A tie has no winner, and nor does a game that's called off.
pub type Outcome = won(Side) | no_winner

// The server works this out by its own clock, so a page never compares a kickoff with the time.
pub type Status = open | playing | final(Outcome)

pub data Game { key id: Text, week_id: Text, matchup: Matchup, status: Status }

pub fn Matchup.team(self, side: Side) -> Text {
  match side {
    :away => @away
    :home => @home
  }
}

pub fn Matchup.title(self) -> Text { "{@away} at {@home}" }

pub fn Game.is_open(self) -> Bool { @status is :open }

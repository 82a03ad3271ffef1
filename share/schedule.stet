// Weeks and their games, as both the server and the page know them.

// A form shows the message that follows each `where`.
pub type Season = Int
  where 1900 <= it <= 9999, "Enter the year that the season began, such as 2026."

pub type WeekTitle = Text
  where not it.is_blank() and it.char_count() <= 40, "Enter a name of up to 40 characters."

pub data WeekName { title: WeekTitle, season: Season }
pub data Week { key id: Text, name: WeekName }

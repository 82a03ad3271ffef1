// Kickoffs in words, in the reader's own time zone.
import locale

// Gives a text such as "Sun, Sep 13, 1:00 PM".
pub fn kickoff_text(kickoff: Moment) -> Text {
  weekday = locale.moment_date(kickoff, style: :short_weekday)
  "{weekday}, {day_text(kickoff)}, {locale.moment_time(kickoff)}"
}

pub fn day_text(kickoff: Moment) -> Text { locale.moment_date(kickoff, style: :month_and_day) }

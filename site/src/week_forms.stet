// The organizer's forms for a week itself.
import time
import ../../share/schedule { Week }
import ../../src/weeks
import ./layout { Field }

// It suggests the next week of the latest season.
pub view NewWeekForm(earlier: List<Week>) {
  var this_year = time.date(Clock.now()).year
  live season: Int = earlier.map(week => Int(week.name.season)).max() else @this_year
  live next_number = earlier.count(week => week.name.season == @season) + 1

  <form class="card fields-in-a-row" on.submit={_ = await Server.weeks.add(form)}>
    <Field label="New week" name="title" value="Week {@next_number}" required/>
    <Field label="Season" name="season" value="{@season}" inputmode="numeric" required/>
    <button class="primary">"Add week"</button>
  </form>
}

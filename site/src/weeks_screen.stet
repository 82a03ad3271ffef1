// Every week of the pool, and the organizer's form for a new one.
import ../../src/account
import ../../src/weeks
import ./layout { Shell }
import ./week_forms { NewWeekForm }

view WeeksScreen() at "/" in Shell {
  live all_weeks = await Server.weeks.list()
  live is_organizer = await Server.account.is_organizer()

  <title>"Weeks"</title>
  <h1>"Weeks"</h1>
  if @is_organizer { <NewWeekForm earlier={@all_weeks}/> }
  if @all_weeks.is_empty() { <p class="empty">"No weeks yet"</p> }
  <ul class="list">
    for week in @all_weeks { <li><a href="/weeks/{week.id}">{week.name.title}</a></li> }
  </ul>
}

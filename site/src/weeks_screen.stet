// Every week of the pool.
import ../../src/weeks
import ./layout { Shell }

view WeeksScreen() at "/" in Shell {
  live all_weeks = await Server.weeks.list()

  <title>"Weeks"</title>
  <h1>"Weeks"</h1>
  if @all_weeks.is_empty() { <p class="empty">"No weeks yet"</p> }
  <ul class="list">
    for week in @all_weeks { <li>{week.name.title}</li> }
  </ul>
}

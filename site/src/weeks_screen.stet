// The first screen, which leads to the current week, and the list of every week.
import router
import ../../src/account
import ../../src/sheets { WeekSummary }
import ../../src/weeks
import ./kickoffs { day_text }
import ./layout { Shell }
import ./week_forms { NewWeekForm }

view Home() at "/" in Shell {
  live current = await Server.weeks.current()
  live is_organizer = await Server.account.is_organizer()

  task go_to_current_week {
    restart on @current

    if @current is some(id) { router.replace("/weeks/{id}") }
  }

  if @current is none {
    <header class="turf">
      <hgroup>
        <h1>"No weeks yet"</h1>
        <p>
          if @is_organizer {
            "Add the first week, and then its games."
          } else {
            "Your sheet will be here as soon as the organizer adds one."
          }
        </p>
      </hgroup>
    </header>
    if @is_organizer { <NewWeekForm earlier={[]}/> }
  }
}

view WeeksScreen() at "/weeks" in Shell {
  live summaries = await Server.sheets.summaries()
  live is_organizer = await Server.account.is_organizer()

  <title>"All weeks"</title>
  <header class="turf">
    <hgroup>
      <h1>"All weeks"</h1><p>"What you've earned in each, and what's left to pick."</p>
    </hgroup>
  </header>
  if @is_organizer {
    <NewWeekForm earlier={@summaries.map(summary => summary.week)}/>
  }
  if @summaries.is_empty() { <p class="empty">"No weeks yet"</p> }
  <ul class="tiles">
    for summary in @summaries.reversed() key summary.week.id {
      <li><WeekCard summary={summary}/></li>
    }
  </ul>
}

view WeekCard(summary: WeekSummary) {
  live name = summary.week.name

  <a class="card week-card" href="/weeks/{summary.week.id}">
    <span class="row">
      <b>{@name.title}</b>
      match summary.stage {
        :no_games => <span class="badge end">"No games yet"</span>
        :to_pick(count) => <span class="badge warning end">"{count} left to pick"</span>
        :all_picked => <span class="badge success end">"Picks are in"</span>
        :playing => <span class="badge primary end">"In play"</span>
        :final => <span class="badge end">"Final"</span>
      }
    </span>
    <small class="muted">
      "{@name.season} season"
      if summary.begins is some(kickoff) { " · from {day_text(kickoff)}" }
    </small>
    <span class="row week-foot">
      <span class="earned">{summary.points.with_noun("point", "points")}</span>
      if summary.needs_guess { <span class="badge warning end">"No guess yet"</span> }
    </span>
  </a>
}

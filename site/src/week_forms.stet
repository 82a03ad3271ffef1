// The organizer's forms for a week itself.
import calls
import editing { Draft }
import router
import time
import ../../share/schedule { Week }
import ../../src/weeks
import ./layout { Field }

// It suggests the next week of the latest season.
pub view NewWeekForm(earlier: List<Week>) {
  var this_year = time.date(Clock.now()).year
  live season: Int = earlier.map(week => Int(week.name.season)).max() else @this_year
  live next_number = earlier.count(week => week.name.season == @season) + 1

  // allow(unchecked-edit): The values are only suggestions for a new week.
  <form
    class="card fields-in-a-row"
    on.submit={
      id = await Server.weeks.add(form)
      router.push("/weeks/{id}?tab=games")
    }
  >
    <Field label="New week" name="title" value="Week {@next_number}" required/>
    <Field label="Season's year" name="season" value="{@season}" inputmode="numeric" required/>
    <button class="primary">"Add week"</button>
  </form>
}

pub view WeekSettings(week: Week, may_delete: Bool) {
  var draft = Draft.of(week.name)
  live decision = calls.deciding_on(week)

  <form
    class="card fields-in-a-row"
    edits={edit @draft}
    key={week.id}
    on.submit={await Server.weeks.rename(week.id, form)}
  >
    <Field label="Week's name" value={edit @draft.title} required/>
    <Field label="Season's year" value={edit @draft.season} inputmode="numeric" required/>
    <button>"Rename"</button>
    if may_delete {
      <button
        type="button"
        class="danger"
        on.click={
          await Server.weeks.delete(@decision.seen)
          router.push("/")
        }
      >
        "Delete week"
      </button>
    }
  </form>
}

// The season's table, which adds up its weeks.
import fields
import icons { Icon }
import extra/data_table
import ../../share/schedule { Week }
import ../../share/scoring
import ../../src/tables { SeasonEntry, SeasonTable }
import ../../src/weeks
import ./layout { Shell }
import ./player_name { PlayerName }

data SeasonRow { id: Text, rank: Int, name: Text, points: Int, wins: Int }

SeasonRow is fields.Fields

view SeasonScreen(year: Int? = none) at "/season" in Shell {
  live season = await Server.tables.season(year)
  live all_weeks = await Server.weeks.list()
  live years = Set.of(@all_weeks.map(week => week.name.season))
  live shown_year = @season.weeks.first()?.name.season

  <title>"Season"</title>
  <header class="turf">
    <hgroup>
      <h1>
        if @shown_year is some(shown) { "{shown} season" } else { "Season" }
      </h1>
      <p>"Every week's points, added up."</p>
    </hgroup>
    <nav class="row" aria-label="Other seasons">
      for other in @years if @shown_year != other {
        <a class="button" href="/season?year={other}">"{other}"</a>
      }
    </nav>
  </header>
  <Totals season={@season}/>
}

view Totals(season: SeasonTable) {
  live rows = rows_of(season.entries)
  live begun = Set.of(season.entries.flat_map(entry => entry.results.map(it => it.week_id)))
  live columns = columns_for(season.weeks.filter(week => @begun.has(week.id)))
  live table = data_table.table(@rows, row => row.id, @columns, default_sort: "-points")

  <data_table.Table
    table={@table}
    label="The season's table"
    class="pin-first pool-table"
    cards={false}
    empty="Nobody has made a pick yet."
  >
    view cell(row, field) {
      match field {
        "name" => <PlayerName
          rank={row.rank}
          name={row.name}
          is_viewer={row.id == season.viewer_id}
        />
        "points" => <b class="points">"{row.points}"</b>
        "wins" => <span class="wins">"{row.wins}"</span>
        else => if season.entries.first_where(it => it.player_id == row.id) is some(entry) {
          <WeekCell entry={entry} week_id={field}/>
        }
      }
    }
  </data_table.Table>
  if @rows.size > data_table.Query {}.page_size { <data_table.Footer table={@table}/> }
}

view WeekCell(entry: SeasonEntry, week_id: Text) {
  if entry.results.first_where(it => it.week_id == week_id) is some(played) {
    <a class="week-points" class.is-win={played.is_win} href="/weeks/{week_id}?tab=standings">
      if played.is_win {
        <Icon name={icons.trophy}/><span class="sr-only">"won with "</span>
      }
      "{played.points}"
    </a>
  } else {
    <span class="week-points muted">"–"</span>
  }
}

fn rows_of(entries: [SeasonEntry]) -> List<SeasonRow> {
  all_points = entries.map(total_of)
  entries.sorted_by(entry => entry.name[..]).map(entry => SeasonRow {
    id: entry.player_id,
    rank: scoring.rank_among(all_points, total_of(entry)),
    name: entry.name,
    points: total_of(entry),
    wins: entry.results.count(it => it.is_win),
  })
}

fn total_of(entry: SeasonEntry) -> Int { entry.results.sum(it => it.points) }

fn columns_for(played: [Week]) -> List<data_table.Column> {
  var columns: List<data_table.Column> = [
    data_table.column("name", "Player"), data_table.column("points", "Points"),
    data_table.column("wins", "Wins"),
  ]
  for week in reverse played {
    columns.push(data_table.column(week.id, week.name.title, numeric: true, has_data: false))
  }

  columns
}

// A week's table, with a column of picks for each game that has kicked off.
import fields
import extra/data_table
import ../../share/schedule { Game, Side }
import ../../share/scoring { Entry, Standing }
import ./player_name { PlayerName }
import ./teams

// What the table can sort by. `place` is the row's position in the standings.
data TableRow { place: Int, name: Text, points: Int, reachable: Int }

TableRow is fields.Fields

pub view StandingsTable(
  standings: List<Standing>,
  games: List<Game>,
  shows_guesses: Bool,
  viewer_id: Text,
) {
  live rows = List.filled_by(standings.size, place => TableRow {
    place,
    name: standings[place].entry.name,
    points: standings[place].score.earned,
    reachable: standings[place].score.reachable,
  })

  live week_teams = games.flat_map(game => Side.all.map(side => game.matchup.team(side)))
  live labels = Map.of(@week_teams, team => (team, teams.label(team, @week_teams)))
  live columns = columns_for(games, @labels, shows_guesses)
  live table = data_table.table(@rows, row => "{row.place}", @columns, default_sort: "-points")

  <data_table.Table
    table={@table}
    label="This week's table"
    class="pin-first pool-table"
    cards={false}
    empty="Nobody has made a pick yet."
  >
    view cell(row, field) {
      standing = standings.get(row.place) else return
      match field {
        "name" => <Contender standing={standing} is_viewer={standing.entry.player_id == viewer_id}/>
        "points" => <b class="points">"{row.points}"</b>
        "guess" => <GuessCell standing={standing}/>
        "reachable" => <Reach standing={standing} game_count={games.size}/>
        else => if games.first_where(it => it.id == field) is some(game) {
          <PickCell entry={standing.entry} game={game} labels={@labels}/>
        }
      }
    }
  </data_table.Table>
  if @rows.size > data_table.Query {}.page_size { <data_table.Footer table={@table}/> }
}

// The latest game comes first, since that's the one that people are watching.
fn columns_for(
  games: [Game],
  labels: Map<Text, Text>,
  shows_guesses: Bool,
) -> List<data_table.Column> {
  var columns: List<data_table.Column> = [
    data_table.column("name", "Player"),
    data_table.column("points", "Points"),
  ]

  if shows_guesses {
    columns.push(data_table.column("guess", "Guess", has_data: false))
  }

  columns.push(data_table.column("reachable", "Can reach"))
  for game in games.filter(it => not it.is_open()).reversed() {
    label = Side.all.map(side => label_of(game, side, labels)).join(" at ")
    columns.push(data_table.column(game.id, label, has_data: false))
  }

  columns
}

fn label_of(game: Game, side: Side, labels: Map<Text, Text>) -> Text {
  labels.get(game.matchup.team(side)) else panic("each of the week's teams has a label")
}

view Contender(standing: Standing, is_viewer: Bool) {
  <PlayerName rank={standing.rank} name={standing.entry.name} is_viewer={is_viewer}>
    if standing.outlook is :winner { <span class="badge warning outlook">"Winner"</span> }
    if standing.outlook is :out { <span class="badge muted outlook">"Out"</span> }
  </PlayerName>
}

view GuessCell(standing: Standing) {
  <span class="guess">
    if standing.entry.guess is some(points) {
      <b>"{points}"</b>
    } else {
      <span class="muted">"None"</span>
    }
    match standing.off_by {
      some(0) => <small class="muted">" exact"</small>
      some(miss) => <small class="muted">" off by {miss}"</small>
      none => {}
    }
  </span>
}

// The whole bar is a perfect week. It's solid for what's earned, and pale for what's still to play.
view Reach(standing: Standing, game_count: Int) {
  live perfect = max(1, game_count * (game_count + 1) / 2)

  <span class="reach">
    <span class="bar wide-only" aria-hidden="true">
      <span class="hoped" style.width="{standing.score.reachable * 100 / @perfect}%"></span>
      <span class="banked" style.width="{standing.score.earned * 100 / @perfect}%"></span>
    </span>
    <span class="reachable">"{standing.score.reachable}"</span>
  </span>
}

view PickCell(entry: Entry, game: Game, labels: Map<Text, Text>) {
  place = entry.shown.find_where(line => line?.game_id == game.id) else return
  side = entry.shown[place]?.side
  label = side.map(picked => label_of(game, picked, labels)) else "None"
  verdict = scoring.verdict(side, game.status)

  <span class="pick is-{verdict.name}">
    <span>"{label} "</span>
    <b>
      if verdict is :right { "+" } "{place + 1}"
    </b>
    if verdict is :wrong { <span class="sr-only">" lost"</span> }
  </span>
}

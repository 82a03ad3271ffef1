// How the pool split on a game that has kicked off. While it's in play, either team can be pressed
// to see what its win would do to the table.
import ../../share/schedule { Game, Side }
import ../../share/scoring { Entry }
import ./teams { TeamMark }

pub view GameCard(game: Game, entries: List<Entry>, supposed: Side?, on.suppose: Side) {
  <li class="card game-card" aria-label={game.matchup.title()}>
    <small class="muted game-status">
      match game.status {
        :final(:won(side)) => "{game.matchup.team(side)} won"
        :final(:no_winner) => "No winner"
        else => "In play"
      }
    </small>
    for side in Side.all key side {
      team = game.matchup.team(side)
      if game.status is :playing {
        <button
          class="backing"
          aria-label="What if {team} win?"
          aria-pressed={supposed == side}
          on.click={on.suppose(side)}
        >
          <Backing team={team} numbers={numbers_on(entries, game.id, side)}/>
        </button>
      } else {
        <div class="backing" class.is-right={game.status == :final(:won(side))}>
          <Backing team={team} numbers={numbers_on(entries, game.id, side)}/>
        </div>
      }
    }
  </li>
}

view Backing(team: Str, numbers: List<Int>) {
  <TeamMark team={team}/>
  <b class="team-name">{team}</b>
  <small class="stake">
    "{numbers.size.with_noun("pick", "picks")} · {numbers.sum().with_noun("pt", "pts")}"
  </small>
}

// The number that each of a team's backers put on it.
fn numbers_on(entries: [Entry], game_id: Str, side: Side) -> List<Int> {
  entries.filter_map(entry => {
    place = try entry.shown.find_where(line => line?.game_id == game_id and line?.side == side)
    some(place + 1)
  })
}

// The first cell of a row in either table.
import avatar { Avatar }

pub view PlayerName(rank: Int, name: Str, is_viewer: Bool, children: view()) {
  <span class="player" class.is-viewer={is_viewer}>
    <span class="rank">"{rank}"</span>
    <Avatar name={name} class="wide-only"/>
    <span class="player-name">{name}</span>
    if is_viewer { <span class="badge wide-only">"You"</span> }
    children()
  </span>
}

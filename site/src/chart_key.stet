// The key to the trace's colours.
import ./game { Kind }
import ./reading
import ./words

pub view Key(is_by_night: Bool) {
  <ul class="key" aria-label="Key">
    if is_by_night { <li>"A match that turned on"</li> }
    for kind in Kind.all {
      <li class="kind-{kind.name}"><i class.tile={is_by_night}></i>{words.kind_title(kind)}</li>
    }
    if is_by_night {
      <li><i class="tile drawn"></i>"Drawn"</li>
      <li><i class="tile open"></i>"Open"</li>
    } else {
      what = if reading.measure == :of_game { "game" } else { "match" }
      <li><i class="dot"></i>"Where a {what} turned"</li>
    }
    <li class="hint">"Click to zoom in · drag to move · Ctrl + scroll or pinch to zoom"</li>
  </ul>
}

// The key to the trace's colours.
import ./game { Kind }
import ./scale { Drawing }
import ./words

pub view Key(drawing: Drawing) {
  has_tiles = drawing == :piles

  <ul class="key" aria-label="Key">
    if has_tiles { <li>"A match that turned on"</li> }
    for kind in Kind.all {
      <li class="kind-{kind.name}"><i class.tile={has_tiles}></i>{words.kind_title(kind)}</li>
    }
    if has_tiles {
      <li><i class="tile drawn"></i>"Drawn"</li>
      <li><i class="tile open"></i>"Open"</li>
    } else {
      what = if drawing.measure == :of_game { "game" } else { "match" }
      <li><i class="dot"></i>"Where a {what} turned"</li>
    }
    <li class="hint">"Click to zoom in · drag to move · Ctrl + scroll or pinch to zoom"</li>
  </ul>
}

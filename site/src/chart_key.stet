// The key to the trace's colours.
import ./game { Kind }
import ./reading
import ./words

pub view Key() {
  <ul class="key" aria-label="Key">
    for kind in Kind.all {
      <li class="kind-{kind.name}"><i></i>{words.kind_title(kind)}</li>
    }
    <li>
      <i class="dot"></i>
      "Where a {if reading.measure == :of_game { "game" } else { "match" }} turned"
    </li>
    <li class="hint">"Click to zoom in · drag to move · Ctrl + scroll or pinch to zoom"</li>
  </ul>
}

// The key to the trace's colours.
import ./game { Kind }
import ./words

pub view Key() {
  <ul class="key" aria-label="Key">
    for kind in Kind.all {
      <li class="kind-{kind.name}"><i></i>{words.kind_title(kind)}</li>
    }
    <li><i class="dot"></i>"Where a game turned"</li>
    <li class="hint">"Click to zoom in · drag to move · Ctrl + scroll or pinch to zoom"</li>
  </ul>
}

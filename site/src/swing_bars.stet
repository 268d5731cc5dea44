// A side's swings, with a bar for each kind of points.
import ./account { Tally }
import ./game { Kind }
import ./words

// `own` is the part of them that came from the side's own counts.
pub view SwingBars(label: Str, swings: Tally, own: Tally? = none) {
  live longest = Kind.all.map(kind => swings.of(kind).abs()).max() else 0

  <ul class="bars" aria-label={label}>
    for kind in Kind.all {
      swing = swings.of(kind)
      <li class="kind-{kind.name}">
        <span class="name">{words.kind_title(kind)}</span>
        <span class="track">
          <i class.loss={swing < 0} style.width="{50 * swing.abs() / max(@longest, 1)}%"></i>
        </span>
        <b>{words.signed(swing)}</b>
        if own?.of(kind) is some(ours) {
          <small>"own {words.signed(ours)} · opponents’ {words.signed(swing - ours)}"</small>
        }
      </li>
    }
  </ul>
}

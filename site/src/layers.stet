// The trace's line, its bars and its axis.
import ./game { Kind }
import ./plot { Plot }
import ./reading
import ./scale { Scale, margin, picture_height, swings_middle, swings_reach, y_of }

pub view Shapes(scale: Scale) {
  live plot = Plot(reading.trace, scale)

  <g class="grid">
    for chance in [0, 250, 500, 750, 1000] {
      if scale.drawing == :piles and chance != 500 { continue }
      <line
        class.even={chance == 500}
        x1="0"
        x2={scale.pixels}
        y1={y_of(chance)}
        y2={y_of(chance)}
      />
    }
    <line x1="0" x2={scale.pixels} y1={swings_middle} y2={swings_middle}/>
  </g>
  <path class="area" d={@plot.area}/>
  <path class="line" d={@plot.line}/>
  for kind in Kind.all {
    <path
      class="stroke kind-{kind.name}"
      stroke-width={(scale.step() / 6.0).clamp(1.5, 4.0)}
      d={@plot.strokes[Int(kind)]}
    />
    <path
      class="bars kind-{kind.name}"
      stroke-width={(scale.step() * 0.7).clamp(1.2, 36.0)}
      d={@plot.bars[Int(kind)]}
    />
  }
  <rect class="gutter" width={margin} height={picture_height}/>
  <g class="axis swing-axis">
    <text x="6" y={swings_middle - swings_reach + 8.0}>"+{@plot.fullest_swing / 10}"</text>
    <text x="6" y={swings_middle - 4.0}>"swing"</text>
    <text x="6" y={swings_middle + swings_reach}>"−{@plot.fullest_swing / 10}"</text>
  </g>
}

pub view Axis() {
  <g class="axis">
    for chance in [0, 500, 1000] {
      <text x="6" y={y_of(chance) + 4.0}>"{chance / 10}%"</text>
    }
  </g>
}

import ./examples { small_trace }
import ./frame { Frame }
import ./trace { Viewpoint }

// Reads the line back as each game's chances, from so far off that only main points are drawn.
fn outlines(viewpoint: Viewpoint) -> List<List<Int>> {
  trace = small_trace(viewpoint)
  line = Plot(trace, Scale { frame: Frame.between(0, 10_000), pixels: 1000.0 }).line
  line.split('M').list()[1..].map(game => game.split('L').list().map(corner => {
    y = (corner.cut(' ').1 else "").to_float() else panic("that isn't a corner")
    ((288.0 - y) / 0.21).round().to_int() else panic("that isn't a height")
  }))
}

test "from afar, a finished game still goes by its low point to a certain win" {
  expect outlines(:home_sides) == [[567, 202, 1000], [433, 433, 547], [567, 925, 0]]
  expect outlines(:team("Fleece")) == [[567, 202, 1000], [433, 75, 1000]]
}

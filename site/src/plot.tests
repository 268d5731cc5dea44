import ./examples { match_night, small_trace, trace_of }
import ./frame { Frame }

// Reads the line back as each game's chances, from so far off that only main points are drawn.
fn outlines(trace: Trace, measure: Measure) -> List<List<Int>> {
  line = Plot(trace, Scale { frame: Frame.between(0, 10_000), pixels: 1000.0, measure }).line
  line.split('M').list()[1..].map(game => game.split('L').list().map(corner => {
    y = (corner.cut(' ').1 else "").to_float() else panic("that isn't a corner")
    ((288.0 - y) / 0.21).round().to_int() else panic("that isn't a height")
  }))
}

test "from afar, a finished game still goes by its low point and its turn to a certain win" {
  expect outlines(small_trace(:home_sides), :of_game)
    == [[567, 202, 270, 1000], [433, 547], [567, 925, 655, 292, 0]]
  expect outlines(small_trace(:team("Fleece")), :of_game)
    == [[567, 202, 270, 1000], [433, 75, 345, 708, 1000]]
}

test "from afar, so does a won match" {
  expect outlines(trace_of(match_night()), :of_match) == [[573, 301, 549, 635, 974, 1000]]
  expect outlines(trace_of(match_night(), viewpoint: :team("Crown")), :of_match)
    == [[427, 699, 451, 365, 26, 0]]
}

import ./examples { match_night, small_trace, trace_of }
import ./frame { Frame }
import ./paths { chance_at, lines_in }
import ./scale { Drawing }

// Reads the line back as each game's chances, from so far off that only main points are drawn.
fn outlines(trace: Trace, drawing: Drawing) -> List<List<Int>> {
  line = Plot(trace, Scale { frame: Frame.between(0, 10_000), pixels: 1000.0, drawing }).line
  lines_in(line).map(corners => corners.map(((_, y)) => chance_at(y)))
}

test "from afar, a finished game still goes by its low point and its turn to a certain win" {
  expect outlines(small_trace(:home_sides), :games)
    == [[567, 202, 270, 1000], [433, 547], [567, 925, 655, 292, 0]]
  expect outlines(small_trace(:team("Fleece")), :games)
    == [[567, 202, 270, 1000], [433, 75, 345, 708, 1000]]
}

test "from afar, so does a won match" {
  expect outlines(trace_of(match_night()), :matches) == [[573, 301, 549, 635, 974, 1000]]
  expect outlines(trace_of(match_night(), viewpoint: :team("Crown")), :matches)
    == [[427, 699, 451, 365, 26, 0]]
}

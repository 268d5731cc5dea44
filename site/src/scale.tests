import ./examples { long_season, trace_of }

// The picture has `step` pixels for a count.
fn drawing(weeks: Int, level: Level, step: F64) -> Drawing {
  frame = Frame.between(0, 1000)
  Scale(trace_of(long_season(weeks)), level, frame, 2.0 * margin + 1000.0 * step).drawing
}

test "forty games are drawn as games at every level but Match, and are named once there's room" {
  level = each(Level.all.filter(it => it != :whole_match))
  expect [0.1, 3.9, 4.0].map(step => drawing(2, level, step)) == [:games, :games, :named_games]
}

// A night is 183 steps long and has four matches, so each has 28 pixels at a step of 0.612.
test "from afar, more games are drawn as matches, or as piles if those would be too narrow" {
  level = each(Level.league, Level.season)
  expect [0.61, 0.62, 9.0].map(step => drawing(3, level, step)) == [:piles, :matches, :matches]
}

test "Match, Game and Deal never draw piles, however long the trace" {
  expect [Level.whole_match, Level.game, Level.deal].map(level => drawing(14, level, 0.1))
    == [:named_match, :games, :games]
}

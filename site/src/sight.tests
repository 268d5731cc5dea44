import ./examples { small_trace, trace_of, two_nights }

fn walk(level: Level, start: Int, direction: Direction) -> List<(Int, Int)> {
  trace = small_trace(:home_sides)
  var sight = Sight.at(trace, level, start), seen: List<(Int, Int)> = [sight.edges()]
  while sight.beside(trace, direction) is some(next) {
    sight = next
    seen.push(sight.edges())
  }

  seen
}

test "stepping visits each season, game or deal once, either way" {
  deals: List<(Int, Int)> = [(0, 5), (5, 10), (13, 18), (18, 23), (28, 33), (33, 38)]
  expect walk(:deal, 0, :later) == deals and walk(:deal, 37, :earlier) == deals.reversed()
  expect walk(:game, 0, :later) == [(0, 8), (13, 23), (28, 38)]
  expect walk(:game, 30, :earlier) == [(28, 38), (13, 23), (0, 8)]
  expect walk(:season, 14, :later) == [(0, 23), (28, 38)]
  expect walk(:season, 30, :earlier) == [(28, 38), (0, 23)]
}

test "zooming in from the whole league finds where its best comeback turned" {
  trace = small_trace(:home_sides)
  expect Sight.whole(trace).featured(trace) == 2
  expect Sight.whole(trace).at_level(trace, :deal).edges() == (33, 38)
}

test "the game that's told of is the greatest comeback in view, and not one outside it" {
  trace = small_trace(:home_sides)
  featured = [(0, 23), (8, 23), (8, 28), (8, 29)].map(
    ((from, to)) => Sight { frame: Frame.between(from, to), level: :season }.featured(trace)
  )
  expect featured == [0, 1, 1, 2]
}

test "zooming out and in again returns to the same deal" {
  trace = small_trace(:home_sides)
  deal = Sight.at(trace, :deal, 14)
  expect deal.at_level(trace, :league).at_level(trace, :deal) == deal
}

test "a tap goes to a game, and then to a deal" {
  trace = small_trace(:home_sides)
  game = Sight.whole(trace).tapped(trace, 14.2)
  expect game.edges() == (13, 23)
  expect game.tapped(trace, 17.9).edges() == (13, 18)
  expect game.tapped(trace, 18.1).edges() == (18, 23)
  expect game.tapped(trace, 27.0).edges() == (28, 38)
}

// The matches run from 0 to 15, from 20 to 33, from 38 to 43 and from 48 to 59.
test "a tap goes to a match, and then to one of its games or to the next match" {
  trace = trace_of(two_nights())
  opened = Sight.whole(trace).tapped(trace, 21.0)
  expect opened.level == :whole_match and opened.edges() == (20, 33)
  expect opened.tapped(trace, 21.0).edges() == (20, 25)
  expect opened.tapped(trace, 14.0).edges() == (0, 15)
  expect opened.beside(trace, :later)?.edges() == (38, 43)
  expect opened.beside(trace, :earlier)?.beside(trace, :earlier) is none
}

test "a zoom out from a match comes to the season" {
  trace = trace_of(two_nights())
  levels =
    [0.8, 0.4].map(factor => Sight.at(trace, :whole_match, 0).zoomed(trace, factor, 0.0).level)
  expect levels == [:whole_match, :season]
}

test "a zoom keeps its pivot still, even at the closest" {
  trace = small_trace(:home_sides)
  sight = Sight.at(trace, :season, 0).zoomed(trace, 2.0, 23.0)
  expect sight.frame == Frame { from: 11.5, to: 23.0 } and sight.level == :game
  expect sight.zoomed(trace, 100.0, 23.0).frame == Frame { from: 18.0, to: 23.0 }
}

test "no zooming or panning leaves the trace" (moves: List<(u8, i8, i8)>) {
  trace = small_trace(:home_sides)
  var sight = Sight.whole(trace)
  for (factor, pivot, steps) in moves {
    sight = sight.zoomed(trace, F64(factor) / 50.0, F64(pivot)).panned(trace, F64(steps) / 7.0)
    (from, to) = sight.edges()
    expect 0 <= from and from + 4 <= to <= 43 and sight.featured(trace) < 3
  }
}

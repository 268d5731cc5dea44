import ./account { Tally }
import ./examples { deal, small_league, small_trace, trace_of, two_nights }
import ./game { Deal, Points }

test "games are laid end to end, with a gap after each" {
  trace = small_trace(:home_sides)
  expect trace.spans.map(span => (span.start, span.end())) == [(0, 8), (13, 23), (28, 38)]
  expect trace.length() == 43
  expect [-9.0, 10.4, 10.6, 25.0, 99.0].map(position => trace.index_at(position)) == [0, 0, 1, 1, 2]
  expect trace.indexes_between(8, 28) == [1]
  expect trace.indexes_between(7, 29) == [0, 1, 2]
}

test "following a team keeps its games, with its wins at the top" {
  trace = small_trace(:team("Fleece"))
  expect trace.spans.map(span => (span.start, span.top)) == [(0, :home), (13, :away)]
}

test "a night's matches stand one after another, each with its games together" {
  trace = trace_of(two_nights())
  expect trace.matches.map(it => (it.story.fixture.home, it.story.outcome(), it.start, it.end)) == [
    ("Fleece", :won(:home), 0, 15),
    ("Swan", :drawn, 20, 33),
    ("Crown", :open, 38, 43),
    ("Bull", :won(:away), 48, 59),
  ]
  expect trace.matches[2].story.last_chance(:home) == 750
  expect trace.spans.map(span => trace.match_of(span).first + span.number) == [0, 1, 2, 3, 4, 5, 6]
  expect trace_of(two_nights(), viewpoint: :team("Bull")).matches.map(it => (it.first, it.top))
    == [(0, :away), (2, :home)]
}

test "each season's matches have that season's number of games" {
  var league = small_league()
  league.set_games_in_a_match(each("Winter", "WINTER"), 3)
  expect trace_of(league).matches.map(it => Int(it.story.size)) == [3, 3, 1]
}

// The chances are 567 … 270, 1000 in the first game, and 433, 409, 456 … in the second.
test "the fresh start of a game isn't a swing" {
  trace = small_trace(:home_sides)
  expect trace.account(:home_sides, 8, 13) == Account {}
  expect trace.account(:home_sides, 7, 15).net() == (1000 - 270) + (456 - 433)
  expect trace.account(:home_sides, 15, 7) == trace.account(:home_sides, 7, 15)
}

test "a team's account leaves out other games, and points past the target" {
  account = small_trace(:home_sides).account(:team("Fleece"), 0, 43)
  expect account.points == Tally { play: 7 + 5, hand: 20 + 18, crib: 4 + 8 }
  expect account.own == Tally { play: 97 - 23, hand: 633 + 218, crib: -64 + 292 }
  expect account.theirs == Tally { play: -52 + 25, hand: -181 + 134, crib: -79 }
}

test "an account that begins partway through a game has each count under its own kind" {
  trace = small_trace(:home_sides)
  expect trace.account(:team("Fleece"), 3, 8).points == Tally { play: 4, hand: 20, crib: 4 }
  expect trace.account(:team("Fleece"), 4, 6).points == Tally { play: 4, crib: 4 }
}

test "what one team gains between two cursors, the others lose" (one: i8, other: i8) {
  trace = small_trace(:home_sides)
  expect small_league().teams().sum(team => trace.account(:team(team), one, other).net()) == 0
}

test "comebacks are finished games, from the least chance up" {
  expect small_trace(:home_sides).comebacks([0, 1, 2])
    == [Comeback { index: 2, lowest: 75 }, Comeback { index: 0, lowest: 202 }]
}

test "a comeback names its game's place on the trace, whichever games were asked about" {
  expect small_trace(:home_sides).comebacks([1, 2]) == [Comeback { index: 2, lowest: 75 }]
  expect small_trace(:team("Fleece")).comebacks([0, 1])
    == [Comeback { index: 1, lowest: 75 }, Comeback { index: 0, lowest: 202 }]
}

test "whatever is written after the finish changes no chance and no total" (
  surplus: Points,
  extra: List<Deal>,
) {
  // The winning hand needed only 12 of its points.
  last = deal([4, 5, max(surplus, 12), surplus, surplus])
  var league = small_league()
  league.games[0].deals = [league.games[0].deals[0], last] + extra
  trace = Trace(stories_of(league, Records(league.games)), :home_sides)
  usual = small_trace(:home_sides)
  for team in league.teams() {
    for position in [3, 8, 20, 35] {
      expect trace.account(:team(team), 0, position) == usual.account(:team(team), 0, position)
    }
  }
}

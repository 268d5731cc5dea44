import ./examples { deal, league_of, played_on, trace_of }
import ./frame { Frame }

test "the league's dates run on past a cup that was played in the middle of a season" {
  trace = trace_of(league_of([
    played_on("Winter", "2026-11-03"), played_on("Cup", "2026-12-01"),
    played_on("Winter", "2027-03-02"),
  ]))
  expect caption(trace, Sight.whole(trace)).1 == "3 games · 3 Nov 2026 to 2 Mar 2027"
}

type Season = winter | cup
type Few = Int where 1 <= it <= 5
data Card { season: Season, night: Few, counts: Few }
type Cards = List<Card> where 1 <= it.size <= 4

test "any frame's heading counts the games in it, from the earliest to the latest" (cards: Cards) {
  trace = trace_of(league_of(cards.map(card => Game {
    ..played_on(card.season.name, "2026-11-0{card.night}"),
    target: 6,
    deals: [deal(List.filled(card.counts, 1))],
  })))

  for from in 0..trace.length() {
    for to in from + 5..=trace.length() {
      nights = trace.spans
        .filter(span => span.start < to and from < span.end())
        .map(span => span.story.game.date.day)
        .sorted()
      wanted = match nights {
        [] => "No games in view"
        [only] => "1 game · {only} Nov 2026"
        [first, .., last] if first == last => "{nights.size} games · {first} Nov 2026"
        [first, .., last] => "{nights.size} games · {first} Nov 2026 to {last} Nov 2026"
      }

      expect caption(trace, Sight { frame: Frame.between(from, to), level: :season }).1 == wanted
    }
  }
}

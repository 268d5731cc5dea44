import ./examples { close_game }
import ./league { League }
import ./records { Records }
import ./trace { stories_of }

fn played(season: Str, date: Str) -> Game {
  Game { ..close_game(), season, date: examples.day(date) }
}

fn trace_of(games: [Game]) -> Trace {
  Trace(stories_of(League { name: "Test", games }, Records(games)), :home_sides)
}

test "the league's dates run on past a cup that was played in the middle of a season" {
  trace = trace_of([
    played("Winter", "2026-11-03"), played("Cup", "2026-12-01"), played("Winter", "2027-03-02"),
  ])
  expect caption(trace, Sight.whole(trace)).1 == "3 games · 3 Nov 2026 to 2 Mar 2027"
}

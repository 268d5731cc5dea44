import ./examples { comeback_game, deal, game_of, league_of, played_by, small_trace, trace_of }
import ./game { Deal, Game }
import ./odds { Odds }
import ./records { Records }

// The chances are 567 559 544 363 266 202 314 270 1000, so none of Crown's own counts hurt them.
test "a home win is told from the winners' side" {
  expect sentences(small_trace(:home_sides).spans[0].story) == [
    "Fleece were down to 20.2%, at 15–14 in deal 1.",
    "It turned on Fleece’s hand of 16 (12 needed) in deal 2, a swing of 73.0 to Fleece.",
  ]
}

fn opening_of(take only: Deal) -> Text {
  sentences(Story(game_of([only]), Odds(Records([]), 31)))[0]
}

test "a winner is said never to have fallen only if even the first count didn't hurt" {
  expect opening_of(deal([0, 12, 0, 24])) == "Fleece began at 51.4%, and never fell below it."
  expect opening_of(deal([9, 12, 0, 24])).ends_with("%, at 0–9 in deal 1.")
}

fn told(game: Game) -> Text {
  sentences(trace_of(league_of([game])).spans[0].story).join(" ")
}

test "a side with no player goes by its team, and two players with one name are told apart" {
  lone = told(Game { ..comeback_game(), home_player: "Bob" })
  expect lone.starts_with("Fleece were down to")
    and lone.contains("loser’s costliest count was Bob’s")
  expect told(played_by("Dave", "Dave", comeback_game())).starts_with("Dave (Fleece) was down to")
}

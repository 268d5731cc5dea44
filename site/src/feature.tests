import test_tabs { BrowserTab, css }
import ./examples { between, deal, game_of, home_win, league_of, played_by, small_league }
import ./league { League }
import ./pages { caption, go, open_league, open_small_league, picture, players, shapes, x_of }

with test_tabs

fn holes(tab: BrowserTab, side: Str) -> List<Int> {
  ["play", "hand", "crib"].map(kind => shapes(tab, ".passed.{side}.kind-{kind}"))
}

test "the league's greatest comeback is told first" {
  tab = open_small_league()
  expect tab.is_visible("The greatest comeback in view")
  expect tab.texts(css(".report")) == [
    "Fleece were down to 7.5%, at 2–24 in deal 1. It turned on Fleece’s hand of 16 in deal 2, "
      + "a swing of 36.3 to Fleece. The losers’ costliest count was Crown’s hand of 2 in deal 2, "
      + "which lost them 19.6.",
  ]
  expect players(tab) == "Crown 26 0.0% Fleece 31 100.0%"
  expect holes(tab, "home") == [4, 14, 8] and holes(tab, "away") == [5, 18, 8]
  go(tab, "Zoom to this game")
  expect caption(tab)[0] == "Crown v Fleece" and tab.is_visible("How it went")
}

test "points after the finish are struck out, and stay out of the score" {
  tab = open_small_league()
  go(tab, "Game")
  go(tab, "Earlier")
  go(tab, "Earlier")
  expect players(tab) == "Fleece 31 100.0% Crown 19 0.0%"
  expect tab.texts(css(".deals del")) == ["24", "20"]
  expect tab.texts(css(".deals tbody tr:has(del) .points > span"))
    == ["4", "12 of 16", "5", "24", "20"]
  expect tab.texts(css(".deals td:nth-child(n+4)")) == ["15–14", "−36.5", "31–19", "+79.8"]
}

test "a count that's just enough isn't struck out" {
  tab = open_league(League { name: "Exact", games: [game_of([deal([0, 3, 2, 24, 4])])] })
  expect tab.texts(css(".deals .points > span")) == ["3", "24", "4", "0", "2"]
  expect players(tab) == "Fleece 31 100.0% Crown 2 0.0%" and tab.count(css(".deals del")) == 0
}

test "following the away side leaves each player its own chance, and says whose the swings are" {
  tab = open_small_league()
  expect tab.has_text(css(".feature"), "its swing for Crown.")
  tab.type("Follow", "Fleece")
  expect tab.has_text(css(".feature"), "its swing for Fleece.")
  expect tab.texts(css(".deals td:nth-child(4)")) == ["24–2", "26–31"]
  expect players(tab) == "Crown 26 0.0% Fleece 31 100.0%"
}

test "an unfinished game has no certain winner" {
  tab = open_small_league()
  tab.type("Follow", "Woolpack")
  expect players(tab) == "Woolpack 24 54.7% Crown 24 45.3%"
  expect tab.has_text(css(".report"), "isn’t finished")
  expect tab.texts(css(".feature figcaption"))
    == ["After Woolpack’s crib in deal 2 of Woolpack v Crown, 10 Nov 2026"]
}

test "the pegs follow the pointer, and the deal that's open" {
  tab = open_small_league()
  tab.point_at(picture, x_of(tab, 31.5, 0.0, 43.0), 200.0)
  expect players(tab) == "Crown 16 84.6% Fleece 2 15.4%"
  expect holes(tab, "home") == [4, 12, 0]
  expect tab.attribute(css(".peg.home"), "cx") == "165"
  go(tab, "Zoom to deal 1")
  tab.hover(css("h1"))
  expect caption(tab)[0] == "Crown v Fleece, deal 1"
  expect players(tab) == "Crown 24 92.5% Fleece 2 7.5%"
}

test "a count that's cut off reads as one, and stays in its column" {
  deals = [deal([1, 1, 2, 2, 2]), deal([1, 1, 2, 2, 2]), deal([1, 1, 2, 21, 18])]
  tab = open_league(League { name: "Cut off", games: [game_of(deals, target: 46)] })
  tab.resize(each(1300, 375), 1000)
  expect tab.texts(css(".deals tr:last-child td:nth-child(2) .points > span"))
    == ["1", "21", "16 of 18"]
  for kind in ["play", "hand", "crib"] {
    boxes = tab.bounding_boxes(css(".deals td:nth-child(2) .kind-{kind}"))
    expect boxes.size >= 2 and boxes.all(box => box.x == boxes[0].x and box.width == boxes[0].width)
  }

  expect not tab.overflows_horizontally(css(".deals small"))
  expect not tab.overflows_horizontally(css(".deals"))
}

test "a game's players are named in its report, on its board and over its deals" {
  var league = small_league()
  league.games[2] = played_by("Bob", "Ann", league.games[2])
  tab = open_league(league)
  expect tab.texts(css(".report")) == [
    "Ann was down to 7.5%, at 2–24 in deal 1. It turned on Ann’s hand of 16 in deal 2, "
      + "a swing of 36.3 to Ann. The loser’s costliest count was Bob’s hand of 2 in deal 2, "
      + "which lost them 19.6.",
  ]
  expect players(tab) == "Bob Crown 26 0.0% Ann Fleece 31 100.0%"
  expect tab.texts(css(".deals th"))[1..3] == ["Bob", "Ann"]
  go(tab, "Zoom to deal 1")
  expect tab.has_text(css(".feature figcaption"), "After Bob’s crib in deal 1 of Crown v Fleece")
}

test "a name that ends in s takes just an apostrophe" {
  game = played_by("Chris", "Bob", between("Hare & Hounds", "Crown", home_win()))
  tab = open_league(league_of([game]))
  go(tab, "Deal")
  expect caption(tab)[1] == "3 Nov 2026 · Hare & Hounds’ deal and crib"
  expect tab.has_text(
    css(".report"),
    "It turned on Chris’ hand of 20 in deal 1, a swing of 34.9 to Chris.",
  )
}

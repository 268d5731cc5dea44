import test_tabs { css }
import ./examples {
  away_win, between, day, home_win, league_of, match_night, played_by, two_nights, unfinished,
}
import ./game { Game }
import ./pages { go, open_league, rows, set_match_games }

with test_tabs

test "teams go by points and then game difference, whoever is followed" {
  tab = open_league(two_nights())
  for team in ["The whole league", "Swan"] {
    tab.type("Follow", team)
    expect rows(tab, ".team-table")
      == ["Crown 2 1 0 1 3 2 2", "Fleece 1 1 0 0 2 1 2", "Swan 1 0 1 0 1 1 1", "Bull 2 0 1 1 1 3 1"]
  }

  expect tab.is_visible("No game in this season names a player.")
}

test "players go by their match swings, and each team has its own Dave" {
  tab = open_league(match_night())
  for team in ["The whole league", "Crown"] {
    tab.type("Follow", team)
    expect rows(tab, ".player-table") == [
      "Dave Crown 1 0 +27.2",
      "Dave Fleece 1 0 +24.8",
      "Ann Fleece 1 1 +17.9",
      "Bob Crown 0 2 −69.9",
    ]
  }
}

test "an open match adds only its finished games" {
  tab = open_league(league_of([home_win(), home_win()]))
  for size in ["5", "3", "4", "1", ""] {
    set_match_games(tab, size)
    wanted = if size is "4" | "5" { "Fleece 0 0 0 0 2 0 0" } else { "Fleece 1 1 0 0 2 0 2" }
    expect rows(tab, ".team-table")[0] == wanted
  }
}

test "a draw is a point each, until an unfinished game opens it, and level teams go by name" {
  is_open = each(false, true)
  games = [home_win(), away_win()] + (if is_open { [unfinished()][..] } else { [] })
  tab = open_league(league_of(games.map(game => between("Fleece", "crown", game))))
  line = if is_open { "0 0 0 0 1 1 0" } else { "1 0 1 0 1 1 1" }
  expect rows(tab, ".team-table") == ["crown {line}", "Fleece {line}"]
}

test "the tables are for the latest season in view" {
  spring = Game { ..between("Swan", "Bull", away_win()), season: "Spring", date: day("2027-03-02") }
  tab = open_league(league_of([played_by("Sue", "Bill", spring), home_win()]))
  expect tab.is_visible("Teams, Spring") and tab.is_visible("Players, Spring")
  expect rows(tab, ".team-table") == ["Bull 1 1 0 0 1 0 2", "Swan 1 0 0 1 0 1 0"]
  expect tab.texts(css(".player-table td:first-child")) == ["Bill", "Sue"]
  tab.type("Night", "3 Nov 2026")
  expect tab.is_visible("Teams, Winter") and rows(tab, ".team-table")[0] == "Fleece 1 1 0 0 1 0 2"
  go(tab, "League")
  tab.type("Follow", "Crown")
  expect tab.is_visible("Teams, Winter")
}

import test_tabs { BrowserTab, css, open_tab }
import ./examples { between, day, home_win, league_of }
import ./game { Game }
import ./pages { caption, go, level, open_league, open_small_league, picture, teams, x_of }

with test_tabs

// The level, the title, how many games or which date, and the two tables' titles.
fn in_view(tab: BrowserTab) -> Text {
  tables = tab.texts(css("#team-table, #player-table"))
  ([level(tab), caption(tab)[0], caption(tab)[1].cut_text(" · ").0] + tables).join(" | ")
}

const first_tables = "Teams, 2024–25 | Players, 2024–25"

test "at Season, following any team keeps that season, and so does going back to the league" {
  tab = open_tab("/")
  tab.type("Night", "8 Oct 2024")
  go(tab, "Season")
  expect teams(tab).size == 6
  for team in teams(tab) {
    tab.type("Follow", team)
    expect in_view(tab) == "Season | 2024–25 | 30 games | {first_tables}"
  }

  tab.type("Follow", "The whole league")
  expect in_view(tab) == "Season | 2024–25 | 90 games | {first_tables}"
}

test "a match stays open for a team that played in it, and otherwise gives way to its season" {
  tab = open_tab("/")
  tab.type("Night", "8 Oct 2024")
  go(tab, "Woolpack 2–1 Black Bull")
  tab.type("Follow", "Woolpack")
  expect in_view(tab) == "Match | Woolpack 2–1 Black Bull | 8 Oct 2024 | {first_tables}"
  tab.type("Follow", "Fleece")
  expect in_view(tab) == "Season | 2024–25 | 30 games | {first_tables}"
}

test "following a team that didn't play in the season goes to League" {
  spring = Game {
    ..between("Swan", "Crown", home_win()),
    season: "Spring",
    date: day("2027-03-02"),
  }

  tab = open_league(league_of([home_win(), spring]))
  tab.type("Night", "3 Nov 2026")
  tab.type("Follow", "Swan")
  expect in_view(tab) == "League | Spring | 1 game | Teams, Spring | Players, Spring"
}

test "a deal stays open, though its game turned in another" {
  tab = open_small_league()
  go(tab, "Deal")
  go(tab, "Earlier")
  tab.type("Follow", "Fleece")
  expect in_view(tab)
    == "Deal | Crown v Fleece, deal 1 | 5 Jan 2027 | Teams, Spring | Players, Spring"
}

// Winter's last game runs from 13 to 23, and Spring's first begins at 28.
test "a game that's been dragged until the next season shows keeps that season's tables" {
  (team, tables) = each(("Crown", "Spring"), ("Woolpack", "Winter"))
  tab = open_small_league()
  go(tab, "Game")
  go(tab, "Earlier")
  drag = x_of(tab, 19.0, 13.0, 23.0) - x_of(tab, 13.0, 13.0, 23.0)
  tab.scroll_by(picture, drag, 0.0)
  game = "Game | Woolpack v Crown | 10 Nov 2026"
  expect in_view(tab) == "{game} | Teams, Spring | Players, Spring"
  tab.type("Follow", team)
  expect in_view(tab) == "{game} | Teams, {tables} | Players, {tables}"
}

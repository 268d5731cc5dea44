import test_tabs { css, open_blank_tab, open_tab, wait }
import ./examples { close_game, game_of, long_season }
import ./league { League }
import ./pages { caption, go, open_league, open_small_league, picture, players, shapes }

with test_tabs

test "the page opens on the sample league" {
  tab = open_tab("/")
  tab.resize(1300, 1000)
  wait(100ms)
  expect tab.is_visible("Calder Valley Crib League")
  expect [1, 2, 3, 4, 5].sum(n => shapes(tab, ".tiles path:nth-child({n})")) == 90
  expect tab.texts(css("text.season")) == ["2024–25", "2025–26", "2026–27"]
  go(tab, "Season")
  expect tab.has_text(css(".flag text"), " won the match from ")
}

test "the README's example gives the figures that it shows" {
  tab = open_tab("/")
  tab.click("Start your own league")
  tab.type("League’s name", "Otley Crib")
  tab.click("Start")
  tab.click("Enter a game")
  for (box, typed) in [
    ("Home side", "Fleece"),
    ("Away side", "Crown"),
    ("Home player", "Ann"),
    ("Away player", "Bob"),
    ("Target", "31"),
    ("Deal 1, non-dealer’s play", "2"),
    ("Deal 1, dealer’s play", "3"),
    ("Deal 1, non-dealer’s hand", "4"),
    ("Deal 1, dealer’s hand", "20"),
    ("Deal 1, crib", "8"),
  ] {
    tab.type(box, typed)
  }

  tab.click("Save game")
  expect players(tab) == "Ann Fleece 31 100.0% Bob Crown 6 0.0%"
  expect tab.texts(css(".report")) == [
    "Ann was down to 52.3%, at 3–2 in deal 1. It turned on Ann’s hand of 20 in deal 1, a swing of "
      + "34.9 to Ann. The loser’s costliest count was Bob’s hand of 4 in deal 1, which lost them 10.6.",
  ]
  expect tab.texts(css(".totals .bars b")) == ["−1.4", "+45.5", "+2.2"]
  expect tab.texts(css(".net > *"))
    == ["+46.3", "for Fleece, whose chance went from 53.7% to 100.0%"]
}

test "nothing is cut off on a phone" {
  tab = open_tab("/")
  tab.resize(375, 800)
  wait(100ms)
  for selector in [
    "html",
    ".table-top > header",
    ".teams",
    ".deals",
    ".team-table",
    ".player-table",
    "[role=tablist]",
  ] {
    expect not tab.overflows_horizontally(css(selector))
  }

  (buttons, table_top) = (tab.bounding_box(css(".table-top nav")), tab.bounding_box(css("#trace")))
  expect buttons.x + buttons.width < table_top.x + table_top.width
  go(tab, "Match")
  expect not tab.overflows_horizontally(css("html"))
    and not tab.overflows_horizontally(css(".games"))
  go(tab, "Game")
  tab.click("Edit scores")
  expect not tab.overflows_horizontally(css("dialog"))
}

test "two fingers zoom, and a touch that's taken away does nothing more" {
  tab = open_blank_tab()
  tab.add_touch_screen()
  tab.resize(400, 900)
  tab.visit("/")
  tab.finger_down(picture, 180.0, 200.0)
  tab.finger_down(picture, 200.0, 200.0, finger: 2)
  tab.finger_move(picture, 150.0, 200.0)
  tab.finger_move(picture, 240.0, 200.0, finger: 2)
  tab.cancel_touch()
  wait(600ms)
  expect caption(tab)[0] == "2025–26"
  tab.tap(picture)
  expect caption(tab)[1].starts_with("15 games · ")
}

test "a saved game with no deals breaks nothing" {
  tab = open_league(League { name: "By hand", games: [game_of([]), close_game(), game_of([])] })
  go(tab, "Deal")
  tab.click("Later")
  expect tab.has_text(css(".report"), "isn’t finished") and tab.is_disabled("Later")
  tab.click("Game")
  tab.click("Earlier")
  tab.click("Earlier")
  expect tab.has_text(css(".totals"), "Nothing was counted") and tab.is_disabled("Earlier")
}

test "clicking and typing at random breaks nothing" {
  set_time_limit(180s)
  open_small_league().run_random_steps(120)
}

test "nor does it in a league that's drawn by its matches" {
  set_time_limit(180s)
  open_league(long_season(3)).run_random_steps(120)
}

import test_tabs { BrowserTab, css, open_tab }
import ./examples {
  ann_v_bob, away_win, between, day, deal, game_of, home_win, league_of, match_night, played_by,
  two_nights, unfinished,
}
import ./game { Game }
import ./pages { cells, go, open_league, rows, set_match_games }

with test_tabs

test "teams go by points and then game difference, whoever is followed" {
  tab = open_league(two_nights())
  for team in ["The whole league", "Swan"] {
    tab.type("Follow", team)
    expect rows(tab, ".team-table")
      == ["Crown 2 1 0 1 3 2 2", "Fleece 1 1 0 0 2 1 2", "Swan 1 0 1 0 1 1 1", "Bull 2 0 1 1 1 3 1"]
  }

  expect tab.is_visible("No game in this season names a player.")
}

test "players go by their match swings, and each team has its own Dave" {
  tab = open_league(match_night())
  for team in ["The whole league", "Crown"] {
    tab.type("Follow", team)
    expect rows(tab, ".player-table") == [
      "Dave Crown 1 0 +27.2 31 24.0 24",
      "Dave Fleece 1 0 +24.8 31 20.0 20",
      "Ann Fleece 1 1 +17.9 32 20.0 20",
      "Bob Crown 0 2 −69.9 12 4.0 4",
    ]
  }
}

test "an open match adds only its finished games" {
  tab = open_league(league_of([home_win(), home_win()]))
  for size in ["5", "3", "4", "1", ""] {
    set_match_games(tab, size)
    wanted = if size is "4" | "5" { "Fleece 0 0 0 0 2 0 0" } else { "Fleece 1 1 0 0 2 0 2" }
    expect rows(tab, ".team-table")[0] == wanted
  }
}

test "a draw is a point each, until an unfinished game opens it, and level teams go by name" {
  is_open = each(false, true)
  games = [home_win(), away_win()] + (if is_open { [unfinished()][..] } else { [] })
  tab = open_league(league_of(games.map(game => between("Fleece", "crown", game))))
  line = if is_open { "0 0 0 0 1 1 0" } else { "1 0 1 0 1 1 1" }
  expect rows(tab, ".team-table") == ["crown {line}", "Fleece {line}"]
}

test "the tables are for the latest season in view" {
  spring = Game { ..between("Swan", "Bull", away_win()), season: "Spring", date: day("2027-03-02") }
  tab = open_league(league_of([played_by("Sue", "Bill", spring), home_win()]))
  expect tab.is_visible("Teams, Spring") and tab.is_visible("Players, Spring")
  expect rows(tab, ".team-table") == ["Bull 1 1 0 0 1 0 2", "Swan 1 0 0 1 0 1 0"]
  expect tab.texts(css(".player-table td:first-child")) == ["Bill", "Sue"]
  tab.type("Night", "3 Nov 2026")
  expect tab.is_visible("Teams, Winter") and rows(tab, ".team-table")[0] == "Fleece 1 1 0 0 1 0 2"
  go(tab, "League")
  tab.type("Follow", "Crown")
  expect tab.is_visible("Teams, Winter")
}

fn open_ann_v_bob(games: [Game]) -> BrowserTab { open_league(ann_v_bob(games)) }

// Each player's name, points, average hand and best hand.
fn figures(tab: BrowserTab) -> List<Text> {
  cells(tab, ".player-table").map(row => "{row[0]} {row[5..].join(" ")}")
}

test "a player's points and hands follow a correction, and its undoing" {
  tab = open_ann_v_bob([home_win()])
  expect tab.texts(css(".player-table th"))[5..] == ["Points", "Average hand", "Best hand"]
  expect figures(tab) == ["Ann 31 20.0 20", "Bob 6 4.0 4"]
  tab.click("Edit scores")
  tab.type("Deal 1, non-dealer’s hand", "9")
  tab.click("Save game")
  expect figures(tab) == ["Ann 31 20.0 20", "Bob 11 9.0 9"]
  tab.click("Undo")
  expect figures(tab) == ["Ann 31 20.0 20", "Bob 6 4.0 4"]
}

test "an unfinished game counts as far as it goes, a crib isn't a hand, and a 0 is one" {
  tab = open_ann_v_bob([game_of([deal([2, 3, 4, 8, 12]), deal([1, 5, 7, 0, 6])], target: 61)])
  expect figures(tab) == ["Ann 31 7.5 8", "Bob 17 2.0 4"]
}

fn open_with_no_hand_for_ann() -> BrowserTab {
  open_ann_v_bob([unfinished(), unfinished(), unfinished(), game_of([deal([2, 3, 5])])])
}

test "an average's half is rounded up, and a blank isn't a hand" {
  expect figures(open_with_no_hand_for_ann()).sorted() == ["Ann 12 – –", "Bob 25 4.3 5"]
}

test "a winning hand counts for what was needed, and the hands after it weren't had" {
  // Bob needs 8 of his 24, and Ann never takes her 29.
  game = game_of([deal([2, 3, 4, 6, 1]), deal([1, 5, 2, 4, 7]), deal([1, 1, 24, 29, 20])])
  expect figures(open_ann_v_bob([game])) == ["Bob 31 5.3 8", "Ann 14 4.0 6"]
}

test "a side with no player named adds to nobody" {
  games = [played_by("Ann", "Bob", home_win()), Game { ..home_win(), away_player: "Bob" }]
  expect figures(open_league(league_of(games))) == ["Ann 31 20.0 20", "Bob 12 4.0 4"]
}

test "points and hands are for the latest season in view, whoever is followed" {
  tab = open_ann_v_bob([
    home_win(),
    Game { ..away_win(), season: "Spring", date: day("2027-03-02") },
  ])
  tab.type("Follow", each("The whole league", "Crown"))
  expect figures(tab) == ["Bob 31 24.0 24", "Ann 1 – –"]
  tab.type("Night", "3 Nov 2026")
  expect figures(tab) == ["Ann 31 20.0 20", "Bob 6 4.0 4"]
}

test "all eight columns can be read on a phone, however long the names" {
  game = between("The Shoulder of Mutton and Cucumbers", "Crown", home_win())
  name = "Bartholomew Featherstonehaugh-Micklethwaite"
  tab = open_league(league_of(List.filled(40, played_by(name, "Bob", game)), match_games: 1))
  for width in [320, 375, 700, 1100, 1300] {
    tab.resize(width, 800)
    for selector in ["html", ".player-table", ".player-table :is(th, th *, td)"] {
      expect not tab.overflows_horizontally(css(selector))
    }

    expect figures(tab) == ["{name} 1,240 20.0 20", "Bob 240 4.0 4"]
    headings = tab.bounding_boxes(css(".player-table th"))
    for place, cell in tab.bounding_boxes(css(".player-table td")) {
      expect (cell.x - headings[place % 8].x).abs() < 1.0
    }
  }
}

fn order_by(tab: BrowserTab, heading: Str) {
  tab.click(css(".player-table th button", text: heading))
}

test "any of four headings orders the players, and those who are level stay by match swing" {
  tab = open_league(match_night())
  opening = rows(tab, ".player-table")
  expect tab.texts(css(".player-table th button"))
    == ["Match swing", "Points", "Average hand", "Best hand"]
  order_by(tab, "Points")
  expect rows(tab, ".player-table") == [opening[2], opening[0], opening[1], opening[3]]
  expect tab.texts(css(".player-table td b")) == ["32", "31", "31", "12"]
  for heading in ["Best hand", "Average hand", "Match swing"] {
    order_by(tab, "Points")
    order_by(tab, heading)
    expect rows(tab, ".player-table") == opening
  }
}

test "another click, or one with Shift, is still greatest first and by that heading alone" {
  tab = open_league(match_night())
  opening = figures(tab)
  for _ in 0..3 {
    order_by(tab, "Match swing")
    expect figures(tab) == opening
  }

  for _ in 0..3 {
    order_by(tab, "Points")
    expect figures(tab).map(row => row.cut(' ').0) == ["Ann", "Dave", "Dave", "Bob"]
  }

  tab.key_down("shift")
  order_by(tab, "Best hand")
  expect figures(tab) == opening
  expect tab.texts(css(".player-table th[aria-sort=descending]")) == ["Best hand"]
}

test "a player with no hand comes last" {
  tab = open_with_no_hand_for_ann()
  order_by(tab, each("Average hand", "Best hand"))
  expect figures(tab) == ["Bob 25 4.3 5", "Ann 12 – –"]
}

test "that's even after a player whose hands were all 0" {
  tab = open_ann_v_bob([game_of([deal([0, 9, 0])])])
  expect figures(tab) == ["Ann 9 – –", "Bob 0 0.0 0"]
  order_by(tab, each("Average hand", "Best hand"))
  expect figures(tab) == ["Bob 0 0.0 0", "Ann 9 – –"]
}

test "averages that are shown alike are level, though one is really greater" {
  bob = [4, 4, 4, 5].map(hand => played_by("Ann", "Bob", game_of([deal([20, 1, hand])])))
  cat = [4, 4, 5].map(hand => played_by("Ann", "Cat", game_of([deal([0, 20, hand])])))
  tab = open_league(league_of(bob + cat))
  order_by(tab, "Average hand")
  expect figures(tab) == ["Bob 97 4.3 5", "Cat 13 4.3 5", "Ann 64 – –"]
}

// Reads the sample's thirty players, from the page that's open to the third.
fn three_pages(tab: BrowserTab) -> List<List<Text>> {
  var seen = cells(tab, ".player-table")
  for page in [2, 3] {
    tab.click("Page {page}")
    seen += cells(tab, ".player-table")
  }

  seen
}

fn number_in(cell: Str) -> F64 {
  cell.replace(",", "").replace("−", "-").to_float() else panic("that isn't a number")
}

test "an order begins at the first page, and has each player once across all the pages" {
  tab = open_tab("/")
  opening = three_pages(tab)
  expect opening.size == 30
  for (column, heading) in [
    (5, "Points"), (6, "Average hand"), (7, "Best hand"), (4, "Match swing"),
  ] {
    var wanted = List<List<Text>>()
    for row in opening {
      wanted.insert(wanted.count(it => number_in(it[column]) >= number_in(row[column])), row)
    }

    order_by(tab, heading)
    expect three_pages(tab) == wanted
  }
}

test "the order stays when another season comes into view" {
  spring = Game { ..home_win(), season: "Spring", date: day("2027-03-02") }
  tab = open_league(league_of(match_night().games + [spring], match_games: 3))
  order_by(tab, "Points")
  tab.type("Night", "3 Nov 2026")
  expect figures(tab) == ["Ann 32 20.0 20", "Dave 31 24.0 24", "Dave 31 20.0 20", "Bob 12 4.0 4"]
}
